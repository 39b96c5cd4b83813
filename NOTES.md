# Notes

## Open questions
- **Does a second request on an already approved specimen need the chair?** The brief says that other approved requests count as already cut, so we say no. To keep that from being a way round the chair, the second goes back to the chair if the signed one is withdrawn.
- **Should the chair also sign when a curator relabels the last intact example as broken?** We trust the curator, and record who changed it in the specimen's history.
- **Should a request that waits for the chair hold its material?** It isn't approved yet, so we say no. The reserve is checked again when the chair signs.

## Who may do what
| | Researcher | Curator | Chair | Admin |
|-|-|-|-|-|
| See the collection, ask for a sample, and follow, amend or withdraw their own requests | yes | yes | yes | yes |
| See everyone's requests, and each specimen's shelf and history | | yes | yes | yes |
| List and edit species and specimens | | yes | | yes |
| Approve or decline a request, take back an approval, record a cut | | yes | | yes |
| Sign for the last intact example, or refuse to | | | yes | |
| Invite people, give roles and disable accounts | | | | yes |

Anyone can join, and starts as a researcher. A visitor who hasn't signed in sees nothing.

## Rules that must always hold
1. Approved samples together never take a specimen below its reserve, even when two are approved at once, or a curator edits the specimen afterward.
2. A sample from the last intact example of a species and part is only approved with the chair's signature. A specimen that another approved request will cut doesn't count as intact.
3. A withdrawal or an edit never leaves every intact example due to be cut with no signature. The latest approved specimen's requests go back to the chair instead.
4. Only a curator approves and only the chair signs. They are two different people, and neither is the one who asked.
5. A sample comes from a specimen of the species and part that was asked for.
6. Nothing is cut without an approval, and never more than was approved. A cut comes off the specimen's weight, and leaves it no longer intact.
7. Nobody asks in another's name, and what was asked for can't change once a curator has approved it.
8. A request that was cut, declined or withdrawn never changes, and no history is ever rewritten.
9. Only a curator changes the catalog.
10. Of the specimens that can give an amount, broken ones are ranked before intact ones, and the last intact one comes last.
11. A researcher never sees another's proposal or messages, or where a specimen is kept.
