# Notes

## Open questions
The first three are ways to lose a last intact example that the rules permit. They need the owner's answer before a release.
- **Should the chair also sign for a curator's edit that makes an example no longer the last intact one?** We trust the curator, so one curator can get round the chair, even after being refused. They can relabel it as broken, which its history shows. Or they can list a spare that doesn't exist and remove it after the cut, and no screen shows a removed specimen's history. They can also lower any reserve, even to zero. The alternative is that such edits wait for the chair.
- **Does a second request on an already approved specimen need the chair?** The brief says that other approved requests count as already cut, so we say no, and the second goes back to the chair if the signed one is withdrawn. But a signature for a milligram lets a curator approve all that's to spare, even a request that the chair sent back, and cut that first. The alternative is a signature for each request, until a signed one has been cut.
- **Should an admin be able to make a chair?** An admin is a curator too, and can invite another address of their own as chair. The desk only knows that they're two accounts. The alternative is that admins don't approve samples.
- **Does a signature count if its specimen wasn't the last intact one by then?** A spare can arrive while a request waits. We say that the signature still covers that specimen if the spare then breaks, though the chair wasn't warned. It covers no others.
- **How long does a signature cover the other intact examples?** The chair agreed to the collection as it was then, so we say until the museum has a spare intact example again. If that spare then breaks or is removed, the chair is asked again. They're also asked if a withdrawal or an edit leaves no intact example that they signed for.
- **What if a cut is recorded by mistake, or takes too much?** A cut is final, so that specimen can never be marked intact again, and more than was approved can't be recorded. The curator can correct its weight and explain in its note.
- **Should a curator be mailed when an approval is withdrawn or goes back to the chair?** They aren't, so they have to look at the request just before they cut.
- **Should a request that waits for the chair hold its material?** It isn't approved yet, so we say no. The reserve is checked again when the chair signs.
- **Are the limits on a researcher right?** The brief has none, but anyone can join, so we set those below. Someone with many addresses gets them for each, unless joining is by invitation.
- **Is "bone" fine enough as a part?** A femur and a rib of one species count as examples of the same part, from a fixed list of eight. A finer list would send more requests to the chair.

## Who may do what
| | Researcher | Curator | Chair | Admin |
|-|-|-|-|-|
| See the collection, ask for a sample, and follow, amend or withdraw their own requests | yes | yes | yes | yes |
| See everyone's requests, and each specimen's shelf and history | | yes | yes | yes |
| List and edit species and specimens | | yes | | yes |
| Approve or decline a request, take back an approval, record a cut | | yes | | yes |
| Sign for the last intact example, or refuse to | | | yes | |
| Invite people, give roles and disable accounts | | | | yes |

Anyone can join, and starts as a researcher. A visitor who hasn't signed in sees nothing.

## Rules that must always hold
1. Approved samples together never take a specimen below its reserve, even when two are approved at once, or a curator edits the specimen afterward.
2. A sample from the last intact example of a species and part is only approved with the chair's signature. A specimen that another approved request will cut doesn't count as intact.
3. Going by the catalog's labels, a withdrawal or an edit never gets round the chair. While every intact example is due to be cut, each needs an approval that the chair signed, or one that stands. An approval stands if it had already been made, on an intact example, when the chair signed for the last one. It doesn't matter whether the signed cut has been recorded. If a change would leave examples with neither, the requests on the one that was chosen last go back to the chair.
4. Only a curator approves and only the chair signs. They are two different accounts, and neither is the one who asked.
5. A sample comes from a specimen of the species and part that was asked for.
6. Nothing is cut without an approval, and never more than was approved. A cut comes off the specimen's weight, and leaves it no longer intact. Nobody can relabel it as intact afterward.
7. Nobody asks in another's name, and what was asked for can only change while it's with the curator.
8. A request that was cut, declined or withdrawn never changes, and no history is ever rewritten.
9. Only a curator changes the catalog.
10. Of the specimens that can give an amount, broken ones are ranked before intact ones, and the last intact one comes last.
11. A researcher never sees another's proposal or messages, or where a specimen is kept.

An admin counts as a curator in these rules.

## Other rules that people will notice
- Weights are in grams, to the milligram. A reserve that equals the weight forbids sampling.
- The ranking goes fragments, broken, due to be cut, intact, last intact. Among equals, the most to spare comes first.
- Until an amount is typed, specimens are ranked for a milligram, so one with nothing to spare is never offered.
- Up to four substitutes are suggested, and only when no broken match can spare the amount. They're broken specimens of the species' other parts, or of the same part in its genus. A genus is a scientific name's first word, even if that's the whole name.
- A request is refused if no matching specimen could spare its amount. One sample comes from one specimen.
- A researcher may name a specimen that they'd prefer, but the curator chooses.
- Staff can ask for samples too, but someone else has to decide. A chair's own request for a last intact example needs a second chair.
- A decision is refused if the request, or how precious the specimen is, has changed since the person saw it.
- Declining is final. Sending back takes away the approval and any signature. Both need a reason. While a request is with the chair, only the chair can decline it.
- In rule 3, a specimen was chosen when the oldest of its present approvals was made. If two tie, only one goes back to the chair.
- If the chair signed under a release that didn't note which approvals stand, the next withdrawal or edit in that species and part asks them again.
- A researcher may send 500 requests, amendments and messages a day (UTC), and can't add to a request whose history has 1,000 lines. They can always withdraw. Staff have no such limits.
- If less is cut than was approved, the rest is free again.
- A specimen that's chosen for a request, or has been cut, can't be removed. Its species and part can't change while it's chosen for an open request.
- Catalog numbers and scientific names are unique, ignoring case, extra spaces, the kind of space and characters that can't be seen. A release won't start on saved rows that break this, and its log names them, so that they can be renamed in the release that saved them. A species can be renamed but not removed.
- An import takes up to 1,000 rows, and one bad row stops it all. So does a quote mark, such as a ditto, that would join two copied rows into one. The sample collection only loads into an empty catalog.
- Each step is mailed to the researcher and to whoever decides next. A researcher's message is mailed to the staff whose turn it is, and staff's to the researcher. A mail has only the request's number, its stage and a link.
