# Notes

## Open questions
None.

## Who may do what
| | Researcher | Curator | Chair | Admin |
|-|-|-|-|-|
| See the collection, ask for a sample or a study, and follow, amend or withdraw their own | yes | yes | yes | yes |
| See everyone's requests and studies, each specimen's shelf and history, and the notable catalog changes | | yes | yes | yes |
| List and edit species and specimens | | yes | | yes |
| Approve or decline a request or a study, move or take back an approval, record a cut | | yes | | yes |
| Sign for a choice that has gone to the chair, or refuse to | | | yes | |
| Invite people, give roles and disable accounts | | | | yes |

Anyone can join, and starts as a researcher. A visitor who hasn't signed in sees nothing.

Curators are trusted with the catalog, so their edits take effect at once. An admin is trusted to appoint the chair, and the desk only knows that the two are different accounts.

## Rules that must always hold
1. Approved samples together never take a specimen below its reserve, even when two are approved at once, or a curator edits the specimen afterward.
2. A sample from the last intact example of a species and part is only approved with the chair's signature. A specimen that another approved request will cut doesn't count as intact.
3. Going by the catalog's labels, a withdrawal, a move or an edit never gets round the chair. While every intact example is due to be cut, each needs an approval that the chair signed, or one that stands. An approval stands if it had already been made, on an intact example, when the chair signed for the last one. It doesn't matter whether the signed cut has been recorded. If a change would leave examples with neither, the requests on the one that was chosen last go back to the chair.
4. Only a curator approves and only the chair signs. They are two different accounts, and neither is the one who asked.
5. A sample comes from a specimen of the species and part that was asked for.
6. Nothing is cut without an approval, and never more than was approved. A cut comes off the specimen's weight, and leaves it no longer intact. Nobody can relabel it as intact afterward.
7. Nobody asks in another's name, and what was asked for can only change while it's with the curator. A study's title and purpose change for all its samples together, and only while every one is with the curator.
8. A request that was cut, declined or withdrawn never changes, and no history is ever rewritten.
9. Only a curator changes the catalog.
10. Of the specimens that can give an amount, broken ones are ranked before intact ones, and the last intact one comes last.
11. A researcher never sees another's study, proposal or messages, where a specimen is kept, or the notable catalog changes and the histories that they lead to.
12. While every intact example of a species and part is due to be cut, the first cut from each is for a request that the chair signed, or one that stands. The other approved requests on it wait, until it's no longer intact or there's a spare intact example again.
13. A request that the chair sent back from a specimen is never approved from it without their signature. That holds whatever its condition is by then, however the request has been amended, and whatever was chosen in between.
14. Each notable edit or removal of a specimen adds one line to the list of notable changes, and no line is ever altered. It's notable if it lowers a reserve or raises a weight, or if it takes an intact example out of a species and part, by relabeling, moving or removing it, and leaves no spare intact example there. A recorded cut isn't.
15. No two samples of one study ever hold the same specimen, even when two curators decide at once. A sample holds its specimen while it's with the chair, approved or cut.
16. Asking for a study, or approving its plan, happens whole or not at all.
17. A study gets nothing past a reserve or the chair that single requests couldn't. Each sample is a request, under all of the rules above.
18. An approved request's amount is set aside on exactly one specimen, even when two curators move it at once.
19. A move that's refused changes nothing, and mails nobody.
20. A decision is saved only for the request, amount and specimen that the person was shown.
21. A new request is for the species and amount that its form showed and ranked.

An admin counts as a curator in these rules. A spare is an intact example that no approved request will cut.

## Other rules that people will notice
- A part is one of a fixed list of eight, so a femur and a rib of one species are examples of the same part.
- Weights are in grams, to the milligram. A reserve that equals the weight forbids sampling.
- The ranking goes fragments, broken, due to be cut, intact, last intact. Among equals, the most to spare comes first.
- A ranking loads the best ten matches, says how many more there are, and loads those on request. A preferred specimen that can spare the amount is always shown too.
- Until an amount is typed, specimens are ranked for a milligram, so one with nothing to spare is never offered.
- Typing over the species on "Ask for a sample" takes back the pick. Nothing is ranked or sent until one is picked, or its whole label is typed.
- An amount may have the digits and the decimal mark of the browser's language. After a reload or Back, "Ask for a sample" shows it to three places, as the other forms do.
- A request or a study isn't sent while the specimens on its form are for an earlier entry, as on a slow connection. The form says so, and can be sent once they've caught up.
- Up to four substitutes are suggested, and only when no broken match can spare the amount. They're broken specimens of the species' other parts, or of the same part in its genus. A genus is a scientific name's first word, even if that's the whole name.
- A request is refused if no matching specimen could spare its amount. One sample comes from one specimen.
- A researcher may name a specimen that they'd prefer, but the curator chooses.
- Staff can ask for samples too, but someone else has to decide. A chair's own request for a last intact example needs a second chair.
- A decision is refused if the request, or how precious the specimen is, has changed since its dialog opened. The dialog keeps its amount and specimen, and every press is refused until it's opened afresh. A change that the page showed just before the dialog opened may stop one press. A message stops nothing.
- Declining is final. Sending back takes away the approval and any signature. Both need a reason. While a request is with the chair, only the chair can decline it.
- A request that's with the chair holds no material. The reserve is checked again when they sign.
- A second request on a specimen that's already due to be cut is approved without the chair, and its material is set aside, even if it has to wait (rule 12).
- A request that waits is left out of "To cut", and its cut is neither offered nor accepted. Its page tells staff which requests can go first, and tells a researcher only that it waits.
- Choosing a specimen that the chair sent that request back from goes to the chair, even if they've signed for it since. That doesn't follow a specimen that's removed and listed again, or a request that's withdrawn and made again. The page and the history give that as the reason. A curator's sending back doesn't count, nor does one from a release before rule 13.
- A signature covers its own specimen even if that wasn't the last intact one by then, as when a spare had arrived. It then covers no others.
- A signature for the last intact example covers the approvals that stand until the museum has a spare again. If that spare then breaks or is removed, the chair is asked again. They're also asked if a withdrawal, a move or an edit leaves no intact example that they signed for.
- In rule 3, a specimen was chosen when the oldest of its present approvals was made. If two tie, as in a study's plan, the later request's counts as chosen last.
- If the chair signed under a release that didn't note which approvals stand, the next withdrawal, move or edit in that species and part asks them again. Until then those approvals wait, with none that can go first.
- A researcher may send 500 requests, amendments and messages a day (UTC), and can't add to a request whose history has 1,000 lines. They can always withdraw. Staff have no such limits. They're for each account, so someone with many addresses gets them for each.
- If less is cut than was approved, the rest is free again. A cut is final, so after one that was recorded by mistake or took too much, a curator can only correct the weight and explain in the specimen's note.
- A specimen that's chosen for a request, or has been cut, can't be removed. Its species and part can't change while it's chosen for an open request.
- Catalog numbers and scientific names are unique, ignoring case, extra spaces, the kind of space and characters that can't be seen. A release won't start on saved rows that break this, and its log names them, so that they can be renamed in the release that saved them. A species can be renamed but not removed.
- The notable changes are listed newest first, and each member of staff's desk leads to them. A line gives who, when, and what changed from what to what, with the catalog number, species and part as they were just before. It leads to the specimen's history, even if the specimen has been removed. Changes from a release before rule 14 aren't listed.
- A change is notable by what the edit itself left, even if the desk then wins a spare back by sending approvals to the chair.
- Every chair is mailed about a notable change that leaves no spare, with only the catalog number and a link. A lowered reserve or a raised weight alone isn't mailed.
- The collection and the Species page sort species by the name that they show first. The collection draws each bar against the specimen's whole weight.
- The Requests list is loaded a page at a time, and its search knows a date in English and UTC.
- "To cut" gives each specimen's catalog number and shelf.
- An import takes up to 1,000 rows, and one bad row stops it all. So does a quote mark, such as a ditto, that would join two copied rows into one. The sample collection only loads into an empty catalog.
- Each step is mailed to the researcher and to whoever decides next. A researcher's message is mailed to the staff whose turn it is, and staff's to the researcher. A mail has only the request's number, its stage and a link.
- When an approved request is withdrawn or goes back to the chair, the curator who approved it is mailed too, even if their own edit caused that. They aren't if they're no longer a curator.

### Moving an approved request
- A curator who could send an approved request back can move it to another matching specimen that can spare its amount, with a reason, as often as they like until it's cut. It stays approved, and its history gains one line, with both catalog numbers and the reason.
- The other specimens are ranked and judged as if the request had been sent back. So of two intact examples, it can move from one to the other without the chair, unless another request will cut the first.
- A specimen that would need the chair's signature is shown, but a move to it is refused, since a moved request stays approved. One that another sample of the study holds is left out, and refused too. A study's samples are moved one at a time.
- A move is a new approval, made then by the curator who moved it. It keeps no signature and doesn't stand, so it may have to wait (rule 12).
- As when it's sent back, other requests that relied on it go to the chair (rule 3). If those would be the ones on the new specimen, the move is refused.
- "Record the cut" names the specimen that it opened for, and never saves against another. If the request is moved while that's open, each save is refused, saying which specimen the request is on now.
- A move's dialog counts as open from when Move is pressed.
- The researcher is mailed, and so is the curator who approved it, unless they moved it or are no longer a curator. The mail says that it was moved, with only its number and a link.

### Studies
- A study has one title and purpose, and 2 to 50 samples. Each line gives a species, a part, a number of samples and the amount of each, and no two lines share a species and part. If a line has too few specimens that can spare its amount, the whole study is refused, naming that line.
- On the form for a study, a suggested specimen opens in a new tab, so that the lines aren't lost.
- Studies are numbered from ST-1, and their samples as requests, in line order. Asking or rewording counts once for each sample toward the day's limit.
- A sample's ranking and its substitutes leave out the specimens that the study's other samples hold. While it's with the chair, its page lists those of its species and part apart from the ranking, each with its label, its sample and that sample's stage.
- Rewording from one sample's page rewords them all. A study can't be reworded once any sample has been declined or withdrawn.
- A sample's amount is its own, and can be amended while that sample is with the curator, but not to one that only a specimen held by another sample could spare.
- "To decide", and the count beside "Desk", have a study once, for as long as any of its samples is with the curator.
- In request order, the plan gives each sample that's with the curator the best-ranked specimen that can spare it, if one is left. It skips those that the study holds, that the plan already uses, or that the chair sent that sample back from.
- Changing a choice, leaving a sample out or undoing the changes keeps the other rows' specimens, and every row's amount, as the curator saw them. Only which rows go to the chair follows from it. If someone else has changed a row, the page says so until the plan is updated.
- Approving a plan is as if each choice were approved in request order. If any can't be made, or has changed since the curator saw it, nothing is approved and the page says which. The plan on the screen doesn't change by itself. Signing and cutting are one sample at a time.
- A curator can decline all the samples that are with the curator, with one reason, and the researcher can withdraw all the open ones. Whether another request then goes back to the chair depends only on what's left once all are withdrawn.
- A step on a whole study sends one mail to each person who'd be told of any of its samples, with only the study's number and a link. A step on one sample is mailed as any request's is.
