# Notes

## Open questions
None.

## Rules that must always hold
A *spare* is an intact example that no approved request will cut, and the *last intact example* is the only spare of its species and part. An admin counts as a curator.

1. Approved samples together never take a specimen below its reserve, and each is set aside on exactly one specimen. That holds even when two curators approve or move at once, or one edits the specimen afterward.
2. A sample from the last intact example is only approved with the chair's signature.
3. Going by the catalog's labels, nothing gets round the chair. While a species and part has no spare, each of its intact examples needs an approval that the chair signed, or one that *stands*.
   - An approval stands if it had already been made, on an intact example, when the chair signed for the last one. It doesn't matter whether the signed cut has been recorded. A signature that's given when its specimen is no longer the last intact example covers only that specimen.
   - Approvals stop standing if the museum gains a spare and loses it again, or if any change but a cut leaves no intact example that the chair signed for. An approval that's moved no longer stands. None stands by a signature from a release that didn't note which do.
   - If a withdrawal, a sending back, a move, an edit or a removal leaves examples with neither kind of approval, the requests on the one that was chosen last go back to the chair. A specimen was chosen when the oldest of its present approvals was made. If two tie, as in a study's plan, the later request's counts as last.
4. Only a curator approves and only the chair signs. They are two different accounts, and neither is the one who asked.
5. A sample comes from one specimen, of the species and part that were asked for.
6. Nothing is cut without an approval, and never more than was approved. A cut comes off the specimen's weight, and that specimen can never again be labeled intact, or removed.
7. Nobody asks in another's name, and what was asked for can only change while it's with the curator. A study's title and purpose change for all its samples together, and only while every one is with the curator.
8. A request that was cut, declined or withdrawn never changes, and no history is ever rewritten.
9. Only a curator changes the catalog.
10. The specimens that can give an amount are ranked fragments, broken, due to be cut, intact, last intact. Among equals, the most to spare comes first.
11. A researcher never sees another's study, proposal or messages, where a specimen is kept, or the notable catalog changes and the histories that they lead to.
12. While a species and part has no spare, the first cut from each intact example is for a request that the chair signed, or one that stands. The other approved requests on it wait, until it's no longer intact or there's a spare again.
13. A request that the chair sent back from a specimen is never approved from it without a new signature. That holds whatever its condition is by then, however the request has been amended, and whatever was chosen or signed in between.
14. Each notable edit or removal of a specimen adds one line to the list of notable changes, and no line is ever altered. It's notable if it lowers a reserve or raises a weight, or if it takes an intact example out of a species and part, by relabeling, moving or removing it, and leaves no spare there. That goes by what the edit itself left, even if rule 3 then wins a spare back. A recorded cut isn't notable.
15. No two samples of one study ever hold the same specimen, even when two curators decide at once. A sample holds its specimen while it's with the chair, approved or cut.
16. Asking for a study, approving its plan and moving a request each happen whole or not at all. One that's refused changes nothing, and mails nobody.
17. A study gets nothing past a reserve or the chair that single requests couldn't. Each sample is a request, under all of these rules.
18. A decision is saved only for the request, amount and specimen that the person was shown.
    - A dialog keeps the amount and specimen that it opened for. If the request, or how precious the specimen is, changes after that, every press is refused until it's opened afresh. A message stops nothing, and a change that the page showed just before the dialog opened may stop one press.
    - A move's dialog counts as open from when Move is pressed. If a request is moved while "Record the cut" is open, the refusal says which specimen it's on now.
    - A plan on the screen doesn't change by itself. Changing a choice, leaving a sample out or undoing the changes keeps the other rows' specimens and every row's amount, though it may change which rows go to the chair. If someone else has changed a row, the page says so until the plan is updated. If any choice has changed or can't be made, nothing is approved, and the page says which.
19. A new request is for the species and amount that its form showed and ranked.
    - A request or a study isn't sent while the specimens on its form are for an earlier entry, as on a slow connection. The form says so, and can be sent once they've caught up.
    - Typing over the species on "Ask for a sample" takes back the pick. Nothing is ranked or sent until one is picked, or its whole label is typed.

## Other rules that people will notice

### The catalog
- A part is one of a fixed list of eight, so a femur and a rib of one species are examples of the same part.
- Weights are in grams, to the milligram. A reserve that equals the weight forbids sampling.
- A specimen can't be removed, and its species and part can't change, while it's chosen for an open request.
- Catalog numbers and scientific names are unique, ignoring case, extra spaces, the kind of space and characters that can't be seen. A release won't start on saved rows that break this, and its log names them, so that they can be renamed in the release that saved them. A species can be renamed but not removed.
- An import takes up to 1,000 rows, and one bad row stops it all. So does a quote mark, such as a ditto, that would join two copied rows into one.
- The collection and the Species page sort species by the name that they show first, apart from a known bug when one name begins with another. The collection draws each bar against the specimen's whole weight.
- The notable changes are listed newest first, and each member of staff's desk leads to them. A line gives who, when, and what changed from what to what, with the catalog number, species and part as they were just before. It leads to the specimen's history, even if the specimen has been removed. Changes from a release before rule 14 aren't listed.

### Asking
- A ranking loads the best ten matches, says how many more there are, and loads those on request. A preferred specimen that can spare the amount is always shown too.
- Until an amount is typed, specimens are ranked for a milligram, so one with nothing to spare is never offered.
- An amount may have the digits and the decimal mark of the browser's language. After a reload or Back, a form shows it to three places.
- For substitutes, a genus is a scientific name's first word, even if that's the whole name.
- A new request, or a larger amount, is refused if no matching specimen could spare it.
- A researcher may name a specimen that they'd prefer, but the curator chooses.
- A researcher may send 500 requests, amendments and messages a day (UTC), and can't add to a request whose history has 1,000 lines. Asking for a study, or rewording it, counts once for each sample. They can always withdraw, and staff have no such limits. The limits are for each account, so someone with many addresses gets them for each.
- The Requests list is loaded a page at a time, and its search knows a date in English and UTC.

### Deciding
- Nobody decides on their own request, so a chair's request for a last intact example needs a second chair.
- Declining is final. Sending back takes away the approval and any signature. Both need a reason. While a request is with the chair, only the chair can decline it.
- A request that's with the chair has nothing set aside. The reserve is checked again when they sign.
- A second request on a specimen that's already due to be cut is approved without the chair, and its material is set aside, even if it has to wait (rule 12).
- When rule 13 sends a choice to the chair, the page and the history give that as the reason. The rule doesn't follow a specimen that's removed and listed again, or a request that's withdrawn and made again. A curator's sending back doesn't count, nor does one from a release before that rule.

### Moving an approved request
- A curator who could send an approved request back can move it to another matching specimen that can spare its amount, with a reason, as often as they like until it's cut. It stays approved, and its history gains one line, with both catalog numbers and the reason.
- A move is judged as a sending back and then a new approval, made by the curator who moved it. It keeps no signature, so it may have to wait (rule 12), and other requests that relied on it go to the chair (rule 3). If those would be the ones on the new specimen, the move is refused.
- The other specimens are ranked as if the request had nothing set aside. So of two intact examples, it can move from one to the other without the chair, unless another request will cut the first. The ranking doesn't foresee the refusal above, which is a known bug.
- A specimen that would need the chair's signature is shown, but a move to it is refused. One that another sample of the study holds is left out, and refused too.

### Cutting
- "To cut" gives each specimen's catalog number and shelf.
- A request that waits is left out of "To cut", and its cut is neither offered nor accepted. Its page tells staff which requests can go first, and tells a researcher only that it waits. After a signature from a release that didn't note which approvals stand, there may be none that can go first, until rule 3 next asks the chair.
- If less is cut than was approved, the rest is free again. A cut is final, so after one that was recorded by mistake or took too much, a curator can only correct the weight and explain in the specimen's note.

### Studies
- A study has one title and purpose. Each line gives a species, a part, a number of samples and the amount of each, and no two lines share a species and part. If a line has too few specimens that can spare its amount, the whole study is refused, naming that line.
- On the form for a study, a suggested specimen opens in a new tab, so that the lines aren't lost.
- Studies are numbered from ST-1, and their samples as requests, in line order.
- A sample's ranking and its substitutes leave out the specimens that the study's other samples hold. While it's with the chair, its page lists those of its species and part apart from the ranking, each with its label, its sample and that sample's stage.
- Rewording from one sample's page rewords them all.
- A sample's amount is its own, and can be amended while that sample is with the curator. It can't be raised to one that only a specimen held by another sample could spare. That it can be lowered to one is a known bug.
- "To decide", and the count beside "Desk", have a study once, for as long as any of its samples is with the curator.
- In request order, the plan gives each sample that's with the curator the best-ranked specimen that can spare it, if one is left. It skips those that the study holds, that the plan already uses, or that the chair sent that sample back from.
- Approving a plan is as if each choice were approved in request order. Signing, moving and cutting are one sample at a time.
- A curator can decline all the samples that are with the curator, with one reason, and the researcher can withdraw all the open ones. Whether another request then goes back to the chair depends only on what's left once all are withdrawn.

### Mail
- A mail has only a number, a few words on what happened, such as the new stage, and a link.
- Each step on a request or on one sample is mailed to the researcher and to whoever decides next, but not to the person who took it. A researcher's message is mailed to the staff whose turn it is, or else to the curators, and staff's to the researcher.
- When an approved request is withdrawn, moved or returned to the chair, the curator who approved it is mailed too, even if their own edit returned it. They aren't if they moved it themselves, or are no longer a curator.
- A step on a whole study sends one mail, about the study, to each person who'd be told of any of its samples.
- Every chair is mailed about a notable change that leaves no spare. A lowered reserve or a raised weight alone isn't mailed.
