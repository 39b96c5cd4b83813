# Reviews

**Still open:** the first review's bugs 3, 4 and 5, and the second's 3 and 4. The other bugs are fixed. The owner has answered each review's first question, and NOTES.md has those rules. The other questions change no rule.

## 2027-01-09, at 1dd44f7
Five bugs were seen. Nothing that was tried took a specimen below its reserve, or got past the chair on a true catalog.

### What was tried
- **On the built server:** about 1,000 random series of asking, approving, signing, moving, sending back, withdrawing and cutting, with about 11,000 moves. None gave a server error, and no refused move changed a request. Also ten moves of one request at once, a kill and a restart, and a move's ranking as a visitor, a researcher and the chair.
- **At size:** 100,000 specimens, 20,000 species and 5,000 open requests. Each query took under half a second. With 40,000 matching bones, a plan of 50 took 3 s to approve and 4 s to withdraw.
- **On the page:** Move, "Record the cut", a plan and a specimen's edit, with someone else's change meanwhile, a slow or lost reply, a double click, or Back. Also amounts in other languages, odd names in a filter, and Move at a phone's size.
- **Imports** with odd weights, quote marks, line ends and headings.

### Bugs, worst first
Unless it says otherwise, each specimen is a dodo bone of 10 g with a reserve of 6 g.

**1. A cut that was opened before a move can be saved against the new specimen, with no refusal.**
- Input: D and E are broken, and SR-1 is approved for 3 g from D. On a slow connection, a curator posts the message "Cutting now" on SR-1, and opens "Record the cut", which names D. Before the message is answered, another curator moves SR-1 to E. Ten seconds later, the first presses "Save the cut" once. In a scene, call `tab.set_network(:late_request(3s))` before posting. `:offline` for two seconds, or `:lost_reply(1)`, does the same.
- Right answer: the save is refused, and neither weight changes. The ticket's case 5 says so, as does NOTES.md: "If the request is moved while that's open, the next save is refused."
- What it did: it saved "Cut 3 g from E", leaving E at 7 g and D at 10 g. The only sign was that the dialog's sentence had changed from D to E. A cut is final, so the request names the wrong bone for good.

**2. "Ask for a sample" ranks for the wrong amount if it's typed with a decimal comma.**
- Input: D is broken, and A (20 g) is intact. In a German or French browser, a researcher types `4,5` as the amount, prefers D, and sends the request.
- Right answer: what it shows for `4.5`, since the form accepts both as 4.5 g. That is, D is 0.5 g short, and only A can give it, with the chair's signature. SPEC.md has the app rank for the amount that's asked.
- What it did: it showed D as "Best choice", with "10 g would remain". It then saved a request for 4.5 g that prefers D, and which only the last intact example can meet. `0,05` is ranked as if nothing were taken too, as is a full-width `１` in an English browser.

**3. Move can offer a specimen as "Due to be cut", and then refuse it as the last intact example.**
- Input: every request is for 1 g. A is the only bone, and is intact. The chair signs SR-1 for A, and SR-2 is approved from A. Intact B and C are then listed. SR-3 is approved from B, and SR-4 is signed for C and cut. A curator opens Move on SR-1.
- Right answer: B is shown as "Last intact", needing the chair, and can't be chosen. NOTES.md says that the others are "ranked and judged as if the request had been sent back", and sending SR-1 back does rank B so.
- What it did: it showed B as "Due to be cut", with Choose enabled and no word of the chair. Once a reason had been typed, it refused: "The chair has to sign for B, the last intact example."

**4. A study's sample can be amended to an amount that only another sample's specimen could spare.**
- Input: D and E are broken, and a study asks for two samples of 3 g. SR-1 is approved from D, and E's reserve is raised to 10 g. The researcher amends SR-2 to 1 g.
- Right answer: it's refused. NOTES.md allows an amendment, "but not to one that only a specimen held by another sample could spare".
- What it did: it saved 1 g, though SR-2's ranking has no specimen that can give that.

**5. The collection mixes up two species if one's name begins with the other's.**
- Input: import a bone and a skin of Canis lupus, and a bone of Canis lupus dingo, with no common names. Open Collection.
- Right answer: both of Canis lupus, and then the dingo, since NOTES.md has it sort species by the name that it shows first.
- What it did: Canis lupus, Canis lupus dingo, Canis lupus. Emeus and Emeus crassus are mixed in the same way. The Species page also puts "Elephant bird" ahead of "Elephant".

### For the owner to decide
The rules permit each of these, and each was seen.
1. **Should a second press save a cut against a specimen that it wasn't opened for?** After a move, the first save is refused with only "this has changed since you opened it". The next press takes the weight off the new specimen, for good, though the curator may have cut the old one.
2. **Should a false spare be a notable change?** A curator relabeled a fragment as intact, and then approved and cut the only intact bone, without the chair. Nothing was listed, and nothing would be unless the false spare were later taken out.
3. **Should listing a removed specimen again be a notable change?** A curator removed broken D, listed it again with a reserve of 0, and cut all of it. Nothing was listed, and the new D's history doesn't mention the old one.
4. **Should renaming a species be recorded?** Renaming the dodo as a pigeon changed the species that a cut request shows. No history or list has a line for it.
5. **Should the chair's refusal protect the specimen, and not just bind one request?** With A and B intact and SR-1 approved from A, the chair declined SR-2 for B. A curator then moved SR-1 to B and cut it, which left A intact. In another run, a researcher withdrew a request for 4 g that the chair had sent back, got a signature for a milligram, and once that was cut had 3.9 g with no signature.
6. **Should Move warn that the request will have to wait?** It offered a signed last intact bone as "Best choice", and said only that the request stays approved. The request then had to wait, and left "To cut".
7. **Should a move mark the specimen that it leaves?** That one came first both for the next move and for the next request, and its history has nothing of why it wouldn't do.
8. **Should an import say what it leaves out?** It dropped a column headed "Notes", and a common name that was only on a species' second row, without a word. In rows with commas, two ditto marks in the last column made the second row part of the first one's note.
9. **Should an admin be able to appoint a chair alone?** An admin chose the last intact bone, invited a second address as chair, and signed from that account.

## 2027-01-09, a second review, at 3f76d16
Four more bugs were seen. The code hasn't changed since the review above, so its five are still open too. Nothing that was tried took a specimen below its reserve, or got past the chair on a true catalog.

### What was tried
- **On the built server:** 450 random series that mix catalog edits and removals, amendments, studies and changed plans with the other steps. None gave a server error, and each plan sent to the chair just the samples that it had marked.
- **Upgrades:** 300 of those series began on a build of 96094fc or d627b19, and went on with today's. The 4,200 requests that they had saved kept their stage, proposal, specimen and history.
- **At size, in Chromium:** 20,000 species, 2,000 matching bones and 3,000 open requests. The slowest step was opening the species picker, at 1.5 s.
- **On the page:** the species pickers, a change during a plan's Change dialog, an outage, Back and reload, and "Record the cut" and Edit in German and French. Also a shared computer, a demotion or an ended session with a page open, and inviting an address twice.
- **Odd input:** blank-looking names, ragged rows, a repeated heading, absurd page numbers, and the largest import. 1,000 rows with notes of 1,100 characters are listed. With 2,000 they're refused as too large, and nothing is saved.

### Bugs, worst first
Unless it says otherwise, each specimen is a dodo bone of 10 g with a reserve of 6 g.

**1. Changing one choice in a plan takes in other people's changes to the rest, and they're then approved with no refusal.**
- Input: D, E (9 g) and F (8 g) are broken, and A and B (20 g each) are intact. A study asks for two samples of 1 g, and the curator's plan has D for SR-1 and E for SR-2. They press Change on SR-2. While that dialog is open, the researcher amends SR-1 to 14 g. The curator chooses F, and approves the plan.
- Right answer: SR-1's row stays as it was seen, and the page says that something has changed, or refuses the plan. NOTES.md says that changing a choice "doesn't move the other choices", and that if a choice "has changed since the curator saw it, nothing is approved".
- What it did: choosing F also turned SR-1's row into 14 g from intact A, and left no warning. The confirmation only counts the samples, and 14 g was approved from A. The same happens if another curator uses up D meanwhile: a broken bone is swapped for an intact one. "Something has changed" shows only behind the dialog, and goes as that closes.

**2. "Ask for a sample" can send a request for a species other than the one in its field.**
- Input: load the sample collection. A researcher picks Dodo, and fills in 0.1 g, a title and a purpose. They then type `Great auk` over the species, without clicking the suggestion, and click "Send to the curator". Or they type `Giant moa`, which the museum doesn't have, and press Enter.
- Right answer: the request is for what the field says, or isn't sent. The form for a study and a specimen's Edit both stop there, with "Choose one of the options."
- What it did: both times it saved a request for dodo bone, with no warning. A request's species can't be amended, so if nobody notices, a dodo is cut for a study of auks.

**3. The Requests list sorts "Material" by a name that it doesn't show.**
- Input: load the sample collection, and ask for a sample of each species. Open Requests, and click Material.
- Right answer: Dodo, Great auk, Huia, Passenger pigeon, Thylacine, Woolly mammoth, which are the names in that column. The owner has asked for that order on the Species page, and the collection has it.
- What it did: Passenger pigeon, Huia, Woolly mammoth, Great auk, Dodo, Thylacine.

**4. A request's history leaves out a rewording if the amount changes with it.**
- Input: in one Amend, a researcher changes 1 g to 2 g, and replaces the whole purpose.
- Right answer: the history says both, since a rewording alone gets "Reworded the proposal". The old words aren't kept, so that line is all that tells a curator to read them again.
- What it did: it added only "Amended the request from 1 g to 2 g". In a study, the other samples get "Reworded the proposal", and the amended one doesn't.

**The first review's bug 1 also affects Approve.** With `:late_request(3s)`, a curator posts a message on a request for 1 g, and opens Choose. The researcher amends it to 4 g meanwhile. One press of Approve then sets aside 4 g, with no refusal.

### For the owner to decide
The rules permit each of these, and each was seen.
1. **Should the chair be shown a study's other intact specimens before signing?** A plan approved intact A and B, and sent C to the chair. Their page showed only C, and didn't say that any were left out. That signature also lets A and B be cut. For single requests, they're listed as "Due to be cut".
2. **Should a cut that was recorded by mistake be undone?** It leaves the only intact bone labeled broken for good, even once its weight is put back. The next request had it as "Best choice", and 4 g was approved without the chair.
3. **Should a cut that went below the reserve be recordable?** With 4 g approved, 4.1 g was refused, and so was correcting the weight to 5.9 g afterward. The true weight can only be saved by lowering the reserve.
4. **Should a curator hear when a request becomes ready to cut, or stops being?** The chair's signature mailed only the researcher, and the count beside "Desk" stayed at 0. When a spare broke, an approved request left "To cut" to wait, with no line in its history and no mail about it.
5. **Should anyone be told that no chair can sign?** The only chair's own request for a last intact bone went to the chair, and was on nobody's list to sign. Neither its page nor People said that it needs a second chair.
6. **Should a plan avoid the last intact example if it can?** With broken D (10 g) and E (8 g), intact A, and samples of 1 g and 3 g, it suggested D and A. E and D would have cut nothing intact.
7. **Should staff be able to tell two researchers of one name apart?** A stranger joined under an existing researcher's name, and their requests looked alike under "To decide". Only an admin sees addresses, and not beside a request.
8. **Should one account be able to send each curator 500 mails a day?** A researcher's 499 messages were accepted in under a second, and each was mailed. Anyone can join.
9. **Should "cf." or "†" count as a genus?** For cf. Dinornis robustus, a moa, it suggested a bone of cf. Mammuthus primigenius, and not the broken Dinornis robustus.
10. **Should a half-typed study survive a reload, or a link and Back?** The form came back empty, with its text run together in a notice. A single request's form is put back.
