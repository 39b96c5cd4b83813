# Reviews

## 2027-01-09, at 1dd44f7
Five bugs were seen. Nothing that was tried took a specimen below its reserve, or got past the chair on a true catalog.

### What was tried
- **On the built server:** about 1,000 random series of asking, approving, signing, moving, sending back, withdrawing and cutting, with about 11,000 moves. None gave a server error, and no refused move changed a request. Also ten moves of one request at once, a kill and a restart, and a move's ranking as a visitor, a researcher and the chair.
- **At size:** 100,000 specimens, 20,000 species and 5,000 open requests. Each query took under half a second. With 40,000 matching bones, a plan of 50 took 3 s to approve and 4 s to withdraw.
- **On the page:** Move, "Record the cut", a plan and a specimen's edit, with someone else's change meanwhile, a slow or lost reply, a double click, or Back. Also amounts in other languages, odd names in a filter, and Move at a phone's size.
- **Imports** with odd weights, quote marks, line ends and headings.

### Bugs, worst first
Unless it says otherwise, each specimen is a dodo bone of 10 g with a reserve of 6 g.

**1. A cut that was opened before a move can be saved against the new specimen, with no refusal.**
- Input: D and E are broken, and SR-1 is approved for 3 g from D. On a slow connection, a curator posts the message "Cutting now" on SR-1, and opens "Record the cut", which names D. Before the message is answered, another curator moves SR-1 to E. Ten seconds later, the first presses "Save the cut" once. In a scene, call `tab.set_network(:late_request(3s))` before posting. `:offline` for two seconds, or `:lost_reply(1)`, does the same.
- Right answer: the save is refused, and neither weight changes. The ticket's case 5 says so, as does NOTES.md: "If the request is moved while that's open, the next save is refused."
- What it did: it saved "Cut 3 g from E", leaving E at 7 g and D at 10 g. The only sign was that the dialog's sentence had changed from D to E. A cut is final, so the request names the wrong bone for good.

**2. "Ask for a sample" ranks for the wrong amount if it's typed with a decimal comma.**
- Input: D is broken, and A (20 g) is intact. In a German or French browser, a researcher types `4,5` as the amount, prefers D, and sends the request.
- Right answer: what it shows for `4.5`, since the form accepts both as 4.5 g. That is, D is 0.5 g short, and only A can give it, with the chair's signature. SPEC.md has the app rank for the amount that's asked.
- What it did: it showed D as "Best choice", with "10 g would remain". It then saved a request for 4.5 g that prefers D, and which only the last intact example can meet. `0,05` is ranked as if nothing were taken too, as is a full-width `１` in an English browser.

**3. Move can offer a specimen as "Due to be cut", and then refuse it as the last intact example.**
- Input: every request is for 1 g. A is the only bone, and is intact. The chair signs SR-1 for A, and SR-2 is approved from A. Intact B and C are then listed. SR-3 is approved from B, and SR-4 is signed for C and cut. A curator opens Move on SR-1.
- Right answer: B is shown as "Last intact", needing the chair, and can't be chosen. NOTES.md says that the others are "ranked and judged as if the request had been sent back", and sending SR-1 back does rank B so.
- What it did: it showed B as "Due to be cut", with Choose enabled and no word of the chair. Once a reason had been typed, it refused: "The chair has to sign for B, the last intact example."

**4. A study's sample can be amended to an amount that only another sample's specimen could spare.**
- Input: D and E are broken, and a study asks for two samples of 3 g. SR-1 is approved from D, and E's reserve is raised to 10 g. The researcher amends SR-2 to 1 g.
- Right answer: it's refused. NOTES.md allows an amendment, "but not to one that only a specimen held by another sample could spare".
- What it did: it saved 1 g, though SR-2's ranking has no specimen that can give that.

**5. The collection mixes up two species if one's name begins with the other's.**
- Input: import a bone and a skin of Canis lupus, and a bone of Canis lupus dingo, with no common names. Open Collection.
- Right answer: both of Canis lupus, and then the dingo, since NOTES.md has it sort species by the name that it shows first.
- What it did: Canis lupus, Canis lupus dingo, Canis lupus. Emeus and Emeus crassus are mixed in the same way. The Species page also puts "Elephant bird" ahead of "Elephant".

### For the owner to decide
The rules permit each of these, and each was seen.
1. **Should a second press save a cut against a specimen that it wasn't opened for?** After a move, the first save is refused with only "this has changed since you opened it". The next press takes the weight off the new specimen, for good, though the curator may have cut the old one.
2. **Should a false spare be a notable change?** A curator relabeled a fragment as intact, and then approved and cut the only intact bone, without the chair. Nothing was listed, and nothing would be unless the false spare were later taken out.
3. **Should listing a removed specimen again be a notable change?** A curator removed broken D, listed it again with a reserve of 0, and cut all of it. Nothing was listed, and the new D's history doesn't mention the old one.
4. **Should renaming a species be recorded?** Renaming the dodo as a pigeon changed the species that a cut request shows. No history or list has a line for it.
5. **Should the chair's refusal protect the specimen, and not just bind one request?** With A and B intact and SR-1 approved from A, the chair declined SR-2 for B. A curator then moved SR-1 to B and cut it, which left A intact. In another run, a researcher withdrew a request for 4 g that the chair had sent back, got a signature for a milligram, and once that was cut had 3.9 g with no signature.
6. **Should Move warn that the request will have to wait?** It offered a signed last intact bone as "Best choice", and said only that the request stays approved. The request then had to wait, and left "To cut".
7. **Should a move mark the specimen that it leaves?** That one came first both for the next move and for the next request, and its history has nothing of why it wouldn't do.
8. **Should an import say what it leaves out?** It dropped a column headed "Notes", and a common name that was only on a species' second row, without a word. In rows with commas, two ditto marks in the last column made the second row part of the first one's note.
9. **Should an admin be able to appoint a chair alone?** An admin chose the last intact bone, invited a second address as chair, and signed from that account.
