# Reviews

## 2027-01-08, at de182dd

I drove the built page in Chromium, with one window and with two.

- **Sizes:** most of the ticket's cases, double taps on six screen sizes, and 350 random steps
  against a separate model. Its 50 changes of size, each undone and redone, kept everyone's access.
- **Saved work:** old copies, copies from across a move, files that were cut short, a full browser,
  and a window that was frozen or in the back/forward cache.
- **Text and scale:** some 30 odd pastes, long and non-Latin names, a PDF of 600 passes, and 5,000
  people. The slowest step with 5,000 was opening Print, at 5 seconds.

I didn't try unnumbered passes, a real printer or a tablet.

### Bugs, worst first

Each starts from the sample.

**1. A person's dialog changes somebody else, after another window opens a copy.**
- Input: paste `Bob Stone, Vendor`, save a copy, Undo, and paste `Ada Finch, Vendor`. (That stands for
  two devices that each added someone.) Tap Edit for Ada. In a second window, open the copy and tap
  Replace. Back in the first, the dialog still says Ada Finch. Choose Fair Board, and Save.
- Right: Bob stays a Vendor. README.md says that changing a person affects nobody else.
- Seen: Bob Stone is on the Fair Board with all seven zones, and there's no warning. Tapping Remove
  in Ada's dialog removes Bob. A role's dialog does the same: with Treasurer added here and Steward in
  the copy, saving Treasurer's dialog renames Steward.

**2. A removed person comes back from a paste, if their name has another apostrophe or an invisible mark.**
- Input: paste `Sean O'Neil, Fair Board`, and remove him. Paste `Sean O’Neil, Fair Board`, with the
  curly apostrophe that tablets and word processors type. Or paste the first spelling with U+200E in
  front, U+202A and U+202C round it, or U+200B or U+00AD inside, which all look just like it.
- Right: he's held back as "No longer on the list", as the first spelling is. README.md says that a
  paste never adds a name that the fair has had, unless you choose to.
- Seen: he's offered as a new Fair Board member, with "Add 1 person" and nothing held back.

**3. A person's dialog shows a zone as withdrawn when it isn't.**
- Input: withdraw Show Ring from June Abernathy, and tap Edit for her again. In a second window,
  remove Show Ring, add Vault in spot 8 with the symbol that's suggested, and let the Fair Board in.
  Back in the first, tap Save.
- Right: what the dialog shows is what her pass has. SPEC.md keeps a tab just where she's allowed.
- Seen: the dialog shows Vault as withdrawn, but after Save her pass has the Vault tab.

**4. A window that missed a move changes the wrong zone.** I saw this only in Stet's test browser,
with `tab.store(…, is_heard: false)`, as the project's own tests use. Real Chromium caught up on waking.
- Input: leave a window on Roles. Unheard by it, another removes Show Ring and Stage, and chooses
  5 spots. In the first, tap Show Ring for Performer.
- Right: nobody gains Cash Office, which she never tapped.
- Seen: the Performers have Cash Office. If Show Ring's dialog was open instead, Save renames Cash
  Office to Show Ring, though README.md says that it won't save once its spot has changed.

### For the owner to decide

README.md names each of these, so they may be deliberate. I saw them all, and each could hurt.

1. **Opening a copy from before a move hides tabs from the Snip list and the refuse lists.** Remove
   Show Ring and Stage, save a copy, choose 5 spots, and print. Open the copy, and tap Keep them.
   Withdraw Cash Office from Priya: Snip says that no pass "opens a gate that it shouldn’t", though she
   wears the Cash Office crown. Report pass 8 lost: it has the crown too, but Cash Office's list is
   empty. Nothing says that the zone is back in spot 6, so a card that says spot 2 lets them both in.
   If the lists had been printed before the copy was opened, Cash Office isn't asked for a new one.
2. **Undoing a move gives no warning of stale gate cards.** Remove Stage and then Show Ring, choose
   5 spots, print the cards, and Undo twice. Cash Office's card says spot 2, which is Show Ring's.
3. **An old copy gives access back, and its question doesn't say so.** Print, save a copy, withdraw
   Cash Office from Priya, and remove Gus. Open the copy: both have their access back, and Snip is empty.
4. **A scrapped test print rules out a narrower pass.** Print, answer "No, scrap them", and remove Show
   Ring and Stage. Snip says "No passes are out yet", but 5 spots is dimmed for tabs that "may still be
   worn". The ticket allows any size with enough spots. A new season frees it, but the step doesn't say so.
5. **Two devices that print the same passes record one copy of each.** With 20 on paper, opening the
   other's copy shows 10. A withdrawal then asks for one snip, and the twin keeps its tab.
6. **An old copy brings back a pass that was destroyed.** Print, save a copy, report pass 8 lost, hand
   it in, and open the copy. Gus has no pass, but is no longer waiting for one.
7. **Numbers can be given out twice.** Print, save a copy, and print pass 11 for someone new. Start an
   empty fair and open the copy: the next pass is 11 again. A print in a full browser is also forgotten
   on a reload, after a warning, and its numbers are offered again.

## 2027-01-08, at 4a309bc

A second review of the same code, in Chromium, of what the first left out. I didn't try its bugs again.

- **Unnumbered passes:** both old saved formats, through snips, reports, hand-ins, lists and a copy.
- **Printing and Undo:** prints that were left unanswered, second tries beside another window, the time
  on a list, and work in a full browser. 660 random steps with numbered and unnumbered passes agreed
  with a separate model on the numbers, the count of chores and the refuse lists.
- **Touch:** quick double taps on dialogs at six tablet sizes changed nothing else. Dragging works, and
  Paces draws a 12-spot pass to scale at every distance.
- **Text and scale:** some 25 more pastes, and searches for a lost pass. With 4,000 people printed,
  and then printed again in a new color, the slowest step took 7.5 seconds.

I didn't try a real printer or tablet, a crash, or another browser.

### Bugs, worst first

Each starts from the sample.

**1. Undoing an edit to the fair's name can give back a zone that she took away.**
- Input: add ` 2027` to the fair's name. In Roles, tap Cash Office for Performer, and tap it again to
  put that right. In Zones, add another letter to the name, and tap Undo once.
- Right: only the name goes back. The last thing that she did was to type, and Performers had no Cash
  Office before that.
- Seen: the letter goes, and the Performers have Cash Office again. There's no message, and she's on a
  step that doesn't show the roles.

**2. "No, scrap them" erases another device's passes, if their copy was opened in another window.**
- Input: on a laptop, print the passes, answer "Yes, all good", and save a copy. On the tablet, print
  them too, and don't answer. In a second window there, open the copy and tap Replace. Back in the
  first, tap "No, scrap them". Withdraw Cash Office from Priya.
- Right: the laptop's ten passes stay recorded, and pass 7 is to snip. README.md says that scrapping
  forgets only the copies from the last print, and with one window it keeps these.
- Seen: all ten are gone, and Undo is cleared. Snip says "No passes are out yet", while Priya wears
  the Cash Office tab.

**3. Ditto marks for a surname merge two people into one, who gets the second one's role.**
- Input: paste the three lines `Ann, Lee, Judge`, `Bo, ", Vendor` and `Cy, ", Fair Board`. Tabs in
  place of the commas merge lines too.
- Right: each line is a person with their own role, or is left to mend. The dialog says "One person
  on each line", and a ditto mark in the last column swallows nobody.
- Seen: Ann Lee is added, and so is `Bo , Vendor Cy,` on the Fair Board, with all seven zones. Nothing
  is held back or left to mend. With three more lines in front, the preview only says "and 1 more".

**4. A removed person with a Turkish name comes back from a list in capitals.**
- Input: paste `Ayşe Yılmaz, Fair Board`, and remove her. Paste `AYŞE YILMAZ, Fair Board`. The same
  goes for `İpek Demir` and `İPEK DEMİR`.
- Right: she's held back as "No longer on the list". README.md says, as proved, that names match
  whatever their case. These differ in nothing else, unlike those of the first review's bug 2.
- Seen: she's added to the Fair Board, with nothing held back.

**5. A look at another step ends a print's question, so she can't scrap it or try it again.**
- Input: choose Everyone, print, and don't answer. Tap Arrange, Print and Everyone, and print again.
  Just tapping Everyone again, while it's chosen, does the same.
- Right: README.md says that printing again before you've answered keeps the numbers, and that you
  can scrap a print until you choose something else to print. She chose nothing else.
- Seen: the question is gone. The second print is numbered 11 to 20, and 20 passes are recorded. So
  if she cancels the print dialog to mend one name in People, only that pass is waiting afterward.
  The other nine count as worn, though they were never on paper.

**6. A second try can leave passes on the record that she was told to destroy.**
- Input: choose Everyone, print, and don't answer. In a second window, choose 10 spots. In the first,
  print again. It says "Destroy the sheets from the earlier try, since only one copy is recorded."
  Do so, and tap "No, scrap them".
- Right: no pass is left on paper, so all ten people are waiting for one.
- Seen: passes 1 to 10 are still recorded, and New and changed says "Nobody is waiting for a pass."
  If the other window withdraws a zone from Priya instead, she alone is left off the sheets like this.

### For the owner to decide

README.md names each of these, so they may be deliberate. I saw them all, and each could hurt.

1. **Removing a printed zone and adding it again hides its worn tabs.** Print, withdraw Cash Office
   from Priya, report pass 8 lost, and print the lists. Remove Cash Office, add it in spot 8, and let
   Vendors in. Priya is off the Snip list and due a new pass with Cash Office. That gate's list is now
   empty, and nothing asks for a new list or card, though its old card still lets her in.
2. **A refuse list that wasn't confirmed is never called back.** Print, report pass 8 lost, print the
   new lists, and go to Snip without answering. Undo the report. No gate needs a new list, though the
   three that were printed refuse Gus's good pass.
3. **One lost unnumbered pass can become two.** In a fair from before numbers, save a copy, snip Cash
   Office off Gus's pass, report it lost, and open the copy. Two are lost, with no choice offered. Once
   the real one is handed in, Snip still gives no all-clear.
