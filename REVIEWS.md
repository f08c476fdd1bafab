# Reviews

## 2027-01-08, at de182dd

I drove the built page in Chromium, with one window and with two.

- **Sizes:** most of the ticket's cases, double taps on six screen sizes, and 350 random steps
  against a separate model. Its 50 changes of size, each undone and redone, kept everyone's access.
- **Saved work:** old copies, copies from across a move, files that were cut short, a full browser,
  and a window that was frozen or in the back/forward cache.
- **Text and scale:** some 30 odd pastes, long and non-Latin names, a PDF of 600 passes, and 5,000
  people. The slowest step with 5,000 was opening Print, at 5 seconds.

I didn't try unnumbered passes, a real printer or a tablet.

### Bugs, worst first

Each starts from the sample.

**1. A person's dialog changes somebody else, after another window opens a copy.**
- Input: paste `Bob Stone, Vendor`, save a copy, Undo, and paste `Ada Finch, Vendor`. (That stands for
  two devices that each added someone.) Tap Edit for Ada. In a second window, open the copy and tap
  Replace. Back in the first, the dialog still says Ada Finch. Choose Fair Board, and Save.
- Right: Bob stays a Vendor. README.md says that changing a person affects nobody else.
- Seen: Bob Stone is on the Fair Board with all seven zones, and there's no warning. Tapping Remove
  in Ada's dialog removes Bob. A role's dialog does the same: with Treasurer added here and Steward in
  the copy, saving Treasurer's dialog renames Steward.

**2. A removed person comes back from a paste, if their name has another apostrophe or an invisible mark.**
- Input: paste `Sean O'Neil, Fair Board`, and remove him. Paste `Sean O’Neil, Fair Board`, with the
  curly apostrophe that tablets and word processors type. Or paste the first spelling with U+200E in
  front, U+202A and U+202C round it, or U+200B or U+00AD inside, which all look just like it.
- Right: he's held back as "No longer on the list", as the first spelling is. README.md says that a
  paste never adds a name that the fair has had, unless you choose to.
- Seen: he's offered as a new Fair Board member, with "Add 1 person" and nothing held back.

**3. A person's dialog shows a zone as withdrawn when it isn't.**
- Input: withdraw Show Ring from June Abernathy, and tap Edit for her again. In a second window,
  remove Show Ring, add Vault in spot 8 with the symbol that's suggested, and let the Fair Board in.
  Back in the first, tap Save.
- Right: what the dialog shows is what her pass has. SPEC.md keeps a tab just where she's allowed.
- Seen: the dialog shows Vault as withdrawn, but after Save her pass has the Vault tab.

**4. A window that missed a move changes the wrong zone.** I saw this only in Stet's test browser,
with `tab.store(…, is_heard: false)`, as the project's own tests use. Real Chromium caught up on waking.
- Input: leave a window on Roles. Unheard by it, another removes Show Ring and Stage, and chooses
  5 spots. In the first, tap Show Ring for Performer.
- Right: nobody gains Cash Office, which she never tapped.
- Seen: the Performers have Cash Office. If Show Ring's dialog was open instead, Save renames Cash
  Office to Show Ring, though README.md says that it won't save once its spot has changed.

### For the owner to decide

README.md names each of these, so they may be deliberate. I saw them all, and each could hurt.

1. **Opening a copy from before a move hides tabs from the Snip list and the refuse lists.** Remove
   Show Ring and Stage, save a copy, choose 5 spots, and print. Open the copy, and tap Keep them.
   Withdraw Cash Office from Priya: Snip says that no pass "opens a gate that it shouldn’t", though she
   wears the Cash Office crown. Report pass 8 lost: it has the crown too, but Cash Office's list is
   empty. Nothing says that the zone is back in spot 6, so a card that says spot 2 lets them both in.
   If the lists had been printed before the copy was opened, Cash Office isn't asked for a new one.
2. **Undoing a move gives no warning of stale gate cards.** Remove Stage and then Show Ring, choose
   5 spots, print the cards, and Undo twice. Cash Office's card says spot 2, which is Show Ring's.
3. **An old copy gives access back, and its question doesn't say so.** Print, save a copy, withdraw
   Cash Office from Priya, and remove Gus. Open the copy: both have their access back, and Snip is empty.
4. **A scrapped test print rules out a narrower pass.** Print, answer "No, scrap them", and remove Show
   Ring and Stage. Snip says "No passes are out yet", but 5 spots is dimmed for tabs that "may still be
   worn". The ticket allows any size with enough spots. A new season frees it, but the step doesn't say so.
5. **Two devices that print the same passes record one copy of each.** With 20 on paper, opening the
   other's copy shows 10. A withdrawal then asks for one snip, and the twin keeps its tab.
6. **An old copy brings back a pass that was destroyed.** Print, save a copy, report pass 8 lost, hand
   it in, and open the copy. Gus has no pass, but is no longer waiting for one.
7. **Numbers can be given out twice.** Print, save a copy, and print pass 11 for someone new. Start an
   empty fair and open the copy: the next pass is 11 again. A print in a full browser is also forgotten
   on a reload, after a warning, and its numbers are offered again.
