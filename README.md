# Notched

Notched designs printable event passes for gates that have no scanners. Each zone owns one spot
along a pass's bottom edge. A tab there lets the wearer in and a gap keeps them out, so access is
withdrawn with a pair of scissors.

It's a web page with no server, made for a tablet in the sun. It's written in Stet, whose pages are
experimental.

    stet run --watch    # serves it, and needs Node 22.15 or later
    stet test           # some of the tests need Chromium
    stet test --scripts # also measures PDFs, ink and contrast, and needs Python 3.10 or later
    stet prove
    stet release        # writes the site to site/dist

## Using it

It opens on a sample fair. Change that, or tap **Start my own**.

1. **Zones.** Give each a name, a symbol and a color. A pass has 5, 8, 10 or 12 spots, and a
   narrower one saves card.
2. **Roles.** Tap the zones that each role may enter.
3. **People.** Paste lines such as `Ada Finch, Judge`, or columns from a spreadsheet with the role
   last. Edit a person to withdraw a zone from them alone.
4. **Arrange.** Move, size and align the name and the role, and place the symbols on their tabs.
5. **Paces.** See the pass from 1 to 10 paces, in daylight, glare or dusk, or with no color.
6. **Print.** Print cutting sheets, gate cards and refuse lists on A4 or Letter, at 100% and on one
   side only. Sheets and cards have a bar to measure, since a page can't stop a printer from scaling.
7. **Snip.** Once passes are out, this lists the ones to snip or collect after any change. Report a
   lost pass here, and then print the refuse lists that its gates need.

Your work is kept in the browser. **Fair** saves it to a file, opens one, or begins a new season.

## The rules that it keeps

These gaps are shared by the rules below. The known faults are under Limits.
- All but one of the proofs are about the plain functions in site/src/rules. That the page calls them
  for the right person or zone, and draws what they return, is only tested.
- A *change* is an edit to the fair that's open. Undo, opening a copy and starting afresh replace the
  whole fair, so they can give access back or move a zone. Opening a copy has its own rule below, and
  the other two are only tested.
- A tab *opens* the gate whose spot it's in. It also opens any zone that has the name on the tab,
  whatever its case or extra spaces, since that gate's card may still show the old spot. The proofs
  take that rule as given. It's tested against a slow model, as zones move, go and come back.

**A pass keeps a tab exactly when its wearer is allowed in that zone.**
- Proved: everyone has one pass, which has a zone's tab just when their role may enter and it hasn't
  been withdrawn from them. The cut line goes round those tabs and across the root of every other
  spot, including the spare ones.
- Proved: changing where a role may go affects nobody outside it, and changing a person affects
  nobody else. Renaming a zone, resizing, printing, snipping and a new season change nobody's access.
- Proved: a withdrawal outlasts every change to a fair, apart from giving that zone back or removing
  it. It goes with its zone if that moves. A new role starts with no zones.
- Tested: the sheets draw the cut line, and mark the other spots with scissors and no symbol. Saving
  a person keeps their withdrawals, even one that's outside their role or from another window.

**Adding or removing a zone never shifts the other tabs.**
- Proved: each leaves every other spot, and who may enter it, as it was. A spot is the same distance
  from the left edge on every size of pass.
- Proved: a new zone never takes a spot where a pass that's recorded as printed has a tab. So
  removing a printed zone retires its spot, and the only change that frees it is a new season.
- Proved of the page itself: nothing begins a new season until a question has been answered yes.
- Tested: printing makes that record, even from the browser's own menu, and the other steps print no
  pass. Undo and Redo can't get past a print that was made in this browser. Replacing the fair asks
  first, and asks again if another window changes it meanwhile.

**Choosing a size changes nobody's access, and leaves every zone a spot of its own on the pass.** The
zones that no longer fit move into the spare spots. The leftmost of them takes the leftmost spot, and
so on. No other zone moves, so a wider size moves none. It's one step to undo.
- Proved: afterward each zone has a different spot on the pass, with its name, symbol, color, roles,
  withdrawals and last refuse list, and lets in just the same people. No other spot has a zone.
- Proved: the moves are in that order. If every zone fits already, only the size changes.
- Tested: the message of what moved and when it goes, Undo and Redo, and that the previews, sheets,
  cards and Snip list show the new spots. The moves also agree with a slow model, on random fairs.

**Choosing a size leaves the passes that are out as good as they were.** So it never moves a zone whose
tab has been printed on a pass, or fills a retired spot. A size that would have to stays dimmed until a
new season, and the step says why. Gate cards don't hold a zone in place, so reprint them after a move.
- Proved: every spot where a pass has been printed with a tab this season stays just as it was.
- Proved: you can choose a size just when it has a spare spot for each zone that would move, and none
  of those zones has been printed on a pass. Before any pass is printed, that's any size with enough
  spots for your zones. Any other size changes nothing.
- Tested: the dimmed buttons and their reasons, and that a print in another window counts.

**Passes print at their stated size, with no cut crossing a name.**
- Proved: a sheet's places are the size of the pass, fit on it, and are 3 mm or more apart.
- Proved: for any name, role and layout, the box of each line is at least 3 mm from the cut and from
  the hole. The boxes of a zone's name and symbol are 1 mm or more inside its tab, and no cut enters
  those of the fair's name.
- Proved: the lines have every letter of the wearer's name, the role and any zone's name that's
  shown, in order, at a size that suits their boxes.
- Proved: a name or a role is no smaller than would fit on one line, with room for any accents. The
  longest that can be typed may be as small as a 0.9 mm font, so check long ones in step 5.
- Proved: what sticks out of those boxes, such as a pile of accents, stays between the cuts above and
  below it, though it may come close to them.
- Those proofs go by a table of letter widths and an allowance for accents, whose amounts are only
  tested.
- Tested, in Chromium: long, accented and non-Latin names stay clear of the cuts, and so does the ink
  of some tall and deep letters. Another device's fonts may differ.
- Tested, on Chromium's A4 and Letter PDFs: each sheet takes one page, and all four sizes measure
  right to 0.05 mm, are whole, and are 12 mm or more from the paper's edge. No dialog or focus ring
  is printed.

**Snipping only takes access away.**
- Proved: every recorded pass that opens a gate that's closed to its wearer is on the list to snip
  or collect, unless it's lost. A snip names just the tabs that open any such gate, and adds none. A
  pass is only listed to collect if it's a stray (below), or its wearer has left or has another that
  isn't lost, with a tab in the spot of each of their zones.
- Proved: someone who is allowed in, but only has the tab in an old spot, still waits for a new pass.
- Proved: recording, scrapping, snipping, collecting or handing in a pass leaves every other recorded
  pass alone. The only other changes that touch the record are a report, taking in a copy's snips and
  reports, and a new season.
- Proved: recording a print adds a copy of each of its passes, scrapping one takes away one copy, and
  snipping loses none.
- Tested: once the printing and the list are done, the recorded passes open exactly the right gates.
- Tested: while a recorded pass has a zone's tab in another spot, even a lost one, Snip and Print name
  that zone, and say to replace its gate card if it shows the old spot.

**No, scrap them forgets only passes from the print that's in question.** The question outlasts other
steps, edits and a tap on the choice that's already chosen, and Print reopens on that choice meanwhile.
A *second try* is printing again before you've answered. A yes leaves every try's passes recorded. So
does choosing something else to print, a reload, or opening a copy and keeping them, which each end the
question. A new season and starting afresh end it too.
- Proved: the tries note just the passes that they put on the record. Scrapping forgets those and no
  others, and never one that has since been snipped or reported lost.
- Tested: when the question stays and when it ends, even if another window replaces the fair, and that
  a second try has everyone from the first who is still listed. The question, the sheets and the record
  agree with a slow model, through random prints, edits and reports in two windows.

**On one device, a fair never gives out a number twice.** Passes count from 1, in order on the sheets.
A second try keeps the numbers of the passes that haven't changed, and any other reprint gets new
ones. Scrapping, collecting, Undo and a new season free none. Opening a copy
goes on from the higher of the two fairs' numbers. Starting afresh begins at 1 (see Limits).
- Proved: a second try at a pass that's still on the record keeps its number. Every other pass on the
  sheets gets the next one above the highest so far, and recording the print uses those up.
- Proved: no change lowers that highest number, and no recorded pass has a higher one. Opening a copy
  takes the higher of the two, whatever you answer.
- Proved: on every size, any number is in a font of 7 mm or more. Its box is at least 3 mm from the
  cut and the hole, and clear of those of the wearer's name, the role and the fair's name.
- Tested: Undo, starting afresh, two windows, which print is a second try, and that the sheets and the
  Snip list show the numbers. So is that a number misses all the other words as Chromium draws them.

**A lost pass counts as nobody's.** Its wearer is due a new one unless they have another good one, and
it's never listed to snip or collect. It stays on the record until it's handed in. Older passes have no
number, and stay good. Reporting one reports every unnumbered pass with that name and role.
- Proved: a lost pass doesn't stop its wearer from being due a new one, and isn't on the Snip list.
- Proved: a report marks just that pass, or just the unnumbered ones with its name and role. Handing
  in takes one copy of a lost pass off the record.
- Tested: finding a pass, the list of lost ones, the advice to destroy one, Undo, and that Snip gives
  no all-clear while any is lost.

**A gate's refuse list has exactly the lost passes that open it, and you're told whenever its last
printed list differs.** Lists only count as printed once you confirm it, and Undo can't go back past
that. A new season and starting afresh forget the lost passes and the lists.
- Proved: each open zone has a list, with a line for each numbered lost pass that opens its gate, in
  order of number. Then come the unnumbered ones, with one line for each name and role.
- Proved: a gate needs a new list unless its last one had just those lines. So every lost pass that
  opens a gate is on that gate's last list, or on a new one that it needs.
- Proved: a list's pages have each line once, in order, with all of its letters. Their boxes are
  inside their row and column, and no row overlaps another or runs off its page.
- Tested: both steps name the gates, and a yes records the lists as they were when they printed. So are
  the size of the print, the headings, and a list of 120 on Chromium's A4 and Letter PDFs.
- Tested: the numbers, reports and lists agree with a slow model, through random prints, snips, copies
  and seasons.

**Opening a copy forgets no printed pass unless you choose that.** If passes are recorded here that
the copy doesn't know of, you can keep them, forget them or cancel. Lost ones are always kept. Two
records with the same number that were printed alike are one pass, which has the snips of both and is
lost if either says so. Every gate that either side had printed a list for then needs a new one.
- Proved: keeping adds each pass that the copy doesn't know of, and doubles none. Forgetting adds only
  the lost ones. Either way, printed spots stay reserved.
- Proved: access is as the copy says. So an old copy gives back the zones that you've withdrawn since.
- Proved: a pass that's lost on either side is still recorded as lost. Each numbered pass has the snips
  of both sides and no others.
- Proved: a gate needs a new list if either side had printed one for its spot. A zone that the copy has
  in another spot may only be asked for one if a lost pass opens it.
- Proved: every kept pass that opens a gate that it shouldn't is on the Snip list, unless it's lost.
- Proved: a kept pass is a *stray* just when the copy doesn't have its wearer under that name, or has
  a zone of another name in the spot of one of its tabs, or it was a stray already. A stray counts as
  nobody's pass, and is listed to collect unless it's lost.
- Tested: the question, its number and its answers, the reason that each stray is listed with, and
  that a stray outlasts a reload and goes with a tick or a new season.

**A paste never adds a name that the fair has or has had, unless you choose to add it.** Exact repeats
share one checkbox. Every other line that's held back is shown with its reason, and has its own.
- Proved: no change makes a fair forget a name, not even a new season. Opening a copy keeps the names
  of both, unless what was here is the untouched sample.
- Proved: a line is held back just when the fair remembers its name, or the name came earlier in the
  paste. It's then left out unless you choose it. Which names count as the same is only tested.
- Tested: people's names match whatever their case, extra spaces or invisible marks, and however an
  accent was typed. The apostrophes ', ‘, ’ and ʼ count as one. That covers names that were saved
  earlier, and names still print as they were typed.
- Any other difference makes a new name: a missing or added accent, apostrophe, hyphen, period or
  space (O'Neil, ONeil and O Neil), another mark for an apostrophe (´ or `), a letter from another
  alphabet that looks the same, an initial, or the words in another order. So does a Turkish name in
  capitals, where ı and İ are concerned (Ayşe Yılmaz and AYŞE YILMAZ).
- Proved: adding lines changes nobody's name or role, and makes no person or role that isn't on one
  of them.
- Tested: the reasons, which lines are exact repeats, that each chosen line becomes a person, that
  a fair remembers no other names, and that past names are saved with it and its copies.

**Undo takes back only your last change.** Typing in the fair's name is one change, while no other
comes between.
- Tested: edits on the Zones, Roles, Arrange and Snip steps, and random runs of typing, taps, Undo and
  Redo.

**A dialog changes only what you opened it for.** Once another window has renamed, replaced or removed
its person, role or zone, it neither saves nor removes, and says why. Nor does it move anyone to a role
that has met that fate.
- Tested: each of those, whether or not this window has heard of the change yet.

A saved fair is checked as it's read. It's refused if a zone is off the pass, a worn tab's spot is
free, someone has no role, a zone names a role or a person that's yet to be added, a pass has a number
that's yet to be given out, or the name overlaps the role. The lengths of its names aren't checked.

The gate cards are only tested: on every size, a pass laid on a card covers STOP with that gate's tab
and no other. The card names that tab's symbol, since trimming a pass's side would move its tabs.
Reading pasted lists, saving, dragging and the size of the buttons are only tested too, as is a
contrast of 7 to 1 for the tabs and the page's words, apart from dimmed buttons. The reading
distances come from a sign painter's rule of thumb, and the view's scale depends on the screen.
Nothing has been tried on a real printer or tablet, or in a browser other than Chromium.

## Limits

Zones and gate cards:
- A zone that comes back under another name is a new zone. The old one's tabs don't count as opening
  it, so they aren't listed to snip or refuse, and nothing says to replace the old gate card.
- Removing a zone forgets its withdrawals, so make them again if you add it back.
- Gate cards aren't recorded, so the message of a move only reminds you to print them again. Do that
  too if you undo a move, or open a copy that has the zones in other spots, since an old card may then
  show another zone's spot. You're only told of that while a recorded pass has a tab in the old spot.
- A print that was scrapped still holds its zones in place. So a test print can rule out a narrower
  pass until a new season, though Snip says that no passes are out.

Printing:
- A reload ends a print's question, so a print that you canceled then counts as worn. Print it again
  from **Everyone** or **Pick people**.
- A refuse list that you printed but didn't confirm is never called back. If you then undo the report,
  it refuses a good pass, and no gate is said to need a new one.

Pasting:
- Ditto marks in a column before the last can be read as quotes. That merges the lines between two of
  them into one person, who has the last one's role, and nothing is held back. Write the words out.
- A Turkish name in capitals can be taken for a new one, as can any other difference that's given above.
- A fair that was saved before past names were kept only knows the names on its list and on its
  recorded passes.

Copies and other devices:
- An old copy gives back the zones and the people that you've removed since, and its question doesn't
  say so.
- A pass that was scrapped, collected or handed in comes back if you open a copy that still has it. Its
  wearer may then have no pass, and not be waiting for one.
- Two devices can give different passes one number. Those stay separate when a copy is opened, so a
  gate has to go by the name and the role too. If two devices each printed the same pass with the same
  number, or with none, the two count as one, so a withdrawal asks for just one of them to be snipped.
- Opening a copy matches unnumbered passes by what's on them now. So one that was snipped on only one
  side, here or in the copy, is counted twice if it's kept. If it's lost, it's always kept, and both
  have to be handed in before Snip gives the all-clear.
- Starting afresh forgets the numbers. If you then open an old copy, they go on from that copy's, and
  any that were given out after it was saved come round again. So do those of a print that the page
  says it couldn't save, if you reload without saving a copy and opening it.

Dialogs and other windows:
- If another window removes a zone and adds one with the same symbol, a person's dialog that was open
  can show the new zone as withdrawn, though saving doesn't withdraw it. Close it and open it again.
- In a window that has missed another's move of the zones, a tap on the Roles step changes whichever
  zone is now in that spot. That has only been seen in a test, since Chromium catches up as it wakes.
- What's typed in a dialog, including a pasted list, is lost if the page is reloaded before it's saved.

## Where the brief was silent

- A new zone admits nobody, and a new role may go nowhere.
- A browser never says whether it printed. So passes count as worn once the print dialog opens,
  unless you answer **No, scrap them**. Their spots stay reserved either way. After a second try, the
  question says to destroy the earlier sheets. A pass that changed between tries, even in its size, is
  recorded both ways after a yes. A print that the browser announces within 2 seconds of the button's
  is taken to be the same try.
- The question about refuse lists ends when you leave Print, and their gates then still need them.
- Copies of an unnumbered pass share an entry on the Snip list, and one tick covers them. Once they're
  lost, they're handed in one at a time, and their line stays on a refuse list until the last is back.
  They're only reported together if the name and the role are spelled just the same.
- A browser has room for some 11,000 passes, or fewer if many have been snipped.
- The number is in a pass's top right corner. The previews in steps 1 to 5 leave it out, since a pass
  only gets one on a sheet.
- A refuse list is in a 7 mm font. A long name or role wraps at its spaces and hyphens, and only goes
  below 6.4 mm (18 points) if it won't fit on three lines.
- Renaming a zone doesn't call for a new refuse list, unless that changes which lost passes open it.
  A new zone starts with no list printed.
- With two windows open, saving a person saves only what was changed in that dialog, and follows a
  zone that has moved. A zone's dialog won't save if the other window has changed its spot or taken
  its symbol. A person or a role that's in the same place under the same name counts as the same.
- A letter can have up to 8 accents.
- Someone needs a new pass when they gain a zone, or when their name, their role or the look of one
  of their zones changes. A new layout, size or fair's name leaves the old passes good.
- The message of a move is about the last size that was chosen. A zone leaves it once it's removed or
  renamed, and it goes with Undo, a reload, a new season, another fair or a change in another window.
- A new season frees the retired spots. That, starting an empty fair and loading the sample forget
  passes that may still be out, so they ask first.
- When a copy is opened, a person's or a zone's name is only the same if it's spelled just the same.
  If the copy knows of a stray's pass, the copy says whose it is. If an unnumbered pass is lost on
  either side, so is every one with its name and role.
- A copy is taken to be another version of the fair that's here, so anyone who isn't in it counts as
  no longer on the list. To move to an unrelated fair, start an empty one before you open its copy.
- A pasted line whose name is "Name" or whose role is "Role", in any case, is skipped as a heading.
- Pasted roles are only compared without their case or extra spaces. Undo takes back a past name too.
- If a held line is pasted twice, the second is only offered as a repeat once you've chosen the first.
  Your ticks are cleared when you add.

## The code

| In site/src | What's there |
|-|-|
| rules/ | The rules and their claims, with no vars or views |
| drawings/ | The SVG of passes, sheets, cards and refuse lists |
| steps/ | The seven steps, and their dialogs |
| desk.stet | The saved fair, and Undo |

It uses Stet's look, icons, tabs, dialog, MultiSelect, uploads, data_table and undo. These parts
might have fitted, and were left:

- **sortable.** Zones must never be reordered, and the name and the role move freely.
- **zoomable.** The view from a distance is only true at its own scale.
- **toasts and tooltips.** Nothing here should go away by itself, or need a hover.
- **menus.** The Fair button opens a dialog, which has room to say why a file was refused.
- **panes and shortcuts.** A thin divider and a keyboard don't suit someone standing in a field.
- **data_table, for roles.** Each role is a card, so that its pass shows beside its zones.
