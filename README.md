# Notched

Notched designs printable event passes for gates that have no scanners. Each zone has a tab along a
pass's bottom edge. A tab lets the wearer in and a gap keeps them out, so access is withdrawn with a
pair of scissors. It's a web page with no server, made for a tablet in the sun, and it keeps your work
in the browser.

## Starting it

It's written in Stet, whose pages are experimental, and needs Node 22.15 or later. Run this, and open
http://127.0.0.1:8080.

    stet run --watch

## The words that it uses

- A **fair** is all of your work: the zones, the roles, the people and what has been printed.
- A **zone** is a place with a gate. A **gate card** hangs there, and shows the tab to look for.
- A **spot** is a place for one tab on the pass's edge, counted from the left. A pass has 5, 8, 10 or
  12 spots, and each zone owns one. A spot with no zone is **spare**.
- A person's **role** says which zones they may enter. You can **withdraw** a zone from one person.
- A pass is **recorded** once it has been sent to the printer, and the page then takes it to be worn.
  Someone who has no recorded pass that will do is **waiting** for one.
- A spot is **retired** when you remove a zone whose tab has been printed, since that may still be worn.
- A tab **opens** the gate whose spot it's in. It also opens any zone that has the name on the tab,
  since that gate's card may still show the old spot. Case and extra spaces don't count in that name,
  but a missing space does, so "CashOffice" is another zone than "Cash Office".
- The **Snip list** has the recorded passes that need a tab cut off, or have to be collected.
- A gate's **refuse list** has the passes that you've reported **lost**, and that would open it. One
  that turns up again is **handed in**.
- A **saved copy** is a fair in a file. If you open one, a recorded pass that doesn't fit it is a
  **stray**, which counts as nobody's.
- A **new season** keeps the zones, roles and people, and forgets the recorded passes, lost or not,
  and the refuse lists.
- **Starting afresh** replaces the whole fair with an empty one or with the sample.

## An example

The page opens on a sample fair. These steps make one of your own, and site/src/readme.tests takes
the same steps.

1. Tap **Start my own**, and then **Replace**. You'll see eight spots that say "Add a zone". Type
   `Elm Show` as the name of the fair.
2. Tap spot 1, type `Main Gate`, and tap **Save**. It's given a symbol and a color, which you can
   change. Put `Barns` in spot 2 and `Cash Office` in spot 3. Each says "0 people" so far.
3. On **Roles**, tap **Add a role**, and save `Judge`. Add `Vendor` too. Tap Main Gate and Barns for
   the Judge, and Main Gate and Cash Office for the Vendor. Each role's pass gains those tabs.
4. On **People**, tap **Add people**, paste these lines, and tap **Add 3 people**. The heading is
   skipped, and the table shows each person's tabs.

       Name, Role
       Ada Finch, Judge
       Ben Ott, Vendor
       Cy Dunn, Vendor

5. On **Print**, one sheet has passes 1, 2 and 3. Each has two tabs, and its other six spots are marked
   for cutting away. Tap **Print 1 sheet**, and print on A4 or Letter card, at 100% and on one side
   only. A page can't stop a printer from scaling, so it asks "Did they print, with the bar 127 mm
   (5 in) long?" Measure the bar, and tap **Yes, all good**. It now says "Nobody is waiting for a pass."
6. Tap **Gate cards**, and then **Print 3 sheets**. The card for Cash Office says "It’s in spot 3,
   counting from the left". Measure their bar too, and hang them up. Cut out the passes along the solid
   black line, and punch the holes.
7. Later, Ben may no longer go in the Cash Office. On **People**, tap **Edit** beside Ben Ott, tap
   **Cash Office**, and tap **Save**. The Snip step's button now shows a 1.
8. On **Snip**, pass No. 2 is listed with "Snip off Cash Office." Cut off that tab, and tap **Snipped**.
   It says "Of 3 printed passes, none opens a gate that it shouldn’t." Ben needs no new pass, and Cy
   still has the Cash Office.

The page does more than the example shows.

- **Zones** also chooses the size of the pass. A narrower one saves card.
- **People** also takes columns from a spreadsheet, with the role last.
- **Arrange** moves, sizes and aligns the name and the role, and places the symbols on their tabs.
- **Paces** shows the pass from 1 to 10 paces, in daylight, glare or dusk, or with no color.
- **Snip** is also where you report a lost pass. **Print** then has the refuse lists that its gates need.
- **Fair** saves a copy, opens one, begins a new season or starts afresh.

## What's proved, and what's only tested

A line that says "Proved" holds for every input, and one that says "Tested" has only been tried on
some. Three things apply to all of them.

- All but one of the proofs are about the plain functions in site/src/rules. That the page calls them
  for the right person or zone, and draws what they return, is only tested.
- A *change* is an edit to the fair that's open. Undo, opening a saved copy and starting afresh replace
  the whole fair, so they can give access back or move a zone. Opening a copy has its own proofs, and
  the other two are only tested.
- The proofs take it as given which gates a tab opens. That's tested against a slow model, which is a
  second and plainer version of the rule, as zones move, go and come back.

The first three rules are the ones that the brief, SPEC.md, asks for. Under each rule, the plain
paragraphs give the choices that were made where the brief was silent.

### A pass keeps a tab exactly when its wearer is allowed in that zone

A new zone admits nobody. Someone needs a new pass when they gain a zone, or when their name, their
role or the look of one of their zones changes. A new layout, size or fair's name leaves the old
passes good.

- Proved: everyone has one pass, which has a zone's tab just when their role may enter and it hasn't
  been withdrawn from them. The cut line goes round those tabs and across the root of every other
  spot, including the spare ones.
- Proved: changing where a role may go affects nobody outside it, and changing a person affects
  nobody else. Renaming a zone, printing, snipping and a new season change nobody's access.
- Proved: a withdrawal outlasts every change, apart from giving that zone back or removing it. A new
  role starts with no zones.
- Tested: the sheets draw the cut line, and mark the other spots with scissors and no symbol. Saving
  a person keeps their withdrawals, even one that's outside their role or from another window.

### Adding or removing a zone never shifts the other tabs

- Proved: each leaves every other spot, and who may enter it, as it was. A spot is the same distance
  from the left edge on every size of pass.
- Proved: a new zone never takes a spot where a recorded pass has a tab. So removing a printed zone
  retires its spot, and the only change that frees it is a new season.
- Proved of the page itself: nothing begins a new season until a question has been answered yes.
- Tested: printing records the passes, even from the browser's own menu, and the other steps print no
  pass. Undo and Redo can't get past a print that was made in this browser.
- Tested: starting afresh and opening a saved copy ask first too, since passes may still be out. They
  and a new season ask again if another window changes the fair meanwhile.

### Passes print at their stated size, with no cut crossing a name

A letter can have up to 8 accents. The proofs about words go by a table of letter widths and an
allowance for accents, whose amounts are only tested.

- Proved: a sheet's places are the size of the pass, fit on it, and are 3 mm or more apart.
- Proved: for any name, role and layout, the box of each line is at least 3 mm from the cut and from
  the hole. The boxes of a zone's name and symbol are 1 mm or more inside its tab, and no cut enters
  those of the fair's name.
- Proved: the lines have every letter of the wearer's name, the role and any zone's name that's
  shown, in order, at a size that suits their boxes.
- Proved: a name or a role is no smaller than would fit on one line, with room for any accents. The
  longest that can be typed may be as small as a 0.9 mm font, so check long ones on Paces.
- Proved: what sticks out of those boxes, such as a pile of accents, stays between the cuts above and
  below it, though it may come close to them.
- Tested in Chromium: long, accented and non-Latin names stay clear of the cuts, and so does the ink
  of some tall and deep letters. Another device's fonts may differ.
- Tested on Chromium's A4 and Letter PDFs: each sheet takes one page, and all four sizes measure right
  to 0.05 mm, are whole, and are 12 mm or more from the paper's edge. No dialog or focus ring is printed.

### Choosing a size changes nobody's access, and leaves the passes that are out good

The zones that no longer fit move into the spare spots. The leftmost of them takes the leftmost spot,
and so on. No other zone moves, so a wider size moves none. A size that would move a printed tab, or
fill a retired spot, stays dimmed until a new season, and the step says why.

A message says what the last choice of size moved. A zone leaves it once it's removed or renamed, and
it goes with Undo, a reload, a new season, another fair or a change in another window.

- Proved: you can choose a size just when it has a spare spot for each zone that would move, and none
  of those zones has been printed on a pass. Before any print, that's any size with enough spots for
  your zones. Any other size changes nothing.
- Proved: afterward each zone has a different spot on the pass, with its name, symbol, color, roles,
  withdrawals and last refuse list, and lets in just the same people. No other spot has a zone.
- Proved: the moves are in that order. If every zone fits already, only the size changes. Every spot
  where a pass has been printed with a tab this season stays just as it was.
- Tested: the message, the dimmed buttons and their reasons are right, even after a print in another
  window. The choice is one step to undo, and the previews, sheets, cards and Snip list show the new
  spots. The moves agree with a slow model, on random fairs.

### "No, scrap them" forgets only passes from the print that's in question

A browser never says whether it printed. So passes are recorded once the print dialog opens, and you're
asked how it went. Scrapping takes them off the record, but their spots stay reserved.

The question outlasts other steps, edits and a tap on the choice that's already chosen, and Print
reopens on that choice meanwhile. It ends with every pass still recorded if you answer yes, choose
something else to print, reload, or open a saved copy and keep them. A new season and starting afresh
end it too.

A *second try* is printing again before you've answered, and the question then says to destroy the
earlier sheets. A pass that changed between tries, even in its size, is recorded both ways after a yes.
A print that the browser announces within 2 seconds of the button's is taken to be the same try.

- Proved: the tries note just the passes that they put on the record. Scrapping forgets those and no
  others, and never one that has since been snipped or reported lost.
- Tested: the question stays and ends as above, even if another window replaces the fair. A second try
  has everyone from the first who is still listed. The question, the sheets and the record agree with
  a slow model, through random prints, edits and reports in two windows.

### On one device, a fair never gives out a number twice

Passes count from 1, in order on the sheets. The number is in the top right corner, and the previews
in steps 1 to 5 leave it out. Scrapping, collecting, Undo and a new season free no number, but starting
afresh begins at 1. Passes from before there were numbers are *unnumbered*, and are still good.

- Proved: a second try at an unchanged pass that's still on the record keeps its number. Every other
  pass on the sheets gets the next one above the highest so far, and recording the print uses those up.
- Proved: no change lowers that highest number, and no recorded pass has a higher one. Opening a saved
  copy takes the higher of the two fairs', whatever you answer.
- Proved: on every size, any number is in a font of 7 mm or more. Its box is at least 3 mm from the
  cut and the hole, and clear of those of the wearer's name, the role and the fair's name.
- Tested: the numbers are right through Undo, starting afresh, two windows and second tries, and the
  sheets and the Snip list show them. A number misses all the other words as Chromium draws them.

### Snipping only takes access away

Copies of an unnumbered pass share an entry on the Snip list, and one tick covers them.

- Proved: every recorded pass that opens a gate that's closed to its wearer is on the Snip list, unless
  it's lost. A snip names just the tabs that open any such gate, and adds none.
- Proved: a pass is only listed to collect if it's a stray, or its wearer has left or has another that
  isn't lost, with a tab in the spot of each of their zones.
- Proved: someone who is allowed in, but only has the tab in an old spot, still waits for a new pass.
- Proved: recording a print adds a copy of each of its passes, scrapping one takes away one copy, and
  snipping loses none. Those, collecting and handing in leave every other recorded pass alone. The only
  other changes that touch the record are a report of a lost pass, taking in a saved copy's snips and
  reports, and a new season.
- Tested: once the printing and the list are done, the recorded passes open exactly the right gates.
- Tested: while a recorded pass has a zone's tab in another spot, even a lost one, Snip and Print name
  that zone, and say to replace its gate card if it shows the old spot.

### A lost pass counts as nobody's

It stays on the record until it's handed in. Copies of an unnumbered pass are handed in one at a time,
and their line stays on a refuse list until the last is back.

- Proved: a lost pass doesn't stop its wearer from waiting for a new one, and isn't on the Snip list.
- Proved: a report marks just that pass. If it's unnumbered, that means just the unnumbered ones whose
  name and role are spelled the same. Handing in takes one copy of a lost pass off the record.
- Tested: you can find a pass, see the lost ones and undo a report. You're told to destroy a pass
  that's handed in, and Snip gives no all-clear while any is lost.

### A gate's refuse list has exactly the lost passes that open it

You're told whenever a gate's last printed list differs. A new zone starts with none printed, and
renaming one only calls for a new list if that changes which lost passes open it.

Lists only count as printed once you confirm it, and Undo can't go back past that. The question about
them ends when you leave Print, and their gates then still need them. A list is in a 7 mm font. A long
name or role wraps at its spaces and hyphens, and only goes below 6.4 mm (18 points) if it won't fit
on three lines.

- Proved: each zone has a list, with a line for each numbered lost pass that opens its gate, in order
  of number. Then come the unnumbered ones, with one line for each name and role.
- Proved: a gate needs a new list unless its last one had just those lines. So every lost pass that
  opens a gate is on that gate's last list, or on a new one that it needs.
- Proved: a list's pages have each line once, in order, with all of its letters. Their boxes are
  inside their row and column, and no row overlaps another or runs off its page.
- Tested: Print and Snip name the gates, and a yes records the lists as they were when they printed.
  The headings and the size of the print are right, as is a list of 120 on Chromium's A4 and Letter PDFs.
- Tested: the numbers, reports and lists agree with a slow model, through random prints, snips, saved
  copies and seasons.

### Opening a saved copy forgets no printed pass unless you choose that

If passes are recorded here that the copy doesn't know of, you can keep them, forget them or cancel.
Two records with the same number that were printed alike are one pass. If an unnumbered pass is lost
on either side, so is every one with its name and role.

A copy is taken to be another version of the fair that's here, so anyone who isn't in it counts as no
longer on the list. To move to an unrelated fair, start an empty one before you open its copy. Here, a
person's or a zone's name is only the same if it's spelled just the same. If the copy knows of a
stray's pass, the copy says whose it is.

- Proved: keeping adds each pass that the copy doesn't know of, and doubles none. Forgetting adds only
  the lost ones. Either way, printed spots stay reserved, and access is as the copy says.
- Proved: a pass that's lost on either side is still recorded as lost. Each numbered pass has the snips
  of both sides and no others.
- Proved: a gate needs a new list if either side had printed one for its spot. A zone that the copy has
  in another spot may only be asked for one if a lost pass opens it.
- Proved: a kept pass is a stray just when the copy doesn't have its wearer under that name, or has a
  zone of another name in the spot of one of its tabs, or it was a stray already.
- Proved: unless it's lost, every stray is listed to collect, and every kept pass that opens a gate
  that it shouldn't is on the Snip list.
- Tested: the question, its number and its answers are right, and each stray is listed with its reason.
  A stray outlasts a reload, and goes with a tick or a new season.

### A paste never adds a name that the fair has or has had, unless you choose to add it

Such a line is *held back*. Exact repeats share one checkbox, and every other held line has its own,
with its reason. If a held line is pasted twice, the second is only offered as a repeat once you've
chosen the first. Your ticks are cleared when you add, and Undo takes back a past name too.

A pasted line whose name is "Name" or whose role is "Role", in any case, is skipped as a heading.
Pasted roles are compared without their case or extra spaces, so another apostrophe makes another role.

- Proved: no change makes a fair forget a name, not even a new season. Opening a saved copy keeps the
  names of both, unless what was here is the untouched sample.
- Proved: a line is held back just when the fair remembers its name, or the name came earlier in the
  paste. It's then left out unless you choose it. Which names count as the same is only tested.
- Proved: adding lines changes nobody's name or role, and makes no person or role that isn't on one
  of them.
- Tested: people's names match whatever their case, extra spaces or invisible marks, however an accent
  was typed, and whenever they were saved. The apostrophes ', ‘, ’ and ʼ count as one. Any other
  difference makes a new name (see Limits), and names print as they were typed.
- Tested: the reasons and the exact repeats are right, and each chosen line becomes a person. A fair
  remembers no other names, and its past names are saved with it and its copies.

### A dialog changes only what you opened it for

Once another window has renamed, replaced or removed its person, role or zone, a dialog neither saves
nor removes, and says why. Nor does it move anyone to a role that has met that fate, or give a zone a
symbol that the other window has taken. A person or a role that's in the same place under the same name
counts as the same. Saving a person saves only what was changed in that dialog, and follows a zone
that has moved.

- Tested: all of that holds. The dialogs also refuse when this window hasn't yet heard of the change.

### Undo takes back only your last change

Typing in the fair's name is one change, while no other comes between.

- Tested: that holds for edits on Zones, Roles, Arrange and Snip, and for random runs of typing, taps,
  Undo and Redo.

### The rest is checked, tested or neither

A saved fair is checked as it's read. It's refused if a zone is off the pass, a worn tab's spot is
free, someone has no role, a zone names a role or a person that's yet to be added, a pass has a number
that's yet to be given out, or the name overlaps the role. The lengths of its names aren't checked.

The gate cards are only tested: on every size, a pass laid on a card covers STOP with that gate's tab
and no other. The card names that tab's symbol, since trimming a pass's side would move its tabs.
Reading pasted lists, saving, dragging and the size of the buttons are only tested too, as is a
contrast of 7 to 1 for the tabs and the page's words, apart from dimmed buttons.

The reading distances on Paces come from a sign painter's rule of thumb, and its scale depends on the
screen. Nothing has been tried on a real printer or tablet, or in a browser other than Chromium.

## Limits

### Zones and gate cards

- A zone that comes back under another name is a new zone. The old one's tabs don't count as opening
  it, so they aren't listed to snip or refuse, and nothing says to replace the old gate card.
- Removing a zone forgets its withdrawals, so make them again if you add it back.
- Gate cards aren't recorded, and don't hold a zone in place. So print them again after a move, as its
  message says. Do that too if you undo a move, or open a copy that has the zones in other spots, since
  an old card may then show another zone's spot. You're only told of that while a recorded pass has a
  tab in the old spot.
- A print that was scrapped still holds its zones in place. So a test print can rule out a narrower
  pass, though Snip says that no passes are out. A new season frees it, but the step doesn't say so.

### Printing

- A reload ends a print's question, so a print that you canceled then counts as worn. Print it again
  from **Everyone** or **Pick people**.
- A refuse list that you printed but didn't confirm is never called back. If you then undo the report,
  it refuses a good pass, and no gate is said to need a new one.
- A browser has room for some 11,000 passes, or fewer if many have been snipped. With 4,000 people
  waiting, Print takes about 5 seconds to open.

### Pasting

- Ditto marks in a column before the last can be read as quotes. That merges the lines between two of
  them into one person, who has the last one's role, and nothing is held back. Write the words out.
- A name is taken for a new one if it has a missing or added accent, apostrophe, hyphen, period or
  space (O'Neil, ONeil and O Neil), another mark for an apostrophe (´ or `), a letter from another
  alphabet that looks the same, an initial, or its words in another order. So is a Turkish name in
  capitals, where ı and İ are concerned (Ayşe Yılmaz and AYŞE YILMAZ).
- A fair that was saved before past names were kept only knows the names on its list and on its
  recorded passes.

### Saved copies and other devices

- An old copy gives back the zones and the people that you've withdrawn or removed since, and its
  question doesn't say so.
- A pass that was scrapped, collected or handed in comes back if you open a copy that still has it. Its
  wearer may then have no pass, and not be waiting for one.
- Two devices can give different passes one number. Those stay separate when a copy is opened, so a
  gate has to go by the name and the role too. If two devices each printed the same pass with the same
  number, or with none, the two count as one, so a withdrawal asks for just one of them to be snipped.
- Opening a copy matches unnumbered passes by what's on them now. So one that was snipped on only one
  side, here or in the copy, is counted twice if it's kept. If it's lost, it's always kept, and both
  have to be handed in before Snip gives the all-clear.
- Starting afresh forgets the numbers. If you then open an old copy, they go on from that copy's, and
  any that were given out after it was saved come round again. So do those of a print that the page
  says it couldn't save, if you reload without saving a copy and opening it.

### Dialogs and other windows

- If another window removes a zone and adds one with the same symbol, a person's dialog that was open
  can show the new zone as withdrawn, though saving doesn't withdraw it. Close it and open it again.
- In a window that has missed another's move of the zones, a tap on the Roles step changes whichever
  zone is now in that spot. That has only been seen in a test, since Chromium catches up as it wakes.
- What's typed in a dialog, including a pasted list, is lost if the page is reloaded before it's saved.

## Working on the code

    stet test           # some of the tests need Chromium
    stet test --scripts # also measures PDFs, ink and contrast, and needs Python 3.10 or later
    stet prove
    stet release        # writes the site to site/dist

| In site/src | What's there |
|-|-|
| rules/ | The rules and their claims, with no vars or views |
| drawings/ | The SVG of passes, sheets, cards and refuse lists |
| steps/ | The seven steps and their dialogs. steps/printing/ has a file for each kind of print |
| desk.stet | The saved fair, and Undo |
| keeping.stet | Saved copies, a new season and starting afresh |
| conflicts.stet | What a dialog says when another window has overtaken it |
| helpers.tests, rules/fixtures.tests | The steps and the fairs that the tests share |

The page uses Stet's look, icons, tabs, dialog, MultiSelect, uploads, data_table and undo. These parts
might have fitted, and were left:

- **sortable.** Zones must never be reordered, and the name and the role move freely.
- **zoomable.** The view from a distance is only true at its own scale.
- **toasts and tooltips.** Nothing here should go away by itself, or need a hover.
- **menus.** The Fair button opens a dialog, which has room to say why a file was refused.
- **panes and shortcuts.** A thin divider and a keyboard don't suit someone standing in a field.
- **data_table, for roles.** Each role is a card, so that its pass shows beside its zones.
