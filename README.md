# Notched

Notched designs printable event passes for gates that have no scanners. Each zone owns one spot
along a pass's bottom edge. A tab there lets the wearer in and a gap keeps them out, so access is
withdrawn with a pair of scissors.

It's a web page with no server, made for a tablet in the sun. It's written in Stet, whose pages are
experimental.

    stet run --watch    # serves it, and needs Node 22.15 or later
    stet test           # some of the tests need Chromium
    stet prove
    stet release        # writes the site to site/dist

## Using it

It opens on a sample fair. Change that, or tap **Start my own**.

1. **Zones.** Give each a name, a symbol and a color. A pass has 5, 8, 10 or 12 spots.
2. **Roles.** Tap the zones that each role may enter.
3. **People.** Paste lines such as `Ada Finch, Judge`, or columns from a spreadsheet with the role
   last. Edit a person to withdraw a zone from them alone.
4. **Arrange.** Move, size and align the name and the role, and place the symbols on their tabs.
5. **Paces.** See the pass from 1 to 10 paces, in daylight, glare or dusk, or with no color.
6. **Print.** Print cutting sheets and gate cards on A4 or Letter, at 100%. Each sheet has a bar to
   measure, since a page can't stop a printer from scaling it.
7. **Snip.** Once passes are out, this lists the ones to snip or collect after any change.

Your work is kept in the browser. **Fair** saves it to a file, opens one, or begins a new season.

## The rules that it keeps

The proofs are about the plain functions in site/src/rules. That the page calls them rightly, and
draws what they return, is only tested.

**A pass keeps a tab exactly when its wearer is allowed in that zone.**
- Proved: everyone has a pass, which has a zone's tab just when their role may enter and it hasn't
  been withdrawn from them. The cut line goes round those tabs and across the root of every other
  spot, including the spare ones. Changing where a role may go affects nobody outside it.
- Tested: the sheets draw that line, and mark the other spots with scissors and no symbol.

**Adding or removing a zone never shifts the other tabs.**
- Proved: each leaves every other spot, and who may enter it, as it was. A spot is the same distance
  from the left edge on every size of pass.
- Proved: a new zone never takes a spot where a pass that's recorded as printed has a tab. So
  removing a printed zone retires its spot.
- Tested: printing makes that record, even from the browser's own menu, and Undo can't go back past
  a print.

**Passes print at their stated size, with no cut crossing a name.**
- Proved: a sheet's places are the size of the pass, fit on it, and are 3 mm or more apart. For any
  name, role and layout, the box of each line is at least 3 mm from the cut and from the hole.
- Tested, with Chromium's print styles: all four sizes measure right to 0.05 mm, and the letters of
  long, accented and non-Latin names stay clear of the cuts. Also tested: wrapping loses no letter.

**Snipping only takes access away.**
- Proved: every recorded pass that opens a gate that's closed to its wearer is on the list to snip
  or collect. A snip names all of the wrong tabs and no others, and adds none.
- Tested: once the printing and the list are done, the recorded passes open exactly the right gates.

Reading pasted lists, saving, dragging and the gate cards are only tested. The reading distances
come from a sign painter's rule of thumb, and the view's scale depends on the screen. Nothing has
been tried on a real printer or tablet, or in a browser other than Chromium.

## Where the brief was silent

- A new zone admits nobody, and a new role may go nowhere.
- A browser never says whether it printed. So passes count as worn once the print dialog opens,
  unless you answer **No, scrap them**. Their spots stay reserved either way. Identical copies of a
  pass are recorded as one.
- Someone needs a new pass when they gain a zone, or when their name, their role or the look of one
  of their zones changes. A new layout, size or fair's name leaves the old passes good.
- A new season frees the retired spots. That and replacing the fair can forget passes that are
  still out, so both ask first.

## The code

| In site/src | What's there |
|-|-|
| rules/ | The rules and their claims, with no vars or views |
| drawings/ | The SVG of passes, sheets and cards |
| steps/ | The seven steps, and their dialogs |
| desk.stet | The saved fair, and Undo |

It uses Stet's look, icons, tabs, dialog, MultiSelect, uploads, data_table and undo. These parts
might have fitted, and were left:

- **sortable.** Zones must never be reordered, and the name and the role move freely.
- **zoomable.** The view from a distance is only true at its own scale.
- **toasts and tooltips.** Nothing here should go away by itself, or need a hover.
- **menus.** The Fair button opens a dialog, which has room to say why a file was refused.
- **panes and shortcuts.** A thin divider and a keyboard don't suit someone standing in a field.
- **data_table, for roles.** Each role is a card, so that its pass shows beside its zones.
