import json
import ./chores
import ./fair { Fair }
import ./marks { Mark }
import ./refusals
import ./sample { sample_fair }

// The sample without Show Ring and Stage.
fn five_zones() -> Fair {
  var fair = sample_fair()
  for spot in [1, 4] { fair.remove_zone(spot) }
  fair
}

// Records a pass that has just this tab.
fn print_tab(edit fair: Fair, spot: Spot) {
  var paper = copy fair.passes()[0]
  paper.tabs = List.filled(edge.spot_count, none)
  paper.tabs[spot] = fair.edge.slots[spot].mark()
  fair.note_printed(paper)
}

test "the zones past the last spot fill the gaps from the left, and a wider size moves none back" {
  var fair = five_zones()
  expect fair.set_format(:pocket)
    == [Move { name: "Cash Office", from: 5, to: 1 }, Move { name: "Night Camp", from: 6, to: 4 }]
  narrowed = copy fair.edge
  expect fair.set_format(:grand).is_empty() and fair.format == :grand and fair.edge == narrowed
}

test "a printed zone stays put until a new season, even if its pass was scrapped" {
  var fair = five_zones()
  print_tab(edit fair, 6)
  paper = copy fair.worn[0]
  if each(true, false) { fair.forget_one_copy(paper) }
  before = copy fair
  expect obstacle(fair.edge, :pocket) == :printed_zones([6])
  expect fair.set_format(:pocket).is_empty() and fair == before
  fair.forget_printing()
  expect fair.set_format(:pocket).size == 2
}

test "a retired spot is passed over, and a size that needs it is ruled out" {
  var fair = sample_fair()
  print_tab(edit fair, 1)
  for spot in [1, 4] { fair.remove_zone(spot) }
  expect obstacle(fair.edge, :pocket) == :retired_spots([1])
  fair.remove_zone(6)
  expect fair.set_format(:pocket) == [Move { name: "Cash Office", from: 5, to: 4 }]
  expect chores.list(fair).is_empty()
}

test "a gate takes its last refuse list along, and not that of the zone that was in the gap" {
  var fair = five_zones()
  for spot in [4, 5] { fair.note_listed(spot, []) }
  fair.doubt_lists(Fair())
  fair.set_format(:pocket)
  expect refusals.needed(fair).map(list => list.gate.mark.name) == ["Cash Office"]
  expect fair.last_lists.keys() == [1]
}

// A slow model of README.md's rule for choosing a size: the zones that no longer fit take the spare
// spots from the left, and a spot whose tab has been printed is left alone.
type Use = spare | zone | printed_zone | retired

fn fair_with(uses: [Use]) -> Fair {
  var fair = sample_fair()
  for spot in 0..7 { fair.remove_zone(spot) }
  fair.set_format(:grand)
  for spot, use in uses {
    if use is :spare { continue }
    fair.add_zone(spot, Mark { name: "Z{spot}", symbol: :star, ink: :red })
    for i, role in fair.roles.keys() { fair.set_admitted(spot, role, (spot + 1) >> i & 1 == 1) }
    fair.set_barred(spot, fair.people.keys()[spot % 10], true)
    if use is :printed_zone | :retired { print_tab(edit fair, spot) }
    if use is :retired { fair.remove_zone(spot) }
  }

  fair
}

// For each spot, the one whose contents end up there.
fn modeled(uses: [Use], spots: Int) -> List<Int>? {
  var sources = List.filled_by(uses.size, spot => spot)
  for from in spots..uses.size {
    if uses[from] is :printed_zone { return none }
    if uses[from] is :zone {
      to = try sources[..spots].find_where(source => uses[source] is :spare)
      sources.swap(from, to)
    }
  }

  sources
}

test "choosing a size agrees with a model" (drawn: [u8; 12], format: Format) {
  // Printed spots are made rare, or few sizes could be chosen.
  uses = drawn.map(n => if n % 8 < 6 { Use.all[n % 2] } else { Use.all[2 + n % 2] })
  before = fair_with(uses)
  var fair = copy before
  fair.set_format(format)
  sources = modeled(uses, format.spots)
  expect (obstacle(before.edge, format) is none) == (sources is not none)
  if sources is some(spots) {
    expect fair.format == format and fair.edge.slots == spots.map(spot => before.edge.slots[spot])
  } else {
    expect fair == before
  }

  expect json.try_decode<Fair>(json.encode(fair)) == fair
}
