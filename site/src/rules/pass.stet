// One pass, and its measurements. Every length is in tenths of a millimeter.
import json { Json }
import ./edge { spot_count }
import ./marks { Mark }

// Passes differ only in how many spots they have. So a tab is the same distance from the left edge
// on all of them, and a fair that needs more zones can move to a wider pass at any time.
pub const tab_width = 150
pub const body_height = 620
pub const pass_height = 850

pub table Format | spots: Int {
  pocket         | 5
  lanyard        | 8
  wide           | 10
  grand          | 12
}

pub fn Format.width(self) -> Int { @spots * tab_width }

pub fn Format.stated_size(self) -> Text { "{@width() / 10} × {pass_height / 10} mm" }

// Why a printed pass didn't fit a copy of the fair that was opened later.
pub type Mismatch = no_such_person | other_zone(tab: Text, zone: Text)

pub type Number = Int where it >= 1

pub fn number_text(number: Number?) -> Text {
  if number is some(it) { "{it}" } else { "No number" }
}

pub type Tabs = List<Mark?> where it.size == spot_count

pub data Pass {
  wearer: Int,
  name: Text,
  role: Text,
  format: Format,
  tabs: List<Mark?>,  // This has an item for each spot, which is none where the tab is cut away.
  mismatch: Mismatch? = none,
  number: Number? = none,      // It gets this on a sheet. Older passes were printed without one.
  printed_tabs: Tabs? = none,  // What a numbered pass had at first, once it has been snipped.
  is_lost: Bool = false,
} where tabs.size == spot_count

pub Pass is Json

pub fn Pass.keeps(self, spot: edge.Spot) -> Bool { @tabs[spot] is not none }

// A stray counts as nobody's pass, since its wearer's id may be given to someone else.
pub fn Pass.is_stray(self) -> Bool { @mismatch is not none }

// Just what came off the printer. An unnumbered pass has no record of the tabs that it has lost
// since.
pub fn Pass.as_printed(self) -> Pass {
  Pass {
    ..self,
    tabs: @printed_tabs else @tabs,
    printed_tabs: none,
    mismatch: none,
    is_lost: false,
  }
}

fn Pass.is_snipped(self, spot: edge.Spot) -> Bool { not @keeps(spot) and @as_printed().keeps(spot) }

// Whether two records are of one numbered pass. Two devices can give different passes one number.
pub fn Pass.is_same_pass(self, other: Pass) -> Bool {
  @number is not none and @number == other.number and @as_printed() == other.as_printed()
}

// A gate can't tell unnumbered passes apart if they have the same name and role.
pub fn Pass.is_reported_with(self, other: Pass) -> Bool {
  if @number is not none { return @is_same_pass(other) }
  other.number is none and @name == other.name and @role == other.role
}

// Whether this is a due pass, with a number on it.
pub fn Pass.is_print_of(self, due: Pass) -> Bool {
  @wearer == due.wearer and self == Pass { ..due, number: @number }
}

// What tells it from other passes, in words.
pub fn Pass.description(self) -> Text {
  if @number is some(number) { "{@name}, {number}" } else { @name }
}

// The zones that it opens, in words.
pub fn Pass.zones_text(self) -> Text {
  names = @tabs.filter_map(tab => tab?.name)
  if names.is_empty() { "no zones" } else { names.join(", ") }
}

pub fn Pass.without(self, spots: [edge.Spot]) -> Pass {
  claim result == Pass { ..self, tabs: result.tabs, printed_tabs: result.printed_tabs }
  claim if @number is none {
    result.printed_tabs == @printed_tabs
  } else {
    result.is_same_pass(self)
  }

  // Snipping takes off those tabs, and never adds or moves one.
  claim every spot in 0..spot_count {
    result.tabs[spot] == if spots.has(spot) { none } else { @tabs[spot] }
  }

  var snipped = self
  for spot in spots { snipped.tabs[spot] = none }
  if @number is not none and snipped.tabs != @tabs {
    snipped.printed_tabs = @printed_tabs else @tabs
  }

  snipped
}

// Whether a record has gained the snips and the reports that some others have for its pass, and
// nothing else.
pub spec fn is_update(now: Pass, was: Pass, others: [Pass]) -> Bool {
  is_reported = any other in others { other.is_lost and was.is_reported_with(other) }
  now.as_printed() == was.as_printed()
    and now.mismatch == was.mismatch
    and now.is_lost == (was.is_lost or is_reported)
    and every spot in 0..spot_count {
      is_snipped = any other in others { was.is_same_pass(other) and other.is_snipped(spot) }
      now.tabs[spot] == if is_snipped { none } else { was.tabs[spot] }
    }
}

pub fn Pass.updated_by(self, others: [Pass]) -> Pass {
  claim is_update(result, self, others)

  related = others.filter(other => @is_reported_with(other))
  var snips = List<edge.Spot>()
  for spot in 0..spot_count {
    if related.any(other => @is_same_pass(other) and other.is_snipped(spot)) { snips.push(spot) }
  }

  Pass { ..@without(snips), is_lost: @is_lost or related.any(other => other.is_lost) }
}
