// The fair that's being worked on. It's saved in the browser at every change.
import storage
import extra/undo
import ./rules/chores
import ./rules/fair { Fair }
import ./rules/pass { Format }
import ./rules/refusals
import ./rules/sample { sample_fair }
import ./rules/sizing { Move }

// What Undo goes back to.
data Version { fair: Fair, moves: List<Move> }

var history = undo.History<Version>.new(max_steps: 100)

// A run of keystrokes in the fair's name is one step to undo, while nothing else comes between.
type Cause = keystroke | other

var last_cause = Cause.other

// The zones that the last choice of size moved, and that are still where it put them.
pub var moves: List<Move> = []

live saved = storage.slot(
  "fair",
  sample_fair(),
  area: :unsent,
  shows_notice: false,
  on.outside_change: forget_changes(),
)

// Each `replace_record` begins an edition. One count won't do: a print's question has to end
// whichever window replaced the record, but another window mustn't reset her choices on a step.
live saved_edition = storage.slot("edition", 0, area: :unsent, shows_notice: false)

// This counts every window's editions, even one that leaves the fair looking just as it did.
pub live edition: Int = @saved_edition.value

// This counts only this window's, and is the key of a view that then starts again.
pub var editions_begun_here = 0

pub live fair: Fair = @saved.value
pub live passes = @fair.passes()
pub live chore_list = chores.list(@fair)
pub live lost = @fair.lost()
pub live needed_lists = refusals.needed(@fair)
pub live can_undo = @history.can_undo()
pub live can_redo = @history.can_redo()

pub live trouble: Text? = if @saved.has_failed {
  "Your changes couldn’t be saved in this browser. Tap Fair, and save a copy."
} else if @saved.is_unreadable {
  "The fair that was saved here couldn’t be read, so this is the sample. Tap Fair to open a copy."
} else {
  none
}

fn forget_changes() {
  @history.clear()
  @moves = []
}

// Brings `fair`, and all that's worked out from it, up to date. A window that was asleep may have
// missed what another one saved.
pub fn catch_up() {
  @saved.read_again()
  @saved_edition.read_again()
}

pub fn newest() -> Fair {
  catch_up()
  @fair
}

// Makes a change that Undo can take back.
pub fn change(make_change: fn(edit Fair)) { change_by(:other, make_change) }

// Saves the fair's name as it's typed.
pub fn set_title(title: Str) { change_by(:keystroke, fair => fair.title = title) }

fn change_by(cause: Cause, make_change: fn(edit Fair)) {
  var next = newest()
  make_change(edit next)
  if next == @fair { return }
  joins_last_step = cause is :keystroke and @last_cause is :keystroke and @can_undo
  if not joins_last_step { @history.record(Version { fair: @fair, moves: @moves }) }
  @moves.retain(move => next.edge.zone(move.to)?.mark.name == move.name)
  @saved.set(next)
  @last_cause = cause
}

pub fn set_format(format: Format) {
  // The second half of a double tap mustn't clear the moves of the first.
  if newest().format == format { return }
  var made = List<Move>()
  change(fair => made = fair.set_format(format))
  @moves = made
}

// Undo can't go back past a print, or it would free a spot whose tab is being worn.
pub fn change_for_good(make_change: fn(edit Fair)) {
  change(make_change)
  @history.clear()
}

// Makes a change that replaces the record of printed passes: opening a copy, beginning a season or
// starting afresh.
pub fn replace_record(make_change: fn(edit Fair)) {
  @saved_edition.change(it => it += 1)
  change(make_change)
  @moves = []
  @editions_begun_here += 1
}

// Taking back the opening of a copy doesn't free the numbers that the copy had given out.
pub fn undo_change() {
  var next = Version { fair: newest(), moves: @moves }
  if not @history.undo(edit next) { return }
  next.fair.skip_numbers_of(@fair)
  restore(next)
}

pub fn redo_change() {
  var next = Version { fair: newest(), moves: @moves }
  if @history.redo(edit next) { restore(next) }
}

fn restore(version: Version) {
  @moves = version.moves
  @saved.set(version.fair)
  @last_cause = :other
}
