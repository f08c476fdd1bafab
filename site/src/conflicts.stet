// What a dialog says when another window has changed what it's about. Each dialog keeps `before`,
// the fair as it was when it opened, and these compare that with the fair as it is now.
import ./desk
import ./rules/edge { Gate, Spot }
import ./rules/fair { Fair }

table Subject | words: Str    | where_to_look: Str {
  person      | "this person" | "the list"
  role        | "this role"   | "it"
  given_role  | "that role"   | "it"
  spot        | "this spot"   | "it"
}

fn Subject.message(self, deed: Str) -> Text {
  "Another window has {deed} {@words}. Tap Cancel to see {@where_to_look}."
}

// An id alone won't do, since a copy from another device may have given it to someone or something
// else. One that `before` didn't have can only be missed once it's removed.
fn by_name(subject: Subject, was: Text?, now: Text?) -> Text? {
  if now is none { return subject.message("removed") }
  if was is none or was == now { return none }
  subject.message("renamed or replaced")
}

pub fn with_person(before: Fair, id: Int) -> Text? {
  by_name(:person, before.people.get(id)?.name, desk.fair.people.get(id)?.name)
}

pub fn with_role(before: Fair, role: Int) -> Text? {
  by_name(:role, before.roles.get(role), desk.fair.roles.get(role))
}

// This is for the role that a dialog would give to people. Someone who keeps theirs isn't being
// moved anywhere, so `kept` may have been renamed.
pub fn with_given_role(before: Fair, role: Int, kept: Int? = none) -> Text? {
  was: Text? = if role == kept { none } else { before.roles.get(role) }
  by_name(:given_role, was, desk.fair.roles.get(role))
}

// A spot that had no zone can also have been retired, or left off a narrower pass.
pub fn with_spot(before: Fair, spot: Spot) -> Text? {
  is_changed = desk.fair.edge.zone(spot)?.mark != before.edge.zone(spot)?.mark
    or desk.fair.edge.slots[spot] is :retired(_)
    or spot >= desk.fair.format.spots
  if is_changed { Subject.spot.message("changed") } else { none }
}

// Where a gate's zone was in `before`. Another window may have moved it by choosing a narrower
// pass, and then edited it. A zone has no id, but no two share a name or a symbol, so it's known by
// whichever it has kept. The name comes first, since another zone can take a symbol that was freed.
pub fn spot_before(before: Fair, gate: Gate) -> Spot {
  gates = before.edge.gates()
  if gates.has(gate) { return gate.spot }
  same = gates.first_where(was => was.mark.name == gate.mark.name)
    else gates.first_where(was => was.mark.symbol == gate.mark.symbol)
  same?.spot else gate.spot
}
