// The spots along a pass's bottom edge, and the zone that each belongs to. A zone is known by its
// spot, which it keeps for as long as its tab may be worn.
import json { Json }
import ./marks { Mark, Symbol }

pub const spot_count = 12

// Spots are counted from the left.
pub type Spot = Int where 0 <= it < spot_count

pub data Zone {
  mark: Mark,
  roles: Set<Int> = Set(),   // The roles that may enter.
  barred: Set<Int> = Set(),  // The people who may not, whatever their role.
  is_printed: Bool = false,  // Whether its tab has ever been sent to a printer.
}

// A spot is retired when its zone has gone, but someone may still be wearing its tab.
pub type Slot = spare | open(Zone) | retired(Mark)

pub fn Slot.mark(self) -> Mark? {
  match self {
    :spare => none
    :open(zone) => zone.mark
    :retired(mark) => mark
  }
}

// The tab that a person with this role has here, if any.
pub fn Slot.tab_for(self, person: Int, role: Int) -> Mark? {
  :open(zone) = self else return none
  if zone.roles.has(role) and not zone.barred.has(person) { zone.mark } else { none }
}

pub fn Slot.is_printed(self) -> Bool {
  match self {
    :spare => false
    :open(zone) => zone.is_printed
    :retired(_) => true
  }
}

pub type Edge { pub readonly slots: List<Slot> }
  claim @slots.size == spot_count

pub Edge is Json

pub fn Edge.new() -> Edge { Edge { slots: List.filled(spot_count, Slot.spare) } }

// Whether every spot but one is just as it was.
pub spec fn only_changes(spot: Int, before: Edge, after: Edge) -> Bool {
  every other in 0..spot_count {
    other == spot or identical(after.slots[other], before.slots[other])
  }
}

// Whether a spot is as it was, apart from having been printed. A spare one may have been retired.
spec fn is_same_zone(before: Slot, after: Slot) -> Bool {
  :open(was) = before else return after is not :open(_)
  after is :open(now) and identical(now, Zone { ..was, is_printed: now.is_printed })
}

pub spec fn keeps_zones(before: Edge, after: Edge) -> Bool {
  every spot in 0..spot_count { is_same_zone(before.slots[spot], after.slots[spot]) }
}

pub spec fn is_withdrawn(edge: Edge, id: Int, spot: Spot) -> Bool {
  edge.slots[spot] is :open(zone) and zone.barred.has(id)
}

pub spec fn keeps_withdrawals(before: Edge, after: Edge) -> Bool {
  every id: Int {
    every spot in 0..spot_count {
      is_withdrawn(after, id, spot) == is_withdrawn(before, id, spot)
    }
  }
}

spec fn admits(edge: Edge, role: Int, spot: Spot) -> Bool {
  edge.slots[spot] is :open(zone) and zone.roles.has(role)
}

pub spec fn keeps_role(role: Int, before: Edge, after: Edge) -> Bool {
  every spot in 0..spot_count { admits(after, role, spot) == admits(before, role, spot) }
}

pub fn Edge.zone(self, spot: Spot) -> read Zone? {
  if @slots[spot] is :open(zone) { zone } else { none }
}

pub data Gate { key spot: Spot, mark: Mark }

// The zones that are open, from left to right.
pub fn Edge.gates(self) -> List<Gate> {
  claim every gate: Gate {
    result.has(gate) == (@slots[gate.spot] is :open(zone) and zone.mark == gate.mark)
  }

  var gates = List<Gate>()
  for spot, slot in @slots {
    if slot is :open(zone) { gates.push(Gate { spot, mark: zone.mark }) }
  }

  gates
}

// A retired symbol counts too, since a steward could take the old tab for the new one.
pub fn Edge.uses_symbol(self, symbol: Symbol) -> Bool {
  @slots.any(slot => slot.mark()?.symbol == symbol)
}

// Opens a zone that nobody may enter yet. Only a spare spot can take one.
pub fn Edge.add(edit self, spot: Spot, mark: Mark) {
  claim only_changes(spot, old self, self)
  claim if old @slots[spot] is :spare {
    identical(@slots[spot], Slot.open(Zone { mark }))
  } else {
    identical(self, old self)
  }

  if @slots[spot] is :spare { @slots[spot] = :open(Zone { mark }) }
}

pub fn Edge.remove(edit self, spot: Spot) {
  claim only_changes(spot, old self, self)
  claim @slots[spot] is not :open(_)
  claim @slots[spot].is_printed() == old @slots[spot].is_printed()

  :open(zone) = @slots[spot] else return
  @slots[spot] = if zone.is_printed { :retired(zone.mark) } else { :spare }
}

pub fn Edge.move_zone(edit self, from: Spot, to: Spot) {
  require not @slots[from].is_printed() and @slots[to] is :spare

  @slots.swap(from, to)
}

pub fn Edge.set_mark(edit self, spot: Spot, mark: Mark) {
  claim only_changes(spot, old self, self)
  claim if old @slots[spot] is :open(was) {
    identical(@slots[spot], Slot.open(Zone { ..was, mark }))
  } else {
    identical(self, old self)
  }

  if edit @slots[spot] is :open(zone) { zone.mark = mark }
}

pub fn Edge.set_admitted(edit self, spot: Spot, role: Int, is_admitted: Bool) {
  claim only_changes(spot, old self, self)
  claim if @slots[spot] is :open(zone) { zone.roles.has(role) == is_admitted }

  if edit @slots[spot] is :open(zone) { set_member(edit zone.roles, role, is_admitted) }
}

pub fn Edge.set_barred(edit self, spot: Spot, person: Int, is_barred: Bool) {
  claim only_changes(spot, old self, self)
  claim if @slots[spot] is :open(zone) { zone.barred.has(person) == is_barred }

  if edit @slots[spot] is :open(zone) { set_member(edit zone.barred, person, is_barred) }
}

// Notes that a tab with this mark is on paper.
pub fn Edge.note_printed(edit self, spot: Spot, mark: Mark) {
  claim only_changes(spot, old self, self)
  claim @slots[spot].is_printed() and is_same_zone(old @slots[spot], @slots[spot])

  if edit @slots[spot] is :open(zone) { zone.is_printed = true }
  if @slots[spot] is :spare { @slots[spot] = :retired(mark) }
}

pub fn Edge.forget_printing(edit self) {
  @slots = @slots.map(slot => match slot {
    :open(zone) => Slot.open(Zone { ..zone, is_printed: false })
    :spare | :retired(_) => Slot.spare
  })
}

fn set_member(edit ids: Set<Int>, id: Int, is_member: Bool) {
  if is_member { ids.add(id) } else { ids.swap_remove(id) }
}
