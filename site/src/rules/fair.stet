// Everything about one fair, and who may go where in it.
import json { Json }
import ./edge {
  Edge, Spot, is_withdrawn, keeps_role, keeps_withdrawals, keeps_zones, only_changes, spot_count,
}
import ./layout { Layout }
import ./marks { Mark }
import ./pass { Format, Pass, is_update }
import ./refusals { Entry, LastList }
import ./sizing { Move, can_choose, destination, fills_gaps }

pub data Person { name: Text, role: Int }

// Roles and people are known by ids that are never used twice.
pub type Fair {
  pub title: Text = "",
  pub layout: Layout,
  pub readonly format: Format = :lanyard,
  pub readonly edge: Edge,
  pub readonly roles: Map<Int, Text> = Map(),
  pub readonly people: Map<Int, Person> = Map(),
  pub readonly worn: List<Pass> = [],  // Each copy of a pass that's on paper, as it is now.
  past_names: Set<Text> = Set(),  // Those that have left `people` or `worn`, even if they're back.
  next_id: Int = 0,
  pub readonly last_number: Int = 0,  // The highest that any pass has been given.
  // For each gate that has had a refuse list.
  pub readonly last_lists: Map<Spot, LastList> = Map(),
}
  // Every zone's tab fits on the pass.
  claim every spot in 0..spot_count {
    if @edge.slots[spot] is :open(_) { spot < @format.spots }
  }
  // A spot is never spare while someone is wearing a tab there.
  claim every paper in @worn { has_spots_reserved(paper, @edge) }
  claim every id, _ in @roles { id < @next_id }
  claim every id, person in @people { id < @next_id and @roles.has(person.role) }
  // No zone names an id that has yet to be given out.
  claim every spot in 0..spot_count {
    if @edge.slots[spot] is :open(zone) {
      (every id in zone.roles { id < @next_id }) and every id in zone.barred { id < @next_id }
    }
  }
  // No recorded pass has a number that's still to be given out.
  claim @last_number >= 0 and every paper in @worn { (paper.number else 0) <= @last_number }
  // These hold for every change to a fair, including one that's added later.
  claim every method { @next_id >= old @next_id }
  claim every method { @last_number >= old @last_number }
  claim every method {
    every name: Text {
      if is_named(name, old @people, old @past_names, old @worn) {
        is_named(name, @people, @past_names, @worn)
      }
    }
  }
  claim every method except [set_barred, remove_zone, set_format] {
    keeps_withdrawals(old @edge, @edge)
  }
  claim every method except [set_admitted, remove_zone, set_format] {
    every role: Int { keeps_role(role, old @edge, @edge) }
  }
  claim every method except [
    add_zone,
    remove_zone,
    set_mark,
    set_admitted,
    set_barred,
    set_format,
  ] { keeps_zones(old @edge, @edge) }
  claim every method except [set_format] { @format == old @format }
  claim every method except [rename_role] {
    every id, was in old @roles { not @roles.has(id) or @roles.get(id) == was }
  }
  claim every method except [add_person, set_person, remove_person, merge_role] {
    identical(@people, old @people)
  }
  claim every method except [
    note_printed,
    note_batch,
    forget_one_copy,
    note_snipped,
    forget_every_copy,
    note_lost,
    note_handed_in,
    note_updates,
    forget_printing,
  ] { identical(@worn, old @worn) }
  claim every method except [add_zone, set_format, note_listed, doubt_lists, forget_printing] {
    identical(@last_lists, old @last_lists)
  }
  claim every method except [forget_printing] {
    every spot in 0..spot_count {
      if old @edge.slots[spot].is_printed() { @edge.slots[spot].is_printed() }
    }
  }

pub Fair is Json

fn has_spots_reserved(paper: Pass, edge: Edge) -> Bool {
  for spot in 0..spot_count {
    if paper.keeps(spot) and not edge.slots[spot].is_printed() { return false }
  }

  true
}

pub fn Fair.new() -> Fair { Fair { layout: Layout(), edge: Edge() } }

// This is the rule that passes are held to.
pub spec fn is_allowed(fair: Fair, id: Int, spot: Spot) -> Bool {
  fair.people.get(id) is some(person)
    and fair.edge.slots[spot] is :open(zone)
    and zone.roles.has(person.role)
    and not zone.barred.has(id)
}

pub spec fn keeps_access(before: Fair, after: Fair) -> Bool {
  every id: Int {
    every spot in 0..spot_count { is_allowed(after, id, spot) == is_allowed(before, id, spot) }
  }
}

// In a fair that was saved before past names were, a pass may be all that's left of someone.
spec fn is_named(
  name: Text,
  people: Map<Int, Person>,
  past_names: Set<Text>,
  worn: [Pass],
) -> Bool {
  (any _, person in people { person.name == name })
    or past_names.has(name)
    or any paper in worn { paper.name == name }
}

// Whether anyone in the fair has or has had this name.
spec fn has_had(fair: Fair, name: Text) -> Bool {
  is_named(name, fair.people, fair.past_names, fair.worn)
}

pub spec fn keeps_names(before: Fair, after: Fair) -> Bool {
  every name: Text {
    if has_had(before, name) { has_had(after, name) }
  }
}

pub fn Fair.names_ever(self) -> List<Text> {
  claim every name: Text { result.has(name) == has_had(self, name) }

  @people.values().map(person => person.name) + @past_names.keys() + @worn.map(paper => paper.name)
}

pub fn Fair.pass_for(self, id: Int) -> Pass? {
  claim (result is none) == not @people.has(id)
  claim if result is some(made) {
    made.wearer == id and made.format == @format and @people.get(id)?.name == made.name
  }

  claim if @people.get(id) is some(person) { result?.role == @roles.get(person.role) }

  // A pass keeps a tab exactly when its wearer is allowed in that zone.
  claim if result is some(made) {
    every spot in 0..spot_count { made.keeps(spot) == is_allowed(self, id, spot) }
  }

  // Each tab is on the pass, and shows the zone whose spot it's in.
  claim if result is some(made) {
    every spot in 0..spot_count {
      if made.keeps(spot) {
        spot < made.format.spots and made.tabs[spot] == @edge.slots[spot].mark()
      }
    }
  }

  @pass_of(id, try @people.get(id))
}

pub fn Fair.passes(self) -> List<Pass> {
  claim result.size == @people.size
  claim every made in result { @pass_for(made.wearer) == made }
  claim every id, _ in @people {
    any made in result { made.wearer == id }
  }

  @people.keys().filter_map(id => @pass_for(id))
}

// The pass that a newcomer with this role would get.
pub fn Fair.specimen(self, role: Int) -> Pass {
  @pass_of(@next_id, Person { name: "Wearer’s Name", role })
}

fn Fair.pass_of(self, id: Int, person: Person) -> Pass {
  Pass {
    wearer: id,
    name: person.name,
    role: @roles.get(person.role) else "Role",
    format: @format,
    tabs: @edge.slots.map(slot => slot.tab_for(id, person.role)),
  }
}

pub fn Fair.add_zone(edit self, spot: Spot, mark: Mark) {
  claim only_changes(spot, old @edge, @edge)
  claim if spot < @format.spots and old @edge.slots[spot] is :spare {
    @edge.zone(spot)?.mark == mark
  }

  claim every id, _ in @people {
    every other in 0..spot_count {
      is_allowed(self, id, other) == is_allowed(old self, id, other)
    }
  }

  // No pass that's already being worn has a tab in the new zone's spot.
  claim if not identical(@edge.slots[spot], old @edge.slots[spot]) {
    every paper in @worn { not paper.keeps(spot) }
  }

  // A new gate has had no refuse list, whatever was in its spot before.
  claim every other in 0..spot_count {
    is_new = not identical(@edge.slots[other], old @edge.slots[other])
    @last_lists.get(other) == if is_new { none } else { (old @last_lists).get(other) }
  }

  if spot >= @format.spots or @edge.slots[spot] is not :spare { return }
  @edge.add(spot, mark)
  @last_lists.swap_remove(spot)
}

pub fn Fair.remove_zone(edit self, spot: Spot) {
  claim only_changes(spot, old @edge, @edge)
  claim every id, _ in @people {
    every other in 0..spot_count {
      is_allowed(self, id, other) == (other != spot and is_allowed(old self, id, other))
    }
  }

  @edge.remove(spot)
}

pub fn Fair.set_mark(edit self, spot: Spot, mark: Mark) {
  claim only_changes(spot, old @edge, @edge) and keeps_access(old self, self)
  claim if old @edge.slots[spot] is :open(_) { @edge.zone(spot)?.mark == mark }

  @edge.set_mark(spot, mark)
}

pub fn Fair.set_admitted(edit self, spot: Spot, role: Int, is_admitted: Bool) {
  claim every id, person in @people {
    if person.role == role and old @edge.slots[spot] is :open(_) {
      is_allowed(self, id, spot) == (is_admitted and not is_withdrawn(old @edge, id, spot))
    }
  }

  // Nobody else gains or loses a zone, and nor does a role that has no people yet.
  claim every other: Int { other == role or keeps_role(other, old @edge, @edge) }
  claim every id, person in @people {
    every other in 0..spot_count {
      (other == spot and person.role == role)
        or is_allowed(self, id, other) == is_allowed(old self, id, other)
    }
  }

  if @roles.has(role) { @edge.set_admitted(spot, role, is_admitted) }
}

pub fn Fair.set_barred(edit self, spot: Spot, id: Int, is_barred: Bool) {
  claim if is_barred { not is_allowed(self, id, spot) }
  claim if @people.get(id) is some(person) and old @edge.slots[spot] is :open(zone) {
    is_withdrawn(@edge, id, spot) == is_barred
      and is_allowed(self, id, spot) == (zone.roles.has(person.role) and not is_barred)
  }

  // It affects no other person, and no other zone.
  claim every anyone: Int {
    every other in 0..spot_count {
      if anyone != id or other != spot {
        is_allowed(self, anyone, other) == is_allowed(old self, anyone, other)
          and is_withdrawn(@edge, anyone, other) == is_withdrawn(old @edge, anyone, other)
      }
    }
  }

  if @people.has(id) { @edge.set_barred(spot, id, is_barred) }
}

// Gives the moves that it made. A size that she can't choose changes nothing.
pub fn Fair.set_format(edit self, format: Format) -> ignorable List<Move> {
  claim if can_choose(old @edge, format) {
    @format == format and fills_gaps(result, old @edge, format)
  } else {
    result.is_empty() and identical(self, old self)
  }

  // No zone is lost. Each has a spot of its own on the pass, with its mark, roles, withdrawals and
  // last refuse list, and lets in just the same people.
  claim every was in 0..spot_count {
    if old @edge.slots[was] is :open(_) {
      now = destination(result, was)
      now < @format.spots
        and identical(@edge.slots[now], old @edge.slots[was])
        and @last_lists.get(now) == (old @last_lists).get(was)
        and (every id: Int { is_allowed(self, id, now) == is_allowed(old self, id, was) })
        and every other in 0..was {
          if old @edge.slots[other] is :open(_) { destination(result, other) != now }
        }
    }
  }

  // No other spot has a zone, so nobody gains one.
  claim every now in 0..spot_count {
    if @edge.slots[now] is :open(_) {
      any was in 0..spot_count {
        old @edge.slots[was] is :open(_) and destination(result, was) == now
      }
    }
  }

  // If every zone fits already, only the size changes.
  claim if every spot in format.spots..spot_count { old @edge.slots[spot] is not :open(_) } {
    identical(self, Fair { ..old self, format })
  }

  // No zone leaves or takes a spot where a tab has been printed.
  claim every spot in 0..spot_count {
    if old @edge.slots[spot].is_printed() or any paper in @worn { paper.keeps(spot) } {
      identical(@edge.slots[spot], old @edge.slots[spot])
    }
  }

  moves = sizing.moves(@edge, format) else return []
  for done, move in moves {
    invariant identical(self, Fair { ..old self, edge: @edge, last_lists: @last_lists })
    invariant every made in moves[..done] {
      identical(@edge.slots[made.to], old @edge.slots[made.from])
        and @edge.slots[made.from] is :spare
        and @last_lists.get(made.to) == (old @last_lists).get(made.from)
    }

    invariant every spot in 0..spot_count {
      if every made in moves[..done] { made.from != spot and made.to != spot } {
        identical(@edge.slots[spot], old @edge.slots[spot])
          and @last_lists.get(spot) == (old @last_lists).get(spot)
      }
    }

    @edge.move_zone(move.from, move.to)

    // A gate keeps its own refuse list, and doesn't take on that of a zone that has gone.
    @last_lists.swap_remove(move.to)
    if @last_lists.swap_remove(move.from) is some(list) { @last_lists[move.to] = list }
  }

  @format = format
  moves
}

pub fn Fair.add_role(edit self, name: Str) -> ignorable Int {
  claim not (old @roles).has(result) and @roles.get(result) == name

  // A new role may go nowhere.
  claim every slot in @edge.slots {
    if slot is :open(zone) { not zone.roles.has(result) }
  }

  @roles[@next_id] = name
  @next_id += 1
  @next_id - 1
}

pub fn Fair.rename_role(edit self, role: Int, name: Str) {
  claim every id, was in old @roles {
    @roles.get(id) == if id == role { name } else { was }
  }

  if @roles.has(role) { @roles[role] = name }
}

pub fn Fair.headcount(self, role: Int) -> Int { @people.count((_, person) => person.role == role) }

// A role stays for as long as anyone has it.
pub fn Fair.remove_role(edit self, role: Int) {
  if @people.any((_, person) => person.role == role) { return }
  @roles.retain((id, _) => id != role)
}

// Gives a role's people another role, and then removes it.
pub fn Fair.merge_role(edit self, role: Int, heir: Int) {
  claim every id, was in old @people {
    is_moved = was.role == role and (old @roles).has(heir)
    @people.get(id) == if is_moved { Person { ..was, role: heir } } else { was }
  }

  listed = copy @people
  for id, person in listed {
    invariant identical(@roles, old @roles)
    invariant every other, was in old @people {
      has_moved = was.role == role and @roles.has(heir) and not _rest.has(other)
      @people.get(other) == if has_moved { Person { ..was, role: heir } } else { was }
    }

    if person.role == role { @set_person(id, Person { ..person, role: heir }) }
  }

  @remove_role(role)
}

spec fn only_changes_person(id: Int, before: Fair, after: Fair) -> Bool {
  every other: Int {
    other == id or after.people.get(other) == before.people.get(other)
  }
}

pub fn Fair.add_person(edit self, person: Person) {
  claim only_changes_person(old @next_id, old self, self)
  claim if @roles.has(person.role) { @people.get(old @next_id) == person }
  claim every spot in 0..spot_count { not is_withdrawn(@edge, old @next_id, spot) }

  if not @roles.has(person.role) { return }
  @people[@next_id] = person
  @next_id += 1
}

pub fn Fair.set_person(edit self, id: Int, person: Person) {
  claim only_changes_person(id, old self, self) and @people.has(id) == (old @people).has(id)
  claim if @people.has(id) and @roles.has(person.role) { @people.get(id) == person }

  if not @roles.has(person.role) { return }
  was = @people.get(id) else return
  if was.name != person.name { @past_names.add(was.name) }
  @people[id] = person
}

pub fn Fair.remove_person(edit self, id: Int) {
  claim only_changes_person(id, old self, self) and not @people.has(id)

  if @people.get(id) is some(person) { @past_names.add(person.name) }
  @people.retain((other, _) => other != id)
}

pub fn Fair.copies(self, paper: Pass) -> Int { @worn.count(other => other == paper) }

pub fn Fair.note_printed(edit self, paper: Pass) {
  claim @worn == old @worn + [paper]

  for spot in 0..spot_count {
    if paper.tabs[spot] is some(mark) { @edge.note_printed(spot, mark) }
  }

  @last_number = max(@last_number, paper.number else 0)
  @worn.push(paper)
}

pub fn Fair.note_batch(edit self, batch: [Pass]) {
  claim @worn == old @worn + batch
  claim @last_number == old @last_number or any paper in batch { paper.number == @last_number }

  for paper in batch { @note_printed(paper) }
}

// This is for a pass that was scrapped or handed in. Any other copies are still out.
pub fn Fair.forget_one_copy(edit self, paper: Pass) {
  claim @copies(paper) == max(old @copies(paper) - 1, 0)
  claim every other: Pass { other == paper or @copies(other) == old @copies(other) }

  at = @worn.find(paper) else return
  @past_names.add(paper.name)
  @worn.remove(at)
}

// Takes those tabs off every copy.
pub fn Fair.note_snipped(edit self, paper: Pass, spots: [Spot]) {
  @worn = @worn.map(other => if other == paper { paper.without(spots) } else { other })
}

// This is for a pass that was collected. Its spots stay marked as printed, in case a copy was
// missed.
pub fn Fair.forget_every_copy(edit self, paper: Pass) {
  claim every other: Pass {
    @worn.has(other) == (other != paper and (old @worn).has(other))
  }

  claim every other: Pass { other == paper or @copies(other) == old @copies(other) }

  if @worn.has(paper) { @past_names.add(paper.name) }
  @worn.retain(other => other != paper)
}

pub fn Fair.lost(self) -> List<Pass> { @worn.filter(paper => paper.is_lost) }

pub fn Fair.note_lost(edit self, paper: Pass) {
  // That pass is lost. So is every unnumbered one with its name and role, if it has no number
  // itself. Nothing else changes.
  claim @worn.size == old @worn.size and every i in 0..@worn.size {
    was = (old @worn)[i]
    is_meant = was.number == paper.number
      and if paper.number is none {
        (was.name, was.role) == (paper.name, paper.role)
      } else {
        was.as_printed() == paper.as_printed()
      }

    @worn[i] == Pass { ..was, is_lost: was.is_lost or is_meant }
  }

  @worn =
    @worn.map(other => Pass { ..other, is_lost: other.is_lost or other.is_reported_with(paper) })
}

// Forgets one copy of a lost pass, since any others are still out.
pub fn Fair.note_handed_in(edit self, paper: Pass) {
  claim @copies(paper) == max(old @copies(paper) - if paper.is_lost { 1 } else { 0 }, 0)
  claim every other: Pass { other == paper or @copies(other) == old @copies(other) }

  if paper.is_lost { @forget_one_copy(paper) }
}

// Gives each pass the snips and the reports that either of two versions of the fair has for it.
pub fn Fair.note_updates(edit self, first: Fair, second: Fair) {
  claim @worn.size == old @worn.size
  claim every i in 0..@worn.size {
    is_update(@worn[i], (old @worn)[i], first.worn + second.worn)
  }

  // Most records have nothing to tell, and leaving them out saves time.
  telling = first.worn.filter(has_news) + second.worn.filter(has_news)
  @worn = @worn.map(paper => paper.updated_by(telling))
}

fn has_news(paper: Pass) -> Bool { paper.is_lost or paper.printed_tabs is not none }

// Reserves the spots that another version of this fair has printed, as when an old copy is opened.
pub fn Fair.reserve_spots_of(edit self, other: Fair) {
  claim every spot in 0..spot_count {
    if other.edge.slots[spot].is_printed() { @edge.slots[spot].is_printed() }
  }

  for spot in 0..spot_count {
    slot = other.edge.slots[spot]
    if slot.is_printed() and slot.mark() is some(mark) { @edge.note_printed(spot, mark) }
  }
}

pub fn Fair.remember_names_of(edit self, other: Fair) {
  claim keeps_names(other, self)

  @past_names.extend(other.names_ever())
}

pub fn Fair.skip_numbers_of(edit self, other: Fair) {
  claim identical(self, Fair { ..old self, last_number: max(old @last_number, other.last_number) })

  @last_number = max(@last_number, other.last_number)
}

pub fn Fair.note_listed(edit self, spot: Spot, entries: [Entry]) {
  claim @last_lists.get(spot) is some(:printed(last)) and last == entries
  claim every other in 0..spot_count {
    other == spot or @last_lists.get(other) == (old @last_lists).get(other)
  }

  @last_lists[spot] = :printed(entries)
}

// Calls for a new refuse list wherever this or another version of the fair has printed one.
pub fn Fair.doubt_lists(edit self, other: Fair) {
  claim every spot in 0..spot_count {
    had_one = (old @last_lists).has(spot) or other.last_lists.has(spot)
    @last_lists.get(spot) == if had_one { some(LastList.unknown) } else { none }
  }

  @last_lists =
    Map.of(@last_lists.keys() + other.last_lists.keys(), spot => (spot, LastList.unknown))
}

// This is for when every printed pass is out of use.
pub fn Fair.forget_printing(edit self) {
  claim @worn.is_empty() and every slot in @edge.slots { not slot.is_printed() }
  claim @last_lists.is_empty()

  for paper in @worn { @past_names.add(paper.name) }
  @worn.clear()
  @last_lists.clear()
  @edge.forget_printing()
}
