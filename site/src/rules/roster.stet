// Who is on a pasted list of people, and which of them are held back. People are compared by
// `names.person_key`, and roles by `names.key`, as `names.are_alike` does.
import ./fair { Fair, Person }
import ./names
import ./splitting { cells_of, lines_of }

// Why a line has to be chosen by itself.
pub type Hold = here_as(roles: List<Text>) | no_longer_listed | earlier_in_paste

// A repeat has the name and the role of someone who is listed, or of an earlier line. It shares
// that line's hold, so that adding the repeats can't bring back someone she hasn't chosen.
pub data Entry { name: Text, role: Text, is_repeat: Bool, hold: Hold? }

// What she has chosen to add besides the new names. A held line is known by its `identity`.
pub data Extras { has_repeats: Bool = false, held: Set<(Text, Text)> = Set() }

pub data Reject { line: Text, reason: Text }
pub data Roster { entries: List<Entry> = [], rejects: List<Reject> = [] }

// A line's last cell is its role, unless everyone is given the same one. A heading is skipped.
pub fn read(pasted: Str, fair: Fair, shared_role: Str?) -> Roster {
  claim is_screened(result.entries, fair)

  var rows = List<(Text, Text)>(), rejects = List<Reject>()
  for line in lines_of(pasted) {
    var cells = cells_of(line)
    if cells.all(cell => cell.is_empty()) { continue }
    role: Text = if shared_role is some(shared) { shared } else { cells.pop() else "" }
    name = names.tidy(cells.join(" "))
    if names.are_alike(name, "name") or names.are_alike(role, "role") { continue }
    if problem(cells, name, role) is some(reason) {
      rejects.push(Reject { line, reason })
      continue
    }

    rows.push((name, role))
  }

  Roster { entries: screen(rows, fair), rejects }
}

fn problem(name_cells: [Text], name: Str, role: Str) -> Text? {
  if name_cells.is_empty() or role.is_empty() { return "It has no role." }
  if names.problem(name, :person) is some(reason) { return reason }
  names.problem(role, :role)
}

// Whether a line is held back just when the fair has or has had its name, or that came earlier.
spec fn is_screened(entries: [Entry], fair: Fair) -> Bool {
  every i, entry in entries {
    key = names.person_key(entry.name)
    is_known = any name in fair.names_ever() { names.person_key(name) == key }
    came_earlier = any other in entries[..i] { names.person_key(other.name) == key }
    (entry.is_repeat or entry.hold is not none) == (is_known or came_earlier)
  }
}

fn screen(rows: [(Text, Text)], fair: Fair) -> List<Entry> {
  claim result.map(entry => (entry.name, entry.role)) == rows
  claim is_screened(result, fair)

  known = Set.of(fair.names_ever().map(name => names.person_key(name)))
  listed = roles_by_name(fair)
  var entries = List<Entry>(), earlier = Set<Text>(), holds = Map<(Text, Text), Hold?>()
  for (name, role) in rows {
    invariant every key: Text {
      earlier.has(key) == any entry in entries { names.person_key(entry.name) == key }
    }

    invariant is_screened(entries, fair)

    var entry = Entry { name, role, is_repeat: false, hold: none }
    identity = entry.identity()
    (key, _) = identity
    if known.has(key) or earlier.has(key) {
      if holds.get(identity) is some(hold) {
        (entry.is_repeat, entry.hold) = (true, hold)
      } else if listed.get(key) is some(roles) {
        entry.is_repeat = roles.any(other => names.are_alike(other, role))
        if not entry.is_repeat { entry.hold = :here_as(roles) }
      } else {
        entry.hold = if known.has(key) { :no_longer_listed } else { :earlier_in_paste }
      }
    }

    earlier.add(key)
    holds[identity] = entry.hold
    entries.push(entry)
  }

  entries
}

// The roles that the people on the list have, by the key of their name.
fn roles_by_name(fair: Fair) -> Map<Text, List<Text>> {
  var found = Map<Text, List<Text>>()
  for pass in fair.passes() {
    found.get_or_insert(names.person_key(pass.name), []).push_unique(pass.role)
  }

  found
}

pub fn Roster.to_add(self, extras: Extras) -> List<Entry> {
  // A line that's held back is added just when she has chosen it, and any other always is.
  claim every entry: Entry {
    is_unchosen = (entry.is_repeat and not extras.has_repeats)
      or (entry.hold is not none and not extras.held.has(entry.identity()))
    result.has(entry) == (@entries.has(entry) and not is_unchosen)
  }

  @entries.filter(entry => entry.is_cleared(extras) and (extras.has_repeats or not entry.is_repeat))
}

// How many more lines there would be with the repeats.
pub fn Roster.repeat_count(self, extras: Extras) -> Int {
  @entries.count(entry => entry.is_repeat and entry.is_cleared(extras))
}

pub fn Entry.is_cleared(self, extras: Extras) -> Bool {
  @hold is none or extras.held.has(@identity())
}

pub fn Entry.identity(self) -> (Text, Text) { (names.person_key(@name), names.key(@role)) }

fn find_role(fair: Fair, name: Str) -> Int? {
  fair.roles.filter((_, known) => names.are_alike(known, name)).keys().first()
}

// The roles that `enroll` would have to add.
pub fn new_roles(fair: Fair, entries: [Entry]) -> List<Text> {
  var known = Set.of(fair.roles.values().map(name => names.key(name)))
  var found = List<Text>()
  for entry in entries {
    if known.add(names.key(entry.role)) { found.push(entry.role) }
  }

  found
}

pub fn enroll(edit fair: Fair, entries: [Entry]) {
  // It changes nobody who is here, and adds no person or role that isn't on one of these lines.
  claim every id, was in old fair.people { fair.people.get(id) == was }
  claim every id, person in fair.people {
    (old fair.people).has(id) or any entry in entries { entry.name == person.name }
  }

  claim every id, role in fair.roles {
    (old fair.roles).has(id) or any entry in entries { entry.role == role }
  }

  for entry in entries {
    role = find_role(fair, entry.role) else fair.add_role(entry.role)
    fair.add_person(Person { name: entry.name, role })
  }
}
