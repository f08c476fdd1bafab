// Reads a pasted list of people, which has a line for each.
import csv
import unicode
import ./fair { Fair, Person }
import ./names

pub data Entry { name: Text, role: Text, is_repeat: Bool }
pub data Reject { line: Text, reason: Text }
pub data Roster { entries: List<Entry> = [], rejects: List<Reject> = [] }

// A line's last cell is its role, unless everyone is given the same one.
pub fn read(pasted: Str, fair: Fair, shared_role: Str?) -> Roster {
  var roster = Roster {}
  var seen = Set.of(fair.passes().map(pass => identity(pass.name, pass.role)))
  for line in pasted.lines() {
    var cells = cells_of(line)
    if cells.all(cell => cell.is_empty()) { continue }
    role: Text = if shared_role is some(shared) { shared } else { cells.pop() else "" }
    name = names.tidy(cells.join(" "))
    if names.are_alike(name, "name") or names.are_alike(role, "role") { continue }
    if problem(cells, name, role) is some(reason) {
      roster.rejects.push(Reject { line, reason })
      continue
    }

    roster.entries.push(Entry { name, role, is_repeat: seen.has(identity(name, role)) })
    seen.add(identity(name, role))
  }

  roster
}

fn identity(name: Str, role: Str) -> (Text, Text) {
  (unicode.name_key(name), unicode.name_key(role))
}

fn cells_of(line: Str) -> List<Text> {
  separator: csv.Separator = if line.has('\t') { '\t' } else if line.has(';') { ';' } else { ',' }

  // A quote that isn't CSV's, such as one round a nickname, is part of the name.
  rows = csv.rows(line, separator) catch _ {
    return line.split(separator).list().map(cell => names.tidy(cell))
  }

  rows.flat_map(row => row.map(cell => names.tidy(cell)))
}

fn problem(name_cells: [Text], name: Str, role: Str) -> Text? {
  if name_cells.is_empty() or role.is_empty() { return "It has no role." }
  if names.problem(name, :person) is some(reason) { return reason }
  names.problem(role, :role)
}

fn find_role(fair: Fair, name: Str) -> Int? {
  fair.roles.filter((_, known) => names.are_alike(known, name)).keys().first()
}

// The roles that `enroll` would have to add.
pub fn new_roles(fair: Fair, entries: [Entry]) -> List<Text> {
  var known = Set.of(fair.roles.values().map(name => unicode.name_key(name)))
  var found = List<Text>()
  for entry in entries {
    if known.add(unicode.name_key(entry.role)) { found.push(entry.role) }
  }

  found
}

pub fn enroll(edit fair: Fair, entries: [Entry]) {
  for entry in entries {
    role = find_role(fair, entry.role) else fair.add_role(entry.role)
    fair.add_person(Person { name: entry.name, role })
  }
}
