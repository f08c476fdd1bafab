// Reads a pasted list of people, which has a line for each.
import csv
import unicode
import ./fair { Fair, Person }
import ./names

pub data Entry { name: Text, role: Text, is_repeat: Bool }
pub data Reject { line: Text, reason: Text }
pub data Roster { entries: List<Entry> = [], rejects: List<Reject> = [] }

// A line's last cell is its role, unless everyone is given the same one.
pub fn read(pasted: Str, fair: Fair, shared_role: Str?) -> Roster {
  var roster = Roster {}
  var seen = Set.of(fair.passes().map(pass => identity(pass.name, pass.role)))
  for line in lines_of(pasted) {
    var cells = cells_of(line)
    if cells.all(cell => cell.is_empty()) { continue }
    role: Text = if shared_role is some(shared) { shared } else { cells.pop() else "" }
    name = names.tidy(cells.join(" "))
    if names.are_alike(name, "name") or names.are_alike(role, "role") { continue }
    if problem(cells, name, role) is some(reason) {
      roster.rejects.push(Reject { line, reason })
      continue
    }

    roster.entries.push(Entry { name, role, is_repeat: seen.has(identity(name, role)) })
    seen.add(identity(name, role))
  }

  roster
}

fn identity(name: Str, role: Str) -> (Text, Text) {
  (unicode.name_key(name), unicode.name_key(role))
}

// Splits a list at its line breaks, apart from those inside a quoted cell.
fn lines_of(pasted: Str) -> List<Text> {
  text = pasted.replace("\r\n", "\n")
  pieces = unicode.split_where(text, c => c is '\n'..='\r' | '\u{85}' | '\u{2028}' | '\u{2029}')
  var lines = List<Text>(), at = 0
  while at < pieces.size {
    end = at + row_height(pieces[at..])
    lines.push(pieces[at..end].join("\n"))
    at = end
  }

  lines
}

// How many of these pieces the first row takes up.
fn row_height(pieces: [Str]) -> Int {
  is_ditto = quote_count(pieces[0]) == 1 and pieces[0].trim().ends_with(`"`)
  if is_ditto or quote_count(pieces[0]) % 2 == 0 { return 1 }
  height = 2 + (pieces[1..].find_where(piece => quote_count(piece) % 2 == 1) else return 1)
  if csv_cells(pieces[..height].join("\n")) is none { 1 } else { height }
}

fn quote_count(text: Str) -> Int { text.bytes.count(byte => byte == '"') }

fn separator(line: Str) -> csv.Separator {
  has_stray_quote = quote_count(line) % 2 == 1
  var unquoted = ""
  for i, part in line.split('"').list() {
    if i % 2 == 0 or has_stray_quote { unquoted += part }
  }

  if unquoted.has('\t') { '\t' } else if unquoted.has(';') { ';' } else { ',' }
}

fn csv_cells(line: Str) -> List<Text>? {
  between = separator(line)
  repaired =
    csv.repair(line, between, csv.Leniency { quotes: :allow_bare, trim_around_quotes: true })
  rows = csv.rows(repaired, between) catch _ { return none }
  if rows.size == 1 { rows[0] } else { none }
}

fn cells_of(line: Str) -> List<Text> {
  if csv_cells(line) is some(cells) { return cells.map(cell => names.tidy(cell)) }

  // A quote that isn't CSV's, such as one round a nickname, is part of the name.
  line.split(separator(line)).list().map(cell => names.tidy(cell))
}

fn problem(name_cells: [Text], name: Str, role: Str) -> Text? {
  if name_cells.is_empty() or role.is_empty() { return "It has no role." }
  if names.problem(name, :person) is some(reason) { return reason }
  names.problem(role, :role)
}

fn find_role(fair: Fair, name: Str) -> Int? {
  fair.roles.filter((_, known) => names.are_alike(known, name)).keys().first()
}

// The roles that `enroll` would have to add.
pub fn new_roles(fair: Fair, entries: [Entry]) -> List<Text> {
  var known = Set.of(fair.roles.values().map(name => unicode.name_key(name)))
  var found = List<Text>()
  for entry in entries {
    if known.add(unicode.name_key(entry.role)) { found.push(entry.role) }
  }

  found
}

pub fn enroll(edit fair: Fair, entries: [Entry]) {
  for entry in entries {
    role = find_role(fair, entry.role) else fair.add_role(entry.role)
    fair.add_person(Person { name: entry.name, role })
  }
}
