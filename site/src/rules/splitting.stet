// Splits a pasted list into lines and cells, whatever program it came from.
import csv
import unicode
import ./names

// Splits a list at its line breaks, apart from those inside a quoted cell.
pub fn lines_of(pasted: Str) -> List<Text> {
  // A byte order mark is invisible, but would be tidied into a space in the middle of a name.
  text = pasted.replace("\u{feff}", "").replace("\r\n", "\n")
  pieces = unicode.split_where(text, c => c is '\n'..='\r' | '\u{85}' | '\u{2028}' | '\u{2029}')
  var lines = List<Text>(), at = 0
  while at < pieces.size {
    end = at + row_height(pieces[at..])
    lines.push(pieces[at..end].join("\n"))
    at = end
  }

  lines
}

// How many of these pieces the first row takes up.
fn row_height(pieces: [Str]) -> Int {
  is_ditto = quote_count(pieces[0]) == 1 and pieces[0].trim().ends_with(`"`)
  if is_ditto or quote_count(pieces[0]) % 2 == 0 { return 1 }
  height = 2 + (pieces[1..].find_where(piece => quote_count(piece) % 2 == 1) else return 1)
  if csv_cells(pieces[..height].join("\n")) is none { 1 } else { height }
}

// Splits a line at its tabs, semicolons or commas, and tidies each cell.
pub fn cells_of(line: Str) -> List<Text> {
  if csv_cells(line) is some(cells) { return cells.map(cell => names.tidy(cell)) }

  // A quote that isn't CSV's, such as one round a nickname, is part of the name.
  line.split(separator(line)).list().map(cell => names.tidy(cell))
}

fn csv_cells(line: Str) -> List<Text>? {
  between = separator(line)
  repaired =
    csv.repair(line, between, csv.Leniency { quotes: :allow_bare, trim_around_quotes: true })
  rows = csv.rows(repaired, between) catch _ { return none }
  if rows.size == 1 { rows[0] } else { none }
}

fn separator(line: Str) -> csv.Separator {
  has_stray_quote = quote_count(line) % 2 == 1
  var unquoted = ""
  for i, part in line.split('"').list() {
    if i % 2 == 0 or has_stray_quote { unquoted += part }
  }

  if unquoted.has('\t') { '\t' } else if unquoted.has(';') { ';' } else { ',' }
}

fn quote_count(text: Str) -> Int { text.bytes.count(byte => byte == '"') }
