import ./fair { Fair }
import ./roster

fn entries(pasted: Str) -> List<Text> {
  roster.read(pasted, Fair(), none).entries.map(entry => "{entry.name}/{entry.role}")
}

test "lists come from spreadsheets, CSV files and mail" {
  expect entries("Name\tRole\r\nAnn Lee\tVet\r\n\t\r\n") == ["Ann Lee/Vet"]
  expect entries("First,Last,Role\nAnn,Lee,Vet") == ["Ann Lee/Vet"]
  expect entries(`"King, Jr.",Vet`) == ["King, Jr./Vet"]
  expect entries(`Al "Red" Cole ; Vet`) == [`Al "Red" Cole/Vet`]
}

test "a quoted cell can hold a line break or a semicolon, and can follow a space" {
  expect entries("\"Ada\nFinch\"\tJudge\nBo\t\"Fair\nBoard\"")
    == ["Ada Finch/Judge", "Bo/Fair Board"]
  expect entries(`"Smith; Jones",Vendor`) == ["Smith; Jones/Vendor"]
  expect entries(`Al, "Fair Board"`) == ["Al/Fair Board"]
}

test "a word processor's soft line break ends a line" {
  expect entries("Ada, Vendor\u{2028}Bo, Fair Board") == ["Ada/Vendor", "Bo/Fair Board"]
}

test "a stray quote or a ditto mark swallows nobody" {
  expect entries("\"Al, Vet\nBo, Vet\n\"Cy, Vet") == [`"Al/Vet`, "Bo/Vet", `"Cy/Vet`]
  expect entries("Al, Vet\nBo, \"\nCy, \"") == ["Al/Vet", `Bo/"`, `Cy/"`]
  expect entries("Al 6\"\tVet\nBo 7\"\tVet") == [`Al 6"/Vet`, `Bo 7"/Vet`]
}

table Piece  | typed: Str {
  word       | "Lee"
  space      | " "
  comma      | ","
  semicolon  | ";"
  tab        | "\t"
  quote      | "\""
  line_break | "\n"
}

table Source     | separator: Str | ending: Str {
  spreadsheet    | "\t"           | "\r\n"
  csv_file       | ","            | "\n"
  european_csv   | ";"            | "\r"
  notes          | ", "           | "\u{2028}"
  word_processor | " ; "          | "\u{b}"
}

fn cell(pieces: [Piece]) -> Text {
  "A" + pieces[..min(pieces.size, 8)].map(piece => piece.typed).join("")
}

fn quoted(text: Str) -> Text { `"` + text.replace(`"`, `""`) + `"` }

test "whatever wrote the list, its people read back" (
  source: Source,
  rows: List<(List<Piece>, List<Piece>)>,
) {
  var pasted = "", expected = List<Text>()
  for (name, role) in rows {
    pasted += quoted(cell(name)) + source.separator + quoted(cell(role)) + source.ending
    expected.push("{names.tidy(cell(name))}/{names.tidy(cell(role))}")
  }

  expect entries(pasted) == expected
}
