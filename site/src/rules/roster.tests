import ./sample { sample_fair }

fn entries(pasted: Str) -> List<Text> {
  read(pasted, Fair(), none).entries.map(entry => "{entry.name}/{entry.role}")
}

test "lists come from spreadsheets, CSV files and mail" {
  expect entries("Name\tRole\r\nAnn Lee\tVet\r\n\t\r\n") == ["Ann Lee/Vet"]
  expect entries("First,Last,Role\nAnn,Lee,Vet") == ["Ann Lee/Vet"]
  expect entries(`"King, Jr.",Vet`) == ["King, Jr./Vet"]
  expect entries(`Al "Red" Cole ; Vet`) == [`Al "Red" Cole/Vet`]
}

test "a quoted cell can hold a line break or a semicolon, and can follow a space" {
  expect entries("\"Ada\nFinch\"\tJudge\nBo\t\"Fair\nBoard\"")
    == ["Ada Finch/Judge", "Bo/Fair Board"]
  expect entries(`"Smith; Jones",Vendor`) == ["Smith; Jones/Vendor"]
  expect entries(`Al, "Fair Board"`) == ["Al/Fair Board"]
}

test "a word processor's soft line break ends a line" {
  expect entries("Ada, Vendor\u{2028}Bo, Fair Board") == ["Ada/Vendor", "Bo/Fair Board"]
}

test "a line that can't be used is kept, with the reason" {
  roster = read("Ann Lee\nIgor\tJudge\t\n, Vet\n{"x".repeat(71)}, Vet", Fair(), none)
  expect roster.entries.is_empty()
  expect roster.rejects.map(reject => reject.reason) == [
    "It has no role.",
    "It has no role.",
    "A name is needed.",
    "Keep a person’s name to 70 letters.",
  ]
}

test "someone who is listed already, or twice, is a repeat" {
  roster = read("bo yi, EXHIBITOR\nBo Yi, Vendor\nBo Yi, vendor", sample_fair(), none)
  expect roster.entries.map(entry => entry.is_repeat) == [true, false, true]
}

test "an unknown role is added once, and may go nowhere" {
  var fair = sample_fair()
  roster = read("Ann, Vet\nBen, VET\nCy, vendor", fair, none)
  expect new_roles(fair, roster.entries) == ["Vet"]
  enroll(edit fair, roster.entries)
  expect fair.passes()[10..].map(pass => "{pass.role}: {pass.zones_text()}")
    == ["Vet: no zones", "Vet: no zones", "Vendor: Main Gate, Food Court, Cash Office"]
}

test "every entry becomes a person, whatever was pasted" (rows: List<(Text, Text)>) {
  var fair = Fair()
  roster = read(rows.map(((name, role)) => "{name},{role}").join("\n"), fair, none)
  enroll(edit fair, roster.entries)
  expect fair.passes().map(pass => pass.name) == roster.entries.map(entry => entry.name)
}
