import ./fixtures { first_new_id, judge, marisol, vendor, walt }
import ./sample { sample_fair }

fn zones_of(fair: Fair, id: Int) -> Text {
  (fair.pass_for(id) else panic("no such person")).zones_text()
}

test "a pass has the tabs of its wearer's role" {
  expect zones_of(sample_fair(), marisol) == "Main Gate, Show Ring, Barns, Stage, Night Camp"
}

test "barring one person leaves the rest of their role alone" {
  var fair = sample_fair()
  fair.set_barred(2, marisol, true)
  expect zones_of(fair, marisol) == "Main Gate, Show Ring, Stage, Night Camp"
  expect zones_of(fair, walt) == "Main Gate, Show Ring, Barns, Stage, Night Camp"
}

test "a pass can't be made too narrow for its zones" {
  var fair = sample_fair()
  fair.remove_zone(5)
  fair.set_format(:pocket)
  expect fair.format == :lanyard
  fair.remove_zone(6)
  fair.set_format(:pocket)
  expect fair.format.stated_size() == "75 × 85 mm"
}

test "a role only goes once its people have another" {
  var fair = sample_fair()
  fair.remove_role(judge)
  expect fair.roles.has(judge)
  fair.merge_role(judge, vendor)
  expect not fair.roles.has(judge) and fair.headcount(vendor) == 4
  expect zones_of(fair, walt) == "Main Gate, Food Court, Cash Office"
}

test "a fair reads back as it was saved, unless it breaks a rule" {
  saved = json.encode(sample_fair())
  expect json.try_decode<Fair>(saved) == sample_fair()
  expect json.try_decode<Fair>(saved.replace("lanyard", "pocket")) is none
}

test "a file can't let in a role that has yet to be added" {
  saved = json.encode(sample_fair())
  forged = saved.replace(`"roles":[3,9]`, `"roles":[3,9,` + "{first_new_id}]")
  expect json.try_decode<Fair>(forged) is none
}

// This was saved before past names and strays were. Gus has left, and his pass is still out.
const first_format: Str = embed "first_format.json"

test "a fair with no past names opens, and goes on knowing the name on a leaver's pass" {
  var fair = json.try_decode<Fair>(first_format) else panic("it didn't open")
  expect fair.people.size == 1 and fair.worn.map(paper => paper.is_stray()) == [false, false]
  paper = fair.worn[0]
  if each(true, false) { fair.forget_every_copy(paper) } else { fair.forget_printing() }
  expect fair.names_ever().has("Gus")
}

test "a report finds its pass after a snip, and spares another that has its number" {
  var fair = sample_fair()
  paper = Pass { ..fair.passes()[0], number: 1 }
  fair.set_barred(2, marisol, true)
  fair.note_batch([paper, Pass { ..fair.passes()[0], number: 1 }])
  fair.note_snipped(paper, [2])
  fair.note_lost(paper)
  expect fair.worn[0].tabs == fair.worn[1].tabs and fair.worn.map(it => it.is_lost) == [true, false]
}

test "unnumbered passes are reported by name and role, and are handed in one at a time" {
  var fair = sample_fair()
  paper = fair.passes()[0]
  fair.note_batch([paper, paper, paper.without([0]), Pass { ..paper, wearer: walt }])
  fair.note_batch([
    Pass { ..paper, role: "Vendor" },
    Pass { ..paper, name: "Mari" },
    Pass { ..paper, number: 1 },
  ])
  fair.note_lost(paper)
  expect fair.lost() == fair.worn[..4]
  fair.note_handed_in(fair.lost()[0])
  expect fair.lost().size == 3 and fair.worn.size == 6
}
