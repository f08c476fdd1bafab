import ./sample { sample_fair }

test "scrapping forgets every try, but no snipped, lost or earlier pass" {
  var fair = sample_fair(), tries = Tries()
  everyone = Set.of(fair.people.keys())
  numbering.issue(edit fair, [sample_fair().passes()[0]])
  tries.add(edit fair, everyone)
  (priya, gus) = (copy fair.worn[7], copy fair.worn[8])
  fair.set_barred(5, priya.wearer, true)
  fair.note_snipped(priya, [5])
  fair.note_lost(gus)
  tries.add(edit fair, everyone)
  expect fair.worn[11..].map(paper => paper.description())
    == ["Priya Raman, 12", "Gus Delacroix, 13"]
  tries.scrap(edit fair)
  expect fair.worn.map(paper => paper.description())
    == ["Marisol Okafor, 1", "Priya Raman, 8", "Gus Delacroix, 9"]
}
