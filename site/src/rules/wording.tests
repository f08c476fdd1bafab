import ./sample { sample_fair }

fn name_size(name: Str, layout: Layout) -> Int {
  pass = Pass { wearer: 0, name, role: "", format: :grand, tabs: List.filled(12, none) }
  lines(pass, layout, :name)[0].size
}

test "an accent only shrinks a name that's near a cut" {
  var layout = Layout()
  expect ["g", "é", "g\u{323}"].map(name => name_size(name, layout)) == [208, 208, 188]
  layout.swap()
  expect ["g", "é", "g\u{323}"].map(name => name_size(name, layout)) == [208, 208, 156]
}

test "Bo Yi's name is set in a 20.8 mm font" {
  fair = sample_fair()
  expect lines(fair.passes()[3], fair.layout, :name).map(line => (line.text, line.size))
    == [("Bo Yi", 208)]
}
