import ./marks { Mark }

test "the cut goes round the kept tabs, and takes off the rest" {
  var tabs: List<Mark?> = List.filled(12, none)
  tabs[1] = Mark { name: "Ring", symbol: :star, ink: :red }
  points = outline(Pass { wearer: 0, name: "Bo", role: "Judge", format: :pocket, tabs })
  expect points.map(point => "{point.x},{point.y}").join(" ")
    == "0,60 0,620 150,620 150,850 300,850 300,620 450,620 450,620 600,620 600,620 750,620 750,0 60,0 0,60"
}
