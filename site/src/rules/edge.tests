const ring = Mark { name: "Ring", symbol: :star, ink: :red }
const barns = Mark { name: "Barns", symbol: :barn, ink: :green }
const stage = Mark { name: "Stage", symbol: :bolt, ink: :blue }

fn three_zones() -> Edge {
  var edge = Edge()
  for spot, mark in [ring, barns, stage] { edge.add(spot, mark) }
  edge
}

test "removing a zone leaves a gap, and its neighbors stay put" {
  var edge = three_zones()
  edge.remove(1)
  expect edge.gates() == [Gate { spot: 0, mark: ring }, Gate { spot: 2, mark: stage }]
}

test "a spot that was never printed can be used again, and admits nobody" {
  var edge = three_zones()
  edge.set_admitted(1, 7, true)
  edge.remove(1)
  expect not edge.uses_symbol(:barn)
  edge.add(1, barns)
  expect edge.slots[1] == :open(Zone { mark: barns })
}

test "a printed spot is retired, along with its symbol" {
  var edge = three_zones()
  edge.note_printed(1, barns)
  edge.remove(1)
  edge.add(1, Mark { name: "Vault", symbol: :crown, ink: :black })
  expect edge.slots[1] == :retired(barns)
  expect edge.uses_symbol(:barn)
}
