// The top and the bottom of the name, and then of the role.
fn edges(layout: Layout) -> List<Int> {
  [layout.name, layout.role].flat_map(band => [band.top, band.top + band.height])
}

fn moved(part: Part, distance: Int) -> List<Int> {
  var layout = Layout()
  layout.move(part, distance)
  edges(layout)
}

test "a part stops at the edge of the face" {
  expect moved(:name, -500) == [170, 420, 460, 580]
  expect moved(:role, 500) == [190, 440, 470, 590]
}

test "a part pushes the other along, and then jumps over it" {
  expect moved(:name, 100) == [220, 470, 470, 590]
  expect moved(:name, 300) == [340, 590, 220, 340]
}

test "a part only grows into the room that the other leaves" {
  var layout = Layout()
  layout.grow(:name, 900)
  expect edges(layout) == [170, 470, 470, 590]
  layout.grow(:role, -900)
  expect edges(layout) == [170, 470, 500, 560]
}

test "swapping puts the role on top" {
  var layout = Layout()
  layout.swap()
  expect edges(layout) == [320, 570, 180, 300]
}

test "no run of moves and resizes panics" (steps: List<(Part, i8, Bool)>) {
  var layout = Layout()
  for (part, amount, is_move) in steps {
    if is_move { layout.move(part, Int(amount) * 5) } else { layout.grow(part, amount) }
  }
}
