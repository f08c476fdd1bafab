test "a long name or role wraps, and stays in large print" {
  entry = Entry {
    number: none,
    name: "Maria Magdalena Wilhelmina Featherstone-Vance de Montgomery y Quiñones",
    role: "Deputy Livestock Superintendent",
  }

  row = pages([entry])[0][0]
  expect (row.number.size, row.name.size, row.role.size) == (1, 3, 2)
  expect (row.number + row.name + row.role).all(line => line.size >= 64)
}

test "a list takes no more pages than it needs" {
  entry = Entry { number: 8, name: "Gus Delacroix", role: "Vendor" }
  expect [0, 14, 15, 28].map(count => pages(List.filled(count, entry)).size) == [1, 1, 2, 2]
}
