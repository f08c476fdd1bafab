import test_tabs { css }
import ../helpers { is_within, open_fair, pixels_per_mm }
import ../rules/fair { Fair, Person }
import ../rules/layout { Align, Part }

with test_tabs

// One person on the narrowest pass, with long words, and a name and a role that fill its face.
fn crowded_fair() -> Fair {
  var fair = Fair()
  fair.title = "Ågjy Valley and District Agricultural Show"
  fair.set_format(:pocket)
  fair.layout.grow(:name, 900)
  role = fair.add_role("Ågjy")
  fair.add_person(Person { name: "Ågjy", role })
  for spot, name in ["Åj", "W".repeat(28), "Pigs, Geese and Poultry", "@".repeat(9), "山田"] {
    fair.add_zone(spot, Mark { name, symbol: :bolt, ink: :red })
    fair.set_admitted(spot, role, true)
  }

  fair
}

test "as a browser draws them, a zone's symbol and name stay on its tab" {
  set_time_limit(120s)
  var fair = crowded_fair()
  fair.layout.symbols = each(SymbolPlace.above, :below, :alone)
  tab = open_fair(fair, "Print")
  tab.set_printing(true)
  edges = tab.bounding_boxes(css(".tab > [stroke-dasharray]"))
  symbols = tab.bounding_boxes(css(".tab > path"))
  expect edges.size == 5 and symbols.size == 5
  for i, edge in edges { expect is_within(symbols[i], edge, margin_mm: 1.0) }
  if fair.layout.symbols is :alone { return }
  names = tab.bounding_boxes(css(".tab > g"))
  expect names.size == 5
  for i, edge in edges {
    expect is_within(names[i], edge, margin_mm: 1.0) and not names[i].overlaps(symbols[i])
  }
}

test "as a browser draws them, the name, the role and the fair's name miss the cut and the hole" {
  set_time_limit(120s)
  var fair = crowded_fair()
  (align, is_swapped) = each((Align.left, false), (Align.right, true))
  for part in Part.all { fair.layout.align(part, align) }
  if is_swapped { fair.layout.swap() }
  fair.layout.has_ribbon = is_swapped
  tab = open_fair(fair, "Print")
  tab.set_printing(true)
  for (part, margin_mm) in [(".name", 3.0), (".role", 3.0), (".title", 2.5)] {
    words = tab.bounding_box(css(part))
    expect is_within(words, tab.bounding_box(css(".cut")), margin_mm: margin_mm)
    expect not words.overlaps(tab.bounding_box(css(".hole")))
  }
}

test "as a browser draws it, a number is 7 mm or more, and misses the cut, the hole and the words" {
  set_time_limit(120s)
  var fair = crowded_fair()
  (format, last) = each(
    (Format.pocket, 1),
    (:pocket, 88_887),
    (:pocket, 888_888_887),
    (:lanyard, 99),
    (:wide, 99),
    (:grand, 99),
  )
  fair.set_format(format)
  fair.layout.align(:name, :right)
  fair.note_printed(Pass { ..fair.passes()[0], number: last })
  tab = open_fair(fair, "Print")
  tab.click("Everyone")
  tab.set_printing(true)
  expect tab.texts(css(".serial text")) == ["{last + 1}"]
  expect tab.attribute(css(".serial text"), "font-size") == "72"
  (digits, hole) = (tab.bounding_box(css(".serial")), tab.bounding_box(css(".hole")))
  expect is_within(digits, tab.bounding_box(css(".cut")), margin_mm: 3.0)

  // The sheet is on its side, so the number is below the hole.
  expect digits.y - (hole.y + hole.height) >= 3.0 * pixels_per_mm
  for words in tab.bounding_boxes(css(".name, .role, .title, .label, .tab")) {
    expect not digits.overlaps(words)
  }
}
