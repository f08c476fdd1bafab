import test_tabs { BoundingBox, css }
import ../helpers { is_within, open_fair, pixels_per_mm }
import ../rules/fair { Fair, Person }
import ../rules/marks { Ink, Mark, Symbol }

with test_tabs

// Every spot has a zone, and its one person may enter them all.
fn full_fair(format: Format) -> Fair {
  var fair = Fair()
  fair.set_format(format)
  role = fair.add_role("Steward")
  fair.add_person(Person { name: "Ann Lee", role })
  for spot in 0..format.spots {
    fair.add_zone(spot, Mark { name: "Z{spot + 1}", symbol: Symbol.all[spot], ink: Ink.all[spot] })
    fair.set_admitted(spot, role, true)
  }

  fair
}

test "laid on a gate's card, a printed pass covers STOP with that gate's tab and no other" {
  set_time_limit(120s)
  format = each(Format.pocket, :lanyard, :wide, :grand)
  tab = open_fair(full_fair(format), "Print")
  tab.set_printing(true)
  cut = tab.bounding_box(css(".cut"))
  colored_tabs = tab.bounding_boxes(css(".tab > rect:first-child"))
  tab.set_printing(false)

  tab.click("Gate cards")
  tab.set_printing(true)
  papers = tab.bounding_boxes(css(".paper"))
  gauges = tab.bounding_boxes(css(".gauge polygon"))
  stops = tab.bounding_boxes(css(".stop"))
  expect colored_tabs.size == format.spots and gauges.size == format.spots
  for gate, gauge in gauges {
    expect (gauge.width - cut.width).abs() / pixels_per_mm < 0.05
    expect (gauge.height - cut.height).abs() / pixels_per_mm < 0.05
    expect is_within(gauge, papers[gate])
    for spot, box in colored_tabs {
      laid = BoundingBox { ..box, x: box.x - cut.x + gauge.x, y: box.y - cut.y + gauge.y }
      expect if spot == gate {
        is_within(stops[gate], laid)
      } else {
        not laid.overlaps(stops[gate])
      }
    }
  }
}

test "each card shows its own zone's symbol, color and name, and says to refuse a listed pass" {
  tab = open_fair(full_fair(:grand), "Print")
  tab.click("Gate cards")
  for spot in 0..12 {
    card = ".paper:nth-child({spot + 1})"
    expect tab.attribute(css("{card} .banner > path"), "d") == Symbol.all[spot].path
    expect tab.attribute(css("{card} .tab > path"), "d") == Symbol.all[spot].path
    expect tab.attribute(css("{card} .tab > rect:first-child"), "fill") == Ink.all[spot].color
    expect tab.texts(css("{card} .tab text")) == ["Z{spot + 1}"]
    expect tab.texts(css("{card} text"))
      .has("But refuse any pass that’s on this gate’s refuse list.")
  }
}

// Trimming 15 mm off a pass's left side, and clipping the corner again, moves every tab one spot.
test "each gauge asks for its own gate's symbol, so a neighbor's tab over STOP won't do" {
  tab = open_fair(full_fair(:grand), "Print")
  tab.click("Gate cards")
  for spot in 0..12 {
    words = tab.texts(css(".paper:nth-child({spot + 1}) .gauge text")).join(" ")
    expect words.contains("The {Symbol.all[spot].name} tab must cover STOP.")
  }
}
