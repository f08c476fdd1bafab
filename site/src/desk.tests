import test_tabs { BrowserTab, css, wait }
import ./helpers { go_to, open_fair, saved_fair, spot_tile }
import ./rules/fixtures { marisol, printed_unnumbered, walt }
import ./rules/marks { Mark }

with test_tabs

test "whatever she does is saved at once, and is one step to undo" {
  (step, control) = each(
    ("Zones", "Name of the fair"),
    ("Zones", "10 spots 150 × 85 mm"),
    ("Roles", "Judge in Barns"),
    ("Arrange", "Up"),
    ("Arrange", "Taller"),
    ("Arrange", "Left"),
    ("Arrange", "Alone"),
    ("Arrange", "Swap lines"),
    ("Snip", "Snipped: Marisol Okafor"),
    ("Snip", "Collected: Walt Lindqvist"),
  )

  var before = printed_unnumbered(sample_fair())
  before.set_barred(0, marisol, true)
  before.remove_person(walt)

  tab = open_fair(before, step)
  if control == "Name of the fair" {
    for so_far in ["Elm", "Elm ", "Elm Show"] {
      tab.type(control, so_far)
      expect tab.value(control) == so_far
    }
  } else {
    tab.click(control)
  }

  after = saved_fair(tab)
  expect after != before
  tab.click("Undo")
  wait(1s)
  expect saved_fair(tab) == before and tab.is_disabled("Undo")
  tab.click("Redo")
  expect saved_fair(tab) == after
}

test "Undo takes back the last letter, and not the taps that came before it" {
  tab = open_fair(sample_fair(), "Zones")
  tab.type("Name of the fair", "Tansy County Fair 2027")
  go_to(tab, "Roles")
  for _ in 0..2 { tab.click("Performer in Cash Office") }
  go_to(tab, "Zones")
  tab.type("Name of the fair", "Tansy County Fair 2027x")
  for (title, wearers) in [(" 2027", 3), (" 2027", 5), (" 2027", 3), ("", 3)] {
    tab.click("Undo")
    expect tab.value("Name of the fair") == "Tansy County Fair{title}"
    expect tab.texts(spot_tile(6)) == ["6 Cash Office {wearers} people"]
  }
}

test "typing after Undo and Redo is a step of its own" {
  tab = open_fair(sample_fair(), "Zones")
  tab.type("Name of the fair", "Elm")
  for button in ["Undo", "Redo"] { tab.click(button) }
  tab.type("Name of the fair", "Elm Show")
  tab.click("Undo")
  expect tab.value("Name of the fair") == "Elm"
}

// Each of these but the typing is canceled out by doing it again.
type Deed = type_letter | tap_zone | tap_size | undo | redo

test "Undo takes back just her last change, and Redo brings it back" (deeds: [Deed; 10]) {
  set_time_limit(240s)
  var start = Fair()
  start.add_role("Vet")
  start.add_zone(0, Mark { name: "Barns", symbol: :barn, ink: :red })
  tab = open_fair(start, "Zones")

  // This is the fair after each step, and how many of those steps haven't been undone.
  var versions: List<Fair?> = [start], done = 0, last: Deed? = none
  for deed in deeds {
    match deed {
      :type_letter => tab.type("Name of the fair", tab.value("Name of the fair") + "x")
      :tap_zone => {
        go_to(tab, "Roles")
        tab.click("Vet in Barns")
        go_to(tab, "Zones")
      }
      :tap_size => tab.click(
        css(
          "[aria-pressed=false]",
          showing: if tab.count(css(".spot")) == 8 { "10 spots" } else { "8 spots" },
        )
      )
      :undo => if done > 0 { tab.click("Undo") } else { continue }
      :redo => if done + 1 < versions.size { tab.click("Redo") } else { continue }
    }

    if deed is :undo | :redo {
      done += if deed is :undo { -1 } else { 1 }
      expect saved_fair(tab) == versions[done]
    } else {
      if not (deed is :type_letter and last == deed) { done += 1 }
      versions = versions[..done] + [saved_fair(tab)]
    }

    last = deed
  }

  for step in reverse 0..done {
    tab.click("Undo")
    expect saved_fair(tab) == versions[step]
  }

  expect tab.is_disabled("Undo")
}
