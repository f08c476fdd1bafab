import json
import test_tabs { css, role }
import ./helpers { open_fair, spot_tile }
import ./rules/fair { Fair }
import ./rules/sample { sample_fair }

with test_tabs

const pie_tent = Mark { name: "Pie Tent", symbol: :tree, ink: :mint }

type Meddling = add | remove | replace | rename | narrow

fn meddle(edit fair: Fair, spot: Int, meddling: Meddling) {
  if meddling is :remove | :replace { fair.remove_zone(spot) }
  if meddling is :add | :replace { fair.add_zone(spot, pie_tent) }
  if meddling is :rename { fair.set_mark(spot, pie_tent) }
  if meddling is :narrow {
    for last in [5, 6] { fair.remove_zone(last) }
    fair.set_format(:pocket)
  }
}

test "a zone's dialog can save or remove just while its spot has the zone that it opened with" {
  (spot, meddling) = (each(5, 7), each(Meddling.all))
  var elsewhere = sample_fair()
  meddle(edit elsewhere, spot, meddling)

  tab = open_fair(sample_fair(), "Zones")
  tab.click(spot_tile(spot + 1))
  tab.type("Name", "Vault")
  tab.store(:unsent, "fair", json.encode(elsewhere))
  tab.click("Save")
  if elsewhere == sample_fair() {
    expect tab.has_text(spot_tile(spot + 1), "Vault")
  } else {
    expect tab.stored(:unsent, "fair") == json.encode(elsewhere)
    expect tab.has_text(role(:alert), "Another window") and not tab.is_visible("Remove")
  }
}

test "no dialog closes as if it had moved people to a role that has gone" {
  (step, button) = each(("People", "Edit June Abernathy"), ("Roles", "Edit Fair Board"))
  var fair = sample_fair()
  guest = fair.add_role("Guest")
  tab = open_fair(fair, step)
  tab.click(button)
  tab.type(css("dialog select"), "Guest")
  fair.remove_role(guest)
  tab.store(:unsent, "fair", json.encode(fair))
  tab.click("Save")
  expect tab.texts(role(:alert)) == ["Another window has removed that role. Tap Cancel to see it."]
}
