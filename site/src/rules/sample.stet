// The fair that a first visit opens with.
import ./edge { Spot }
import ./fair { Fair, Person }
import ./marks { Mark }

pub const sample_title = "Tansy County Fair"

const zones = [
  Mark { name: "Main Gate", symbol: :star, ink: :red },
  Mark { name: "Show Ring", symbol: :horseshoe, ink: :yellow },
  Mark { name: "Barns", symbol: :barn, ink: :lime },
  Mark { name: "Food Court", symbol: :heart, ink: :pink },
  Mark { name: "Stage", symbol: :bolt, ink: :blue },
  Mark { name: "Cash Office", symbol: :crown, ink: :orange },
  Mark { name: "Night Camp", symbol: :moon, ink: :purple },
]

data Crew { role: Text, spots: List<Spot>, names: List<Text> }

const crews = [
  Crew { role: "Judge", spots: [0, 1, 2, 4, 6], names: ["Marisol Okafor", "Walt Lindqvist"] },
  Crew { role: "Fair Board", spots: [0, 1, 2, 3, 4, 5, 6], names: ["June Abernathy"] },
  Crew {
    role: "Exhibitor",
    spots: [0, 1, 2, 6],
    names: ["Bo Yi", "Henrietta Featherstone-Vance", "Tomás Quiñones"],
  },
  Crew { role: "Vendor", spots: [0, 3, 5], names: ["Priya Raman", "Gus Delacroix"] },
  Crew { role: "Performer", spots: [0, 3, 4], names: ["Dolly Whitefeather", "Kofi Brennan"] },
]

pub fn sample_fair() -> Fair {
  var sample = Fair()
  sample.title = sample_title
  for spot, mark in zones { sample.add_zone(spot, mark) }
  for crew in crews {
    role = sample.add_role(crew.role)
    for spot in crew.spots { sample.set_admitted(spot, role, true) }
    for name in crew.names { sample.add_person(Person { name, role }) }
  }

  sample
}
