import ./chores
import ./copies
import ./fair { Fair, Person }
import ./fixtures { printed }
import ./marks { Mark }
import ./pass { Format }
import ./refusals

// A slow model of README.md's rule that a tab opens the gate in its spot and any zone that has its
// name, which the Snip list and the refuse lists have to go by. Its fair has two people, and its
// zones come and go under three names.
table Place | spellings: List<Text> {
  barn      | ["Old Barn", "OLD BARN", "old  barn "]
  vault     | ["Vault", "vault", " VAULT"]
  camp      | ["Éco Camp", "éco\u{a0}camp", "E\u{301}CO CAMP"]
}

type Spelling = Int where 0 <= it < 3
type Who = Int where 1 <= it <= 2

table Position | spot: Spot {
  first        | 0
  second       | 1
  sixth        | 5
  seventh      | 6
}

type Event =
  | name(Position, Place, Spelling)
  | remove(Position)
  | resize(is_narrow: Bool)
  | withdraw(Place, Who)
  | print
  | lose(u8)
  | do_chore(u8)
  | save_copy
  | open_copy(keeps_passes: Bool)

fn place_of(mark: Mark) -> Place {
  Place.all.first_where(place => place.spellings.has(mark.name)) else panic("it has no such name")
}

fn happen(edit fair: Fair, edit saved: Fair, event: Event) {
  match event {
    :name(position, place, spelling) => {
      // The dialog refuses a name that another zone has.
      (spot, mark) =
        (position.spot, Mark { name: place.spellings[spelling], symbol: :star, ink: :red })
      if fair.edge.gates().any(gate => gate.spot != spot and place_of(gate.mark) == place) {
        return
      }

      fair.add_zone(spot, mark)
      fair.set_mark(spot, mark)
      fair.set_admitted(spot, 0, true)
    }
    :remove(position) => fair.remove_zone(position.spot)
    :resize(is_narrow) => _ = fair.set_format(if is_narrow { Format.pocket } else { :lanyard })
    :withdraw(place, who) => for gate in fair.edge.gates() {
      if place_of(gate.mark) == place { fair.set_barred(gate.spot, who, true) }
    }
    :print => fair = printed(fair)
    :lose(pick) => if not fair.worn.is_empty() {
      fair.note_lost(copy fair.worn[Int(pick) % fair.worn.size])
    }
    :do_chore(pick) => {
      listed = chores.list(fair)
      if not listed.is_empty() { listed[Int(pick) % listed.size].finish(edit fair) }
    }
    :save_copy => saved = copy fair
    :open_copy(keeps_passes) => fair = copies.opened(fair, saved, keeps_passes)
  }
}

// The spots of the tabs that would get a pass through a gate, whichever card is hanging there.
fn tabs_for(paper: Pass, gate: edge.Gate) -> List<Spot> {
  var found = List<Spot>()
  for spot, tab in paper.tabs {
    if tab is some(mark) and (spot == gate.spot or place_of(mark) == place_of(gate.mark)) {
      found.push(spot)
    }
  }

  found
}

fn expect_nobody_gets_by(fair: Fair) {
  gates = fair.edge.gates()
  for gate in gates {
    lost = fair.lost().filter(paper => not tabs_for(paper, gate).is_empty())
    expect refusals.entries(fair, gate.spot).map(entry => entry.number else 0)
      == lost.map(paper => paper.number else 0).sorted()
  }

  for paper in fair.worn.filter(it => not it.is_lost) {
    due = fair.pass_for(paper.wearer) else panic("nobody leaves")
    closed = gates.filter(gate => not due.keeps(gate.spot))
    wrong = Set.of(closed.flat_map(gate => tabs_for(paper, gate))).keys().sorted()
    match chores.list(fair).first_where(chore => chore.paper == paper)?.remedy {
      none => expect wrong.is_empty()
      some(:snip(spots)) => expect spots == wrong
      some(_) => {}  // Collecting takes all of its tabs.
    }
  }
}

test "wherever the zones go, each tab that opens a closed gate is snipped or refused" (
  events: List<Event>,
) {
  var fair = Fair()
  role = fair.add_role("Vendor")
  for name in ["Ann", "Bo"] { fair.add_person(Person { name, role }) }
  var saved = copy fair

  // The events come twice, so that each also meets what the later ones have done.
  start = [Event.name(:first, :barn, 0), :name(:sixth, :vault, 0), :save_copy]
  for event in start + events + [Event.print] + events {
    happen(edit fair, edit saved, event)
    expect_nobody_gets_by(fair)
  }
}
