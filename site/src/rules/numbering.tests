import json
import ./chores
import ./copies
import ./edge { Spot }
import ./fair { Person }
import ./marks { Mark }
import ./refusals

// A slow model of three of README.md's rules: a fair never gives out a number twice, a lost pass
// counts as nobody's, and a gate's refuse list has exactly the lost passes that open it. Its fair
// has three people and three gates.
type Few = Int where 0 <= it < 3

const names: List<Text> = ["Ann", "Bo", "Cy"]
const all_spots: List<Spot> = [0, 1, 2]

data Card { number: Int, who: Int, left: List<Spot>, is_lost: Bool = false }

data Model {
  barred: List<(Int, Int)> = [],
  cards: List<Card> = [],
  last_number: Int = 0,
  hanging: Map<Int, List<Int>> = Map(),
}

fn Model.allowed(self, who: Int) -> List<Spot> {
  all_spots.filter(spot => not @barred.has((who, spot)))
}

fn Model.is_waiting(self, who: Int) -> Bool {
  not @cards.any(
    card => card.who == who and not card.is_lost and @allowed(who).all(spot => card.left.has(spot))
  )
}

fn Model.refused(self, spot: Spot) -> List<Int> {
  @cards.filter(card => card.is_lost and card.left.has(spot)).map(card => card.number).sorted()
}

fn merged(here: Model, saved: Model, keeps_passes: Bool) -> Model {
  var model = Model { ..saved, last_number: max(here.last_number, saved.last_number) }
  for card in here.cards {
    if model.cards.find_where(it => it.number == card.number) is some(at) {
      model.cards[at].left.retain(spot => card.left.has(spot))
      if card.is_lost { model.cards[at].is_lost = true }
    } else if keeps_passes or card.is_lost {
      model.cards.push(card)
    }
  }

  // No list has this number, so each of these gates needs a new one.
  for spot in here.hanging.keys() + saved.hanging.keys() { model.hanging[spot] = [0] }
  model
}

fn small_fair() -> Fair {
  var fair = Fair()
  role = fair.add_role("Vendor")
  for name in names { fair.add_person(Person { name, role }) }
  for spot in all_spots {
    fair.add_zone(spot, Mark { name: "Z{spot}", symbol: :star, ink: :red })
    fair.set_admitted(spot, role, true)
  }

  fair
}

type Deed = report | hand_in | do_chore

type Event =
  | print(who: Few, is_tried_twice: Bool, is_scrapped: Bool)
  | bar(who: Few, spot: Few, is_barred: Bool)
  | handle(Deed, u8)
  | print_lists(is_all: Bool)
  | save_copy
  | open_copy(keeps_passes: Bool)
  | new_season

fn handle(edit fair: Fair, edit model: Model, deed: Deed, at: Int) {
  card = copy model.cards[at]
  paper = copy fair.worn.first_where(it => it.number == card.number) else panic("it isn't recorded")
  match deed {
    :report => {
      fair.note_lost(paper)
      model.cards[at].is_lost = true
    }
    :hand_in => {
      fair.note_handed_in(paper)
      if card.is_lost { model.cards.remove(at) }
    }
    :do_chore => {
      for chore in chores.list(fair) {
        if chore.paper == paper { chore.finish(edit fair) }
      }

      if card.is_lost { return }
      allowed = model.allowed(card.who)
      model.cards[at].left.retain(spot => allowed.has(spot))
      if model.cards[at].left != allowed and not model.is_waiting(card.who) {
        model.cards.remove(at)
      }
    }
  }
}

fn expect_agreement(fair: Fair, model: Model) {
  expect fair.worn.map(
    it => (it.number else 0, it.is_lost, all_spots.filter(spot => it.keeps(spot)))
  ) == model.cards.map(card => (card.number, card.is_lost, card.left))
  for who, due in fair.passes() {
    expect chores.needs_printing(fair, due) == model.is_waiting(who)
  }

  for spot in all_spots {
    expect refusals.entries(fair, spot).map(entry => entry.number else 0) == model.refused(spot)
    expect refusals.needed(fair).any(list => list.gate.spot == spot)
      == (model.refused(spot) != (model.hanging.get(spot) else []))
  }
}

test "numbers, lost passes and refuse lists agree with a model" (events: List<Event>) {
  var fair = small_fair(), model = Model {}, given_out = List<Int>()
  var saved = json.encode(fair), saved_model = Model {}

  // The events come twice, so that each also meets what the later ones have done.
  for event in [Event.print(0, false, false), :print(1, false, false)] + events + events {
    match event {
      :print(who, is_tried_twice, is_scrapped) => {
        due = [fair.passes()[who]]
        sent = issue(edit fair, due)
        if is_tried_twice { expect issue(edit fair, due, tried: sent) == sent }
        model.last_number += 1
        (number, left) = (model.last_number, model.allowed(who))
        expect sent[0].number == number and not given_out.has(number)
        given_out.push(number)
        if is_scrapped {
          fair.forget_one_copy(sent[0])
        } else {
          model.cards.push(Card { number, who, left })
        }
      }
      :bar(who, spot, is_barred) => {
        fair.set_barred(spot, who + 1, is_barred)
        model.barred.retain(it => it != (who, spot))
        if is_barred { model.barred.push((who, spot)) }
      }
      :handle(deed, pick) => if not model.cards.is_empty() {
        at = Int(pick) % model.cards.size
        handle(edit fair, edit model, deed, at)
      }
      :print_lists(is_all) => for list in if is_all {
        refusals.all(fair)
      } else {
        refusals.needed(fair)
      } {
        fair.note_listed(list.gate.spot, list.entries)
        model.hanging[list.gate.spot] = model.refused(list.gate.spot)
      }
      :save_copy => (saved, saved_model) = (json.encode(fair), model)
      :open_copy(keeps_passes) => {
        fair = copies.opened(fair, json.decode<Fair>(saved), keeps_passes)
        model = merged(model, saved_model, keeps_passes)
      }
      :new_season => {
        fair.forget_printing()
        model = Model { barred: model.barred, last_number: model.last_number }
      }
    }

    expect_agreement(fair, model)
  }
}

test "a second try gets a new number if another window has reported the first" {
  var fair = small_fair()
  due = fair.passes()
  sent = issue(edit fair, due)
  fair.note_lost(sent[1])
  expect issue(edit fair, due, tried: sent).map(paper => paper.number) == [1, 4, 3]
}
