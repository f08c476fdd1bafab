// A slow model of README.md's rule that "No, scrap them" forgets only passes from the print that's
// in question, and of when that question ends. Its fair has two people, who each go by two names.
import random
import test_tabs { BrowserTab, css, open_tab }
import ../../helpers {
  begin_season, chosen_job, go_to, open_fair, rename_person, report_lost, saved_fair,
}
import ../../rules/fair { Fair, Person }
import ./passes { question }

with test_tabs

data Card { number: Int, who: Int, name: Text, is_lost: Bool = false }

data Model {
  names: List<Text> = ["Ann", "Bo"],
  cards: List<Card> = [],
  last_number: Int = 0,
  is_everyone: Bool = false,
  asked: List<Card> = [],  // Those of every try that she has yet to answer for.
}

fn Model.sheets(self) -> List<Card> {
  var found = List<Card>(), last = @last_number
  for who, name in @names {
    good = @cards.filter(card => card.name == name and not card.is_lost)
    if good.first_where(card => @asked.has(card)) is some(card) {
      found.push(card)
    } else if @is_everyone or good.is_empty() or @asked.any(card => card.who == who) {
      last += 1
      found.push(Card { number: last, who, name })
    }
  }

  found
}

type Deed =
  | print
  | accept
  | scrap
  | look_around
  | rename
  | report
  | choose_again
  | choose_other
  | reload
  | new_season

fn choice(is_everyone: Bool) -> Str {
  if is_everyone { "Everyone" } else { "New and changed" }
}

// A deed that can be done from any window is done in `window`, which may be `tab`.
fn do_deed(tab: BrowserTab, window: BrowserTab, edit model: Model, deed: Deed, who: Int) {
  match deed {
    :print => if not model.sheets().is_empty() {
      fresh = model.sheets().filter(card => card.number > model.last_number)
      model.cards += fresh
      model.asked += fresh
      model.last_number += fresh.size
      tab.click("Print 1 sheet")
    }
    :accept => if not model.asked.is_empty() { tab.click("Yes, all good") }
    :scrap => if not model.asked.is_empty() {
      model.cards.retain(card => not model.asked.has(card))
      tab.click("No, scrap them")
    }
    :look_around => go_to(window, "Arrange")
    :rename => {
      name = copy model.names[who]
      model.names[who] = if name.strip_suffix(" Lee") is some(first) {
        "{first}"
      } else {
        "{name} Lee"
      }

      rename_person(window, name, model.names[who])
    }
    :report => if model.cards.find_last_where(card => card.who == who and not card.is_lost)
        is some(at) {
      model.cards[at].is_lost = true
      report_lost(window, "{model.cards[at].name}, {model.cards[at].number}")
    }
    :choose_again | :choose_other => {
      if deed is :choose_other { model.is_everyone = not model.is_everyone }
      tab.click(choice(model.is_everyone))
    }
    :reload => tab.reload()
    :new_season => {
      model.cards = []
      go_to(window, "Zones")
      begin_season(window)
    }
  }

  if deed is :accept | :scrap | :choose_other | :reload | :new_season { model.asked = [] }
  if not tab.is_visible("Print and cut") {
    if model.asked.is_empty() { model.is_everyone = false }
    go_to(tab, "Print")
  }
}

// Each run is one long session, since a test that prints needs Chromium.
test "whatever she does between tries, the question and the record agree with a model" {
  set_time_limit(240s)
  var rng = random.new(each(1, 2)), model = Model {}, fair = Fair()
  role = fair.add_role("Vet")
  for name in model.names { fair.add_person(Person { name, role }) }
  (tab, other) = (open_fair(fair, "Print"), open_tab("/"))
  for _ in 0..3 {
    var deeds: List<Deed> = Deed.all + [Deed.rename, :report]
    rng.shuffle(edit deeds)
    for drawn in deeds {
      for deed in [Deed.print, drawn] {
        if deed is :print and rng.below(3) == 0 { continue }
        do_deed(tab, if rng.below(3) == 0 { other } else { tab }, edit model, deed, rng.below(2))
        saved = saved_fair(tab) else panic("nothing is saved")
        expect saved.worn.map(paper => (paper.number else 0, paper.name, paper.is_lost))
          == model.cards.map(card => (card.number, card.name, card.is_lost))
        expect tab.is_visible(question) == not model.asked.is_empty()
        expect chosen_job(tab) == choice(model.is_everyone)
        expect tab.texts(css(".serial text")) == model.sheets().map(card => "{card.number}")
      }
    }
  }
}
