import ./copies
import ./marks { Mark }
import ./sample { sample_fair }

const cash_office = 5

fn gus(number: Number?) -> Pass { Pass { ..sample_fair().passes()[7], number, is_lost: true } }

fn gates_in_need(fair: Fair) -> Text { needed(fair).map(list => list.gate.mark.name).join(", ") }

test "a list is in order of number, and then has one line for the unnumbered copies" {
  var fair = sample_fair()
  fair.note_batch([
    gus(none),
    gus(100),
    gus(none).without([0]),
    gus(99),
    gus(7).without([cash_office]),
  ])
  expect entries(fair, cash_office).map(entry => entry.number) == [99, 100, none]
}

test "a gate needs a list just while its entries differ from its last" {
  var fair = sample_fair()
  expect gates_in_need(fair) == ""
  fair.note_printed(gus(8))
  expect gates_in_need(fair) == "Main Gate, Food Court, Cash Office"
  listed = entries(fair, cash_office)
  fair.note_listed(cash_office, listed)
  expect gates_in_need(fair) == "Main Gate, Food Court"
  fair.note_handed_in(gus(8))
  expect gates_in_need(fair) == "Cash Office"
  if each(true, false) { fair.remove_zone(cash_office) } else { fair.forget_printing() }
  expect gates_in_need(fair) == ""
}

test "after a copy is opened, even an empty list from either side needs replacing" {
  var here = sample_fair(), saved = sample_fair()
  here.note_listed(0, [])
  saved.note_listed(cash_office, [])
  var fair = copies.opened(here, saved, each(true, false))
  expect gates_in_need(fair) == "Main Gate, Cash Office"

  // A new zone in that spot is another gate.
  fair.remove_zone(cash_office)
  fair.add_zone(cash_office, Mark { name: "Pie Tent", symbol: :tree, ink: :mint })
  expect gates_in_need(fair) == "Main Gate"
}
