import ./fair { Person }
import ./fixtures { first_new_id, judge, marisol, printed_unnumbered }
import ./marks { Mark }
import ./numbering
import ./sample { sample_fair }
import ./symbol_choice

fn waiting(fair: Fair) -> Int { fair.passes().count(due => needs_printing(fair, due)) }

fn remedies(fair: Fair) -> List<Remedy> { list(fair).map(chore => chore.remedy) }

test "losing a zone takes scissors, and no printer" {
  var fair = printed_unnumbered(sample_fair())
  fair.set_admitted(2, judge, false)
  expect remedies(fair) == [:snip([2]), :snip([2])] and waiting(fair) == 0
}

test "gaining a zone takes a new pass, and then the old one is collected" {
  var fair = printed_unnumbered(sample_fair())
  fair.set_admitted(3, judge, true)
  expect remedies(fair).is_empty() and waiting(fair) == 2
  fair = printed_unnumbered(fair)
  expect remedies(fair) == [:collect_replaced, :collect_replaced]
}

test "a new name takes a new pass, and someone who leaves gives theirs back" {
  var fair = printed_unnumbered(sample_fair())
  fair.set_person(marisol, Person { name: "Mari Okafor", role: judge })
  expect waiting(fair) == 1
  fair.remove_person(marisol)
  expect remedies(fair) == [:collect_unlisted]
}

test "a removed zone's tabs open nothing, so they can stay" {
  var fair = printed_unnumbered(sample_fair())
  fair.remove_zone(0)
  expect remedies(fair).is_empty() and waiting(fair) == 0
}

test "someone with two passes has each of them dealt with in turn" {
  var fair = printed_unnumbered(sample_fair())
  fair.set_admitted(3, judge, true)
  fair = printed_unnumbered(fair)
  fair.remove_person(marisol)
  chore = list(fair)[0]
  chore.finish(edit fair)
  expect fair.worn.size == 11
  expect list(fair).filter(it => it.paper.wearer == marisol).map(it => it.paper.zones_text())
    == ["Main Gate, Show Ring, Barns, Food Court, Stage, Night Camp"]
}

test "a pass that's snipped down to another's tabs is still a second pass" {
  var fair = printed_unnumbered(sample_fair())
  fair.set_admitted(3, judge, true)
  fair = printed_unnumbered(fair)
  fair.set_admitted(3, judge, false)
  for chore in list(fair) { chore.finish(edit fair) }
  fair.remove_person(marisol)
  expect list(fair).map(chore => fair.copies(chore.paper)) == [2]
}

test "a lost pass is nobody's, and is never to snip or collect" {
  var fair = sample_fair()
  lost = numbering.issue(edit fair, sample_fair().passes())[0]
  fair.set_barred(2, marisol, true)
  fair.note_lost(lost)
  expect remedies(fair).is_empty() and waiting(fair) == 1
  fair.remove_person(marisol)
  expect remedies(fair).is_empty()
}

test "an old pass isn't collected once its replacement is lost" {
  var fair = printed_unnumbered(sample_fair())
  fair.set_person(marisol, Person { name: "Mari Okafor", role: judge })
  due = fair.passes()[0]
  replacement = numbering.issue(edit fair, [due])[0]
  expect remedies(fair) == [:collect_replaced]
  fair.note_lost(replacement)
  expect remedies(fair).is_empty() and waiting(fair) == 1
}

type Id = Int where 0 <= it < first_new_id

type Event =
  | add(Spot)
  | remove(Spot)
  | admit(Spot, Id, Bool)
  | bar(Spot, Id, Bool)
  | leave(Id)
  | print

test "once the chores are done, the paper opens exactly the right gates" (events: List<Event>) {
  var fair = printed_unnumbered(sample_fair())
  for event in events {
    match event {
      :add(spot) => {
        mark = symbol_choice.suggested_mark(fair, spot)
        fair.add_zone(spot, Mark { ..mark, name: "Zone {spot}" })
      }
      :remove(spot) => fair.remove_zone(spot)
      :admit(spot, role, is_admitted) => fair.set_admitted(spot, role, is_admitted)
      :bar(spot, id, is_barred) => fair.set_barred(spot, id, is_barred)
      :leave(id) => fair.remove_person(id)
      :print => fair = printed_unnumbered(fair)
    }
  }

  fair = printed_unnumbered(fair)
  for chore in list(fair) { chore.finish(edit fair) }
  expect list(fair).is_empty() and waiting(fair) == 0
  for paper in fair.worn {
    due = fair.pass_for(paper.wearer) else panic("a stranger still has a pass")
    for gate in fair.edge.gates() { expect paper.tabs[gate.spot] == due.tabs[gate.spot] }
  }
}
