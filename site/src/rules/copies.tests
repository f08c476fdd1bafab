import ./fair { Person }
import ./fixtures { judge, marisol, printed, printed_unnumbered }
import ./marks { Mark }
import ./sample { sample_fair }

const ada = Person { name: "Ada Finch", role: judge }

fn with_person(take fair: Fair, person: Person) -> Fair {
  fair.add_person(person)
  fair
}

fn strays(fair: Fair) -> List<Text> {
  fair.worn.filter(paper => paper.is_stray()).map(paper => paper.name)
}

test "a pass is a stray if the copy has its wearer under another name, or only a namesake" {
  var here = with_person(sample_fair(), Person { name: "Bo Yi", role: judge })
  here.set_person(marisol, Person { name: "Mari Okafor", role: judge })
  expect strays(opened(printed_unnumbered(here), sample_fair(), true)) == ["Mari Okafor", "Bo Yi"]
}

test "a zone with a new look is still the same zone" {
  var here = sample_fair()
  here.set_mark(5, Mark { name: "Cash Office", symbol: :tree, ink: :mint })
  expect strays(opened(printed_unnumbered(here), sample_fair(), true)).is_empty()
}

test "a stray stays one when a copy that has its wearer is opened" {
  here = opened(printed_unnumbered(with_person(sample_fair(), ada)), sample_fair(), true)
  expect strays(opened(here, with_person(sample_fair(), ada), true)) == ["Ada Finch"]
}

test "a copy that knows of a stray's pass doesn't get it twice" {
  newer = printed_unnumbered(with_person(sample_fair(), ada))
  here = opened(newer, sample_fair(), true)
  expect opened(here, newer, true).worn == newer.worn
  expect opened(here, here, true) == here
}

test "a stray isn't the pass of a newcomer who is just like its wearer" {
  here = opened(printed_unnumbered(with_person(sample_fair(), ada)), sample_fair(), true)
  var fair = printed_unnumbered(with_person(here, ada))
  expect fair.worn.count(paper => paper.name == ada.name) == 2
  for chore in chores.list(fair) { chore.finish(edit fair) }
  expect fair.worn == fair.passes()
}

test "a copy gains the names that were here, but not those of a new device's sample" {
  expect opened(with_person(sample_fair(), ada), sample_fair(), false).names_ever().has(ada.name)
  expect opened(sample_fair(), Fair(), true) == Fair()
}

test "one pass has the snips of both sides, and is lost if either says so" {
  var first = printed(sample_fair()), second = printed(sample_fair())
  paper = copy first.worn[0]
  first.note_snipped(paper, [0, 1])
  second.note_snipped(paper, [1, 2])
  second.note_lost(paper)
  (here, saved) = each((first, second), (second, first))
  expect unknown_passes(here, saved).is_empty()
  fair = opened(here, saved, each(true, false))
  expect fair.worn.size == 10 and fair.lost().map(it => it.zones_text()) == ["Stage, Night Camp"]
}

test "passes that two devices gave one number stay separate, even if a snip makes them look alike" {
  var here = printed(sample_fair()), saved = sample_fair()
  paper = copy here.worn[0]
  here.note_snipped(paper, [2])
  here.note_lost(paper)
  saved.set_barred(2, marisol, true)
  fair = opened(here, printed(saved), each(true, false))
  expect fair.worn.filter(it => it.number == 1).map(it => it.is_lost) == [false, true]
}

test "an unnumbered pass that was snipped and then lost doesn't come back as a good one" {
  var reported = printed_unnumbered(sample_fair())
  paper = copy reported.worn[0]
  reported.note_snipped(paper, [2])
  reported.note_lost(paper)
  (here, saved) = each(
    (reported, printed_unnumbered(sample_fair())),
    (printed_unnumbered(sample_fair()), reported),
  )
  hers = opened(here, saved, true).worn.filter(it => it.wearer == marisol)
  expect hers.map(it => it.is_lost) == [true, true]
}

test "the sample's names aren't kept just because opening another copy was undone" {
  var undone = sample_fair()
  undone.skip_numbers_of(printed(sample_fair()))
  expect opened(undone, Fair(), true).names_ever().is_empty()
}

test "forgetting keeps every copy of a lost unnumbered pass" {
  var here = printed_unnumbered(sample_fair())
  paper = copy here.worn[0]
  here.note_printed(paper)
  here.note_lost(paper)
  expect opened(here, each(sample_fair(), printed_unnumbered(sample_fair())), false).lost().size
    == 2
}

test "a copy from before a move lets no moved tab through another gate, or pass for the old one" {
  var here = sample_fair()
  for spot in [1, 4] { here.remove_zone(spot) }
  with_gaps = copy here
  here.set_format(:pocket)
  here = printed_unnumbered(here)
  expect strays(opened(here, sample_fair(), true)).size == 8

  // Only the two performers have no tab that moved.
  var fair = opened(here, with_gaps, true)
  expect fair.passes().count(due => chores.needs_printing(fair, due)) == 8
  expect fair.set_format(:pocket).is_empty() and fair.format == :lanyard
  expect chores.list(printed_unnumbered(fair)).map(chore => chore.remedy)
    == List.filled(8, chores.Remedy.collect_replaced)
}
