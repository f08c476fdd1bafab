// What becomes of the fair that's here when a saved copy is opened in its place.
import ./chores
import ./edge { Spot, spot_count }
import ./fair { Fair, is_allowed, keeps_access, keeps_names }
import ./openings { opens }
import ./pass { Mismatch, Pass, is_update }
import ./refusals { LastList }
import ./sample { sample_fair }

// Whether a tab lets someone through a gate that it wasn't printed for, or that this fair doesn't
// open to the person who is named on it.
spec fn is_intruding(fair: Fair, paper: Pass, tab_spot: Spot) -> Bool {
  is_theirs = fair.people.get(paper.wearer)?.name == paper.name
  (paper.tabs[tab_spot] is some(tab)
      and fair.edge.slots[tab_spot] is :open(zone)
      and tab.name != zone.mark.name)
    or any gate_spot in 0..spot_count {
      opens(fair.edge, paper, tab_spot, gate_spot)
        and not (is_theirs and is_allowed(fair, paper.wearer, gate_spot))
    }
}

// How many of these were printed just like one pass, whatever has become of them.
spec fn count_printed_as(papers: [Pass], printed: Pass) -> Int {
  papers.count(paper => paper.as_printed() == printed)
}

pub fn opened(here: Fair, saved: Fair, keeps_passes: Bool) -> Fair {
  // The copy's own passes come first, with the snips and the reports of both sides.
  claim result.worn.size >= saved.worn.size
  claim every i in 0..saved.worn.size {
    is_update(result.worn[i], saved.worn[i], here.worn + saved.worn)
  }

  // Unless she chooses that, no pass is forgotten. One that both know of isn't counted twice.
  claim if keeps_passes {
    every printed: Pass {
      count_printed_as(result.worn, printed)
        == max(count_printed_as(here.worn, printed), count_printed_as(saved.worn, printed))
    }
  } else {
    every paper in result.worn[saved.worn.size..] { paper.is_lost }
  }

  // Whatever she chooses, a pass that either side has as lost is still recorded, and still lost.
  claim every was in here.worn + saved.worn {
    if was.is_lost {
      any paper in result.worn { paper.is_lost and paper.as_printed() == was.as_printed() }
    }
  }

  // Each kept pass that opens a gate that it shouldn't is on the Snip list, unless it's lost.
  claim every paper in result.worn[saved.worn.size..] {
    every spot in 0..spot_count {
      if is_intruding(result, paper, spot) and not paper.is_lost {
        any chore in chores.list(result) { chore.paper == paper }
      }
    }
  }

  // Each stays its wearer's, or becomes a stray, by the rule of `kept`.
  claim every paper in result.worn[saved.worn.size..] {
    any was in here.worn { is_update(paper, kept(was, saved), here.worn + saved.worn) }
  }

  // Either way, the copy says who may go where, and the printed spots stay reserved.
  claim keeps_access(saved, result)
  claim every spot in 0..spot_count {
    if here.edge.slots[spot].is_printed() { result.edge.slots[spot].is_printed() }
  }

  // No name is forgotten either, apart from the made-up ones that a new device begins with.
  claim keeps_names(saved, result) and (keeps_names(here, result) or is_untouched_sample(here))

  // Numbers go on from the higher side.
  claim result.last_number == max(here.last_number, saved.last_number)

  // Every gate that either side had printed a list for needs a new one.
  claim every spot in 0..spot_count {
    had_one = here.last_lists.has(spot) or saved.last_lists.has(spot)
    result.last_lists.get(spot) == if had_one { some(LastList.unknown) } else { none }
  }

  var fair = saved
  fair.doubt_lists(here)
  fair.skip_numbers_of(here)
  fair.reserve_spots_of(here)
  if not is_untouched_sample(here) { fair.remember_names_of(here) }
  fair.note_batch(carried_over(here, saved, keeps_passes))
  spec joined = fair.worn
  fair.note_updates(here, saved)
  proof counts_agree(fair.worn, joined)
  fair
}

// Opening a copy and undoing that changes nothing but the numbers that are left.
fn is_untouched_sample(fair: Fair) -> Bool {
  var untouched = sample_fair()
  untouched.skip_numbers_of(fair)
  fair == untouched
}

proof fn counts_agree(first: [Pass], second: [Pass]) {
  require first.size == second.size
  require every i in 0..first.size { first[i].as_printed() == second[i].as_printed() }
  claim every printed: Pass {
    count_printed_as(first, printed) == count_printed_as(second, printed)
  }

  if first.size > 0 { counts_agree(first[1..], second[1..]) }
}

// The passes that go on the copy's record, after its own.
fn carried_over(here: Fair, saved: Fair, keeps_passes: Bool) -> List<Pass> {
  claim every paper in result {
    (keeps_passes or paper.is_lost) and any was in here.worn { paper == kept(was, saved) }
  }

  claim if keeps_passes {
    every printed: Pass {
      count_printed_as(result, printed)
        == max(count_printed_as(here.worn, printed) - count_printed_as(saved.worn, printed), 0)
    }
  }

  claim every was in here.worn {
    if was.is_lost {
      any paper in saved.worn + result { paper.as_printed() == was.as_printed() }
    }
  }

  staying = unknown_passes(here, saved).filter(paper => keeps_passes or paper.is_lost)
  staying.map(paper => kept(paper, saved))
}

// Each copy of a pass that's recorded here, beyond those that the other fair knows of.
pub fn unknown_passes(here: Fair, other: Fair) -> List<Pass> {
  claim every paper in result { here.worn.has(paper) }
  claim every paper in here.worn {
    result.has(paper) or any known in other.worn { known.as_printed() == paper.as_printed() }
  }

  claim every printed: Pass {
    count_printed_as(result, printed)
      == max(count_printed_as(here.worn, printed) - count_printed_as(other.worn, printed), 0)
  }

  var unmatched = other.worn.map(paper => paper.as_printed()), unknown = List<Pass>()
  for done, paper in here.worn {
    invariant every printed: Pass {
      excess = count_printed_as(here.worn[..done], printed) - count_printed_as(other.worn, printed)
      count_printed_as(unknown, printed) == max(excess, 0)
        and unmatched.count(it => it == printed) == max(-excess, 0)
    }

    if unmatched.find(paper.as_printed()) is some(at) {
      unmatched.remove(at)
    } else {
      unknown.push(paper)
    }
  }

  unknown
}

// How many passes she's asked about. Lost ones are left out, since she can't collect them.
pub fn count_in_question(here: Fair, other: Fair) -> Int {
  unknown_passes(here, other).count(paper => not paper.is_lost)
}

// A pass as it goes on the record of a copy that didn't know of it.
fn kept(paper: Pass, saved: Fair) -> Pass {
  claim result == Pass { ..paper, mismatch: result.mismatch }
  claim if paper.is_stray() { result == paper }

  // It's still its wearer's just when the copy has them under that name, and has no zone of another
  // name where it has a tab.
  spec fits = saved.people.get(paper.wearer)?.name == paper.name and every spot in 0..spot_count {
    if paper.tabs[spot] is some(tab) and saved.edge.slots[spot] is :open(zone) {
      tab.name == zone.mark.name
    }
  }

  claim result.is_stray() == (paper.is_stray() or not fits)

  if paper.is_stray() { paper } else { Pass { ..paper, mismatch: find_mismatch(paper, saved) } }
}

fn find_mismatch(paper: Pass, saved: Fair) -> Mismatch? {
  if saved.people.get(paper.wearer)?.name != paper.name { return :no_such_person }
  for spot in 0..spot_count {
    tab = paper.tabs[spot] else continue
    zone = saved.edge.zone(spot) else continue
    if tab.name != zone.mark.name { return :other_zone(tab.name, zone.mark.name) }
  }

  none
}
