// What has to be done to bring the passes on paper into line with the fair as it is now.
import ./edge { Edge, Spot, spot_count }
import ./fair { Fair, is_allowed, keeps_access }
import ./openings { opens }
import ./pass { Mismatch, Pass }

pub type Remedy = snip(List<Spot>) | collect_unlisted | collect_replaced | collect_stray(Mismatch)

// One chore covers every copy of its pass.
pub data Chore { paper: Pass, remedy: Remedy }

// Whether a tab would get its wearer through a gate that's closed to them. Every gate is closed to
// a stray. A lost pass is out of the scissors' reach, and is left to the refuse lists.
pub spec fn wrongly_opens(fair: Fair, paper: Pass, tab_spot: Spot) -> Bool {
  not paper.is_lost and any gate_spot in 0..spot_count {
    opens(fair.edge, paper, tab_spot, gate_spot)
      and (paper.is_stray() or not is_allowed(fair, paper.wearer, gate_spot))
  }
}

spec fn opens_enough(fair: Fair, paper: Pass) -> Bool {
  every spot in 0..spot_count {
    if is_allowed(fair, paper.wearer, spot) { paper.keeps(spot) }
  }
}

pub fn list(fair: Fair) -> List<Chore> {
  // No pass that opens too much is missed.
  claim every paper in fair.worn {
    every spot in 0..spot_count {
      if wrongly_opens(fair, paper, spot) {
        any chore in result { chore.paper == paper }
      }
    }
  }

  // Unless it's lost, every stray is there to collect, with its reason, whatever the fair has
  // become.
  claim every paper in fair.worn {
    if not paper.is_lost and paper.mismatch is some(why) {
      result.has(Chore { paper, remedy: :collect_stray(why) })
    }
  }

  claim every chore in result {
    fair.worn.has(chore.paper) and remedy_for(fair, chore.paper) == chore.remedy
  }

  claim every chore in result { not chore.paper.is_lost }

  var found = Set<Chore>()
  for paper in fair.worn {
    if remedy_for(fair, paper) is some(remedy) { found.add(Chore { paper, remedy }) }
  }

  found.keys()
}

fn remedy_for(fair: Fair, paper: Pass) -> Remedy? {
  claim if result is none {
    every spot in 0..spot_count { not wrongly_opens(fair, paper, spot) }
  }

  // A snip takes off every tab that's wrong, and no other.
  claim if result is some(:snip(spots)) {
    every spot in 0..spot_count { spots.has(spot) == wrongly_opens(fair, paper, spot) }
  }

  // The page takes a chore with nothing to snip as one to collect.
  claim if result is some(:snip(spots)) { not spots.is_empty() }

  claim if paper.is_lost { result is none }
  claim if result is some(:collect_stray(why)) { paper.mismatch == why }
  claim (result is some(:collect_stray(_))) == (paper.is_stray() and not paper.is_lost)

  // Any other pass is only collected if its wearer has left, or has another that opens all of their
  // gates.
  claim (result is some(:collect_unlisted))
    == not (paper.is_stray() or paper.is_lost or fair.people.has(paper.wearer))
  claim if result is some(:collect_replaced) {
    any other in fair.worn {
      other != paper
        and not (other.is_stray() or other.is_lost)
        and other.wearer == paper.wearer
        and opens_enough(fair, other)
    }
  }

  if paper.is_lost { return none }
  if paper.mismatch is some(why) { return :collect_stray(why) }
  due = fair.pass_for(paper.wearer) else return :collect_unlisted
  if not serves_as(paper, due) and not needs_printing(fair, due) { return :collect_replaced }
  var extra = List<Spot>()
  for spot in 0..spot_count {
    invariant every other in 0..spot_count {
      extra.has(other) == (other < spot and wrongly_opens(fair, paper, other))
    }

    if opens_more_than(due, fair.edge, paper, spot) { extra.push(spot) }
  }

  if extra.is_empty() { none } else { :snip(extra) }
}

// Whether a pass's tab opens any gate that the due pass has no tab for.
fn opens_more_than(due: Pass, edge: Edge, paper: Pass, tab_spot: Spot) -> Bool {
  claim result == any gate_spot in 0..spot_count {
    not due.keeps(gate_spot) and opens(edge, paper, tab_spot, gate_spot)
  }

  for gate_spot in 0..spot_count {
    if not due.keeps(gate_spot) and opens(edge, paper, tab_spot, gate_spot) { return true }
  }

  false
}

pub fn needs_printing(fair: Fair, due: Pass) -> Bool {
  // She's spared a print just when they have a pass with the right words and every tab that's due.
  claim result != any paper in fair.worn {
    not (paper.is_stray() or paper.is_lost)
      and (paper.wearer, paper.name, paper.role) == (due.wearer, due.name, due.role)
      and every spot in 0..spot_count {
        due.tabs[spot] is none or paper.tabs[spot] == due.tabs[spot]
      }
  }

  not fair.worn.any(paper => serves_as(paper, due))
}

// Whether scissors alone could make a printed pass do for the one that's due.
fn serves_as(paper: Pass, due: Pass) -> Bool {
  if paper.is_stray() or paper.is_lost { return false }
  if paper.wearer != due.wearer or paper.name != due.name or paper.role != due.role { return false }
  for spot in 0..spot_count {
    if due.keeps(spot) and paper.tabs[spot] != due.tabs[spot] { return false }
  }

  true
}

pub fn Chore.finish(self, edit fair: Fair) {
  // Its pass leaves the record, and comes back without those tabs if it was snipped. No other pass
  // comes or goes.
  spec was_worn = (old fair.worn).has(@paper)
  claim every other: Pass {
    is_remnant = was_worn and @remedy is :snip(spots) and other == @paper.without(spots)
    fair.worn.has(other) == (is_remnant or (other != @paper and (old fair.worn).has(other)))
  }

  claim keeps_access(old fair, fair)

  // Scissors never make a pass vanish, even if it ends up just like another.
  claim if @remedy is :snip(_) { fair.worn.size == old fair.worn.size }

  // Once a chore from the list is done, whatever still opens a wrong gate is another chore's pass.
  claim if remedy_for(old fair, @paper) == @remedy {
    every other in fair.worn {
      every spot in 0..spot_count {
        if wrongly_opens(fair, other, spot) { other != @paper and (old fair.worn).has(other) }
      }
    }
  }

  if @remedy is :snip(spots) {
    fair.note_snipped(@paper, spots)
  } else {
    fair.forget_every_copy(@paper)
  }
}
