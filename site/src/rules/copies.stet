// What becomes of the fair that's here when a saved copy is opened in its place.
import ./chores
import ./edge { Spot, spot_count }
import ./fair { Fair, is_allowed }
import ./pass { Pass }

// Whether a tab lets someone through a gate that it wasn't printed for, or that this fair doesn't
// open to the person who is named on it.
spec fn is_intruding(fair: Fair, paper: Pass, spot: Spot) -> Bool {
  paper.tabs[spot] is some(tab)
    and fair.edge.slots[spot] is :open(zone)
    and not (tab.name == zone.mark.name
      and fair.people.get(paper.wearer)?.name == paper.name
      and is_allowed(fair, paper.wearer, spot))
}

pub fn opened(here: Fair, saved: Fair) -> Fair {
  // No printed pass is forgotten, and one that both know of isn't counted twice.
  claim every paper: Pass {
    result.copies(paper) == max(here.copies(paper), saved.copies(paper))
  }

  // Every pass from here that opens a gate that it shouldn't is on the Snip list.
  claim every paper in here.worn {
    every spot in 0..spot_count {
      if not saved.worn.has(paper) and is_intruding(saved, paper, spot) {
        any chore in chores.list(result) { chore.paper == paper }
      }
    }
  }

  var fair = saved
  fair.reserve_spots_of(here)
  fair
}
