// Which gates a printed tab opens.
import ./edge { Edge, Spot, spot_count }
import ./names
import ./pass { Pass }

// A tab opens the gate in its spot. It also opens any zone that has the name on it, since that
// gate's card may be from when the zone was in the tab's spot.
pub fn opens(edge: Edge, paper: Pass, spot: Spot, gate: Spot) -> Bool {
  paper.tabs[spot] is some(tab)
    and edge.slots[gate] is :open(zone)
    and (gate == spot or names.are_alike(tab.name, zone.mark.name))
}

pub fn gets_through(edge: Edge, paper: Pass, gate: Spot) -> Bool {
  claim result == any spot in 0..spot_count { opens(edge, paper, spot, gate) }

  for spot in 0..spot_count {
    if opens(edge, paper, spot, gate) { return true }
  }

  false
}

// The other spots where these passes have a gate's tab, from left to right.
pub fn old_spots(edge: Edge, papers: [Pass], gate: Spot) -> List<Spot> {
  claim every spot in 0..spot_count {
    result.has(spot) == (spot != gate and any paper in papers { opens(edge, paper, spot, gate) })
  }

  var found = List<Spot>()
  for spot in 0..spot_count {
    if spot != gate and papers.any(paper => opens(edge, paper, spot, gate)) { found.push(spot) }
  }

  found
}
