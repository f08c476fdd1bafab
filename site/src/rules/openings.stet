// Which gates a printed tab opens.
import ./edge { Edge, Spot, spot_count }
import ./names
import ./pass { Pass }

// A tab opens the gate in its spot. It also opens any zone that has the name on it, since that
// gate's card may be from when the zone was in the tab's spot.
pub fn opens(edge: Edge, paper: Pass, tab_spot: Spot, gate_spot: Spot) -> Bool {
  paper.tabs[tab_spot] is some(tab)
    and edge.slots[gate_spot] is :open(zone)
    and (gate_spot == tab_spot or names.are_alike(tab.name, zone.mark.name))
}

pub fn gets_through(edge: Edge, paper: Pass, gate_spot: Spot) -> Bool {
  claim result == any tab_spot in 0..spot_count { opens(edge, paper, tab_spot, gate_spot) }

  for tab_spot in 0..spot_count {
    if opens(edge, paper, tab_spot, gate_spot) { return true }
  }

  false
}

// The other spots where these passes have a gate's tab, from left to right.
pub fn old_spots(edge: Edge, papers: [Pass], gate_spot: Spot) -> List<Spot> {
  claim every tab_spot in 0..spot_count {
    result.has(tab_spot)
      == (tab_spot != gate_spot and any paper in papers { opens(edge, paper, tab_spot, gate_spot) })
  }

  var found = List<Spot>()
  for tab_spot in 0..spot_count {
    if tab_spot != gate_spot and papers.any(paper => opens(edge, paper, tab_spot, gate_spot)) {
      found.push(tab_spot)
    }
  }

  found
}
