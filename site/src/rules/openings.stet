// Which gates a printed tab opens.
import ./edge { Edge, Spot }
import ./names
import ./pass { Pass }

// A tab opens the gate in its spot. It also opens any zone that has the name on it, since that
// gate's card may be from when the zone was in the tab's spot.
pub spec fn opens(edge: Edge, paper: Pass, spot: Spot, gate: Spot) -> Bool {
  paper.tabs[spot] is some(tab)
    and edge.slots[gate] is :open(zone)
    and (gate == spot or names.key(tab.name) == names.key(zone.mark.name))
}
