// Which zones move when she chooses a size of pass, and what can rule a size out.
import ./edge { Edge, Gate, Slot, Spot }
import ./pass { Format }

pub data Move { name: Text, from: Spot, to: Spot }

// Passes that are being worn can't follow a move. A printed tab would stop opening its own gate,
// and a retired one would open the gate that took its spot.
pub type Obstacle = too_many_zones(Int) | printed_zones(List<Gate>) | retired_spots(List<Spot>)

// The zones that are past the last spot of this size.
fn overhanging(edge: Edge, format: Format) -> List<Gate> {
  edge.gates().filter(gate => gate.spot >= format.spots)
}

fn spots_where(edge: Edge, format: Format, is_wanted: fn(Slot) -> Bool) -> List<Spot> {
  var found = List<Spot>()
  for spot in 0..format.spots {
    if is_wanted(edge.slots[spot]) { found.push(spot) }
  }

  found
}

fn gaps(edge: Edge, format: Format) -> List<Spot> {
  spots_where(edge, format, slot => slot is :spare)
}

pub fn obstacle(edge: Edge, format: Format) -> Obstacle? {
  zones = edge.gates().size
  if zones > format.spots { return :too_many_zones(zones) }
  leaving = overhanging(edge, format)
  printed = leaving.filter(gate => edge.slots[gate.spot].is_printed())
  if not printed.is_empty() { return :printed_zones(printed) }
  if leaving.size <= gaps(edge, format).size { return none }
  :retired_spots(spots_where(edge, format, slot => slot is :retired(_)))
}

// This is none if she can't choose that size.
pub fn moves(edge: Edge, format: Format) -> List<Move>? {
  if obstacle(edge, format) is not none { return none }
  (leaving, spare) = (overhanging(edge, format), gaps(edge, format))
  List.filled_by(leaving.size, i => {
    Move { name: leaving[i].mark.name, from: leaving[i].spot, to: spare[i] }
  })
}
