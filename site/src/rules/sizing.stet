// Which zones move when she chooses a size of pass, and what can rule a size out.
import ./edge { Edge, Slot, Spot, spot_count }
import ./pass { Format }

pub data Move { name: Text, from: Spot, to: Spot }

// Passes that are being worn can't follow a move. A printed tab would stop opening its own gate,
// and a retired one would open the gate that took its spot.
pub type Obstacle = too_many_zones(Int) | printed_zones(List<Spot>) | retired_spots(List<Spot>)

// She can choose a size if it has a spare spot for each zone past its last, and none of those zones
// has been printed.
pub spec fn can_choose(edge: Edge, format: Format) -> Bool {
  edge.slots[format.spots..].count(slot => slot is :open(_))
      <= edge.slots[..format.spots].count(slot => slot is :spare)
    and every spot in format.spots..spot_count {
      if edge.slots[spot] is :open(zone) { not zone.is_printed }
    }
}

// Whether each zone past the last spot has a move, and the leftmost takes the leftmost spare spot,
// and so on.
pub spec fn fills_gaps(moves: [Move], edge: Edge, format: Format) -> Bool {
  (every move in moves {
    move.from >= format.spots
      and edge.slots[move.from] is :open(zone)
      and zone.mark.name == move.name
      and move.to < format.spots
      and edge.slots[move.to] is :spare
  })
    and (every later in 0..moves.size {
      every earlier in 0..later {
        moves[earlier].from < moves[later].from and moves[earlier].to < moves[later].to
      }
    })
    and (every spot in format.spots..spot_count {
      if edge.slots[spot] is :open(_) {
        any move in moves { move.from == spot }
      }
    })
    and every move in moves {
      every spot in 0..move.to {
        if edge.slots[spot] is :spare {
          any other in moves { other.to == spot }
        }
      }
    }
}

// Where the zone in this spot is after some moves.
pub spec fn destination(moves: [Move], spot: Spot) -> Spot {
  moves.first_where(move => move.from == spot)?.to else spot
}

fn spots_where(edge: Edge, from: Int, to: Int, is_wanted: fn(Slot) -> Bool) -> List<Spot> {
  require 0 <= from <= to <= spot_count
  claim result.size == edge.slots[from..to].count(is_wanted)
  claim every spot in result { from <= spot < to and is_wanted(edge.slots[spot]) }
  claim every spot in from..to {
    if is_wanted(edge.slots[spot]) { result.has(spot) }
  }

  claim every later in 0..result.size {
    every earlier in 0..later { result[earlier] < result[later] }
  }

  var found = List<Spot>()
  for spot in from..to {
    if is_wanted(edge.slots[spot]) { found.push(spot) }
  }

  found
}

// The spots of the zones that are past the last spot of this size.
fn overhanging(edge: Edge, format: Format) -> List<Spot> {
  spots_where(edge, format.spots, spot_count, slot => slot is :open(_))
}

fn gaps(edge: Edge, format: Format) -> List<Spot> {
  spots_where(edge, 0, format.spots, slot => slot is :spare)
}

pub fn obstacle(edge: Edge, format: Format) -> Obstacle? {
  claim (result is none) == can_choose(edge, format)

  // With nothing printed, any size will do that has as many spots as she has zones.
  spec zone_count = edge.slots.count(slot => slot is :open(_))
  claim (result == :too_many_zones(zone_count)) == (zone_count > format.spots)
  claim if every slot in edge.slots { not slot.is_printed() } {
    (result is none) == (zone_count <= format.spots)
  }

  zones = edge.slots.count(slot => slot is :open(_))
  if zones > format.spots { return :too_many_zones(zones) }
  printed = overhanging(edge, format).filter(spot => edge.slots[spot].is_printed())
  if not printed.is_empty() { return :printed_zones(printed) }
  if overhanging(edge, format).size <= gaps(edge, format).size { return none }
  :retired_spots(spots_where(edge, 0, format.spots, slot => slot is :retired(_)))
}

// This is none if she can't choose that size.
pub fn moves(edge: Edge, format: Format) -> List<Move>? {
  claim (result is not none) == can_choose(edge, format)
  claim if result is some(found) { fills_gaps(found, edge, format) }

  if obstacle(edge, format) is not none { return none }
  (leaving, spare) = (overhanging(edge, format), gaps(edge, format))
  List.filled_by(leaving.size, i => {
    zone = edge.zone(leaving[i]) else panic("only zones overhang")
    Move { name: zone.mark.name, from: leaving[i], to: spare[i] }
  })
}
