import ./town { Town }
import ./vector { Vector }

// How far a place is inside a house or a stall, which is zero in the street.
pub fn depth_indoors(place: Vector, town: Town) -> F64 {
  var depth = 0.0
  for block in town.blocks {
    is_near = (block.center.x - place.x).abs() < 12.0 and (block.center.y - place.y).abs() < 12.0
    if is_near { depth = max(depth, -block.outline.clearance(place)) }
  }

  depth
}

pub fn is_indoors(place: Vector, town: Town) -> Bool { depth_indoors(place, town) > 0.0 }
