// The squares that a field is divided into. x counts from the west edge, and y from the north.
import json { Json }

pub const max_side = 64

pub type Side = Int where 4 <= it <= max_side
pub type Coordinate = Int where 0 <= it < max_side

pub data Square is Json { x: Coordinate, y: Coordinate }
pub data Grid is Json { width: Side, height: Side }

pub fn Grid.has(self, square: Square) -> Bool { square.x < @width and square.y < @height }
