// The squares that a field is divided into. x counts from the west edge, and y from the north.
import json { Json }

pub const max_side = 64

pub type Side = Int where 4 <= it <= max_side
pub type Coordinate = Int where 0 <= it < max_side

pub data Square is Json { x: Coordinate, y: Coordinate }
pub data Grid is Json { width: Side, height: Side }

pub fn Grid.has(self, square: Square) -> Bool { square.x < @width and square.y < @height }

// Returns a value for each square, as rows from north to south.
pub fn Grid.rows<T>(self, value_at: fn(Square) -> T) -> List<List<T>> {
  List.filled_by(@height, y => List.filled_by(@width, x => value_at(Square { x, y })))
}

// Returns a map with one character for each square, and a line for each row.
pub fn Grid.draw(self, symbol_at: fn(Square) -> u8) -> List<Text> {
  @rows(symbol_at).map(row => row.utf8_lossy())
}

// Returns each square once, row by row.
pub fn Grid.squares(self) -> List<Square> {
  claim result.size == @width * @height
  claim every i, square in result { @has(square) and square.y * @width + square.x == i }

  List.filled_by(@width * @height, i => Square { x: i % @width, y: i / @width })
}
