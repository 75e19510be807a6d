// What the camera reports of the tiles that it has in view.
import json { Json }
import ./camera { Shot, Tile }
import ./field { Field, Level, Trouble }
import ./grid { Square }

// The average levels in the tile whose northwest square is at x and y, to the nearest whole level.
pub data Reading is Json { x: Int, y: Int, side: Int, dry: Level, weeds: Level }

// Returns one reading for each tile that was seen, with the finest first.
pub fn of(field: Field, shots: [Shot]) -> List<Reading> {
  camera.tiles_seen(field.grid, shots).map(tile => read_tile(field, tile))
}

pub fn read_tile(field: Field, tile: Tile) -> Reading {
  (side, squares) = (tile.height.tile_side, tile.squares(field.grid))
  Reading {
    x: tile.column * side,
    y: tile.row * side,
    side,
    dry: average(field, squares, :dry),
    weeds: average(field, squares, :weeds),
  }
}

fn average(field: Field, squares: [Square], trouble: Trouble) -> Level {
  require not squares.is_empty()

  total = squares.sum(square => Int(field.level(square, trouble)))
  (2 * total + squares.size) / (2 * squares.size)
}

// Two fields that differ only outside the camera's view give the same readings.
pub proof fn readings_ignore_the_unseen(a: Field, b: Field, shots: [Shot]) {
  require a.grid == b.grid
  require every square: Square, trouble: Trouble {
    if any shot in shots { shot.sees(square) } { a.at(square, trouble) == b.at(square, trouble) }
  }

  claim of(a, shots) == of(b, shots)

  tiles = camera.tiles_seen(a.grid, shots)
  prove every tile in tiles { read_tile(a, tile) == read_tile(b, tile) } by {
    same_levels_same_average(a, b, tile.squares(a.grid), :dry)
    same_levels_same_average(a, b, tile.squares(a.grid), :weeds)
  }
}

proof fn same_levels_same_average(a: Field, b: Field, squares: [Square], trouble: Trouble) {
  require not squares.is_empty()
  require every square in squares { a.at(square, trouble) == b.at(square, trouble) }

  claim average(a, squares, trouble) == average(b, squares, trouble)
}
