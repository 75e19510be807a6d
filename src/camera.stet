// What the camera has in view, and how much of the field that covers.
//
// At each height the field is cut into tiles, counted from its northwest corner. The camera has
// three pixels by three, which take in the tile beneath the drone and the eight around it.
import ./flight { Height }
import ./grid { Grid, max_side, Square }

// A place where the camera takes a picture.
pub data Shot { square: Square, height: Height }

// The camera can take in one tile beyond each edge of the largest field.
type TileNumber = Int where -1 <= it <= max_side

pub data Tile { height: Height, column: TileNumber, row: TileNumber }

pub fn tile_at(square: Square, height: Height) -> Tile {
  Tile { height, column: square.x / height.tile_side, row: square.y / height.tile_side }
}

spec fn Shot.takes_in(self, tile: Tile) -> Bool {
  tile.height == @height
    and -1 <= tile.column - @square.x / @height.tile_side <= 1
    and -1 <= tile.row - @square.y / @height.tile_side <= 1
}

// The definition of "in the camera's view" that the claims are about.
pub spec fn Shot.sees(self, square: Square) -> Bool {
  side = @height.tile_side
  -1 <= square.x / side - @square.x / side <= 1 and -1 <= square.y / side - @square.y / side <= 1
}

// The tiles that some shots took in. Those near an edge may be partly or wholly off the field.
type View { is_seen: List<Bool> }
  claim @is_seen.size == 3 * tiles_across * tiles_across

const tiles_across = max_side + 2

fn Tile.slot(self) -> Int {
  (Int(@height) * tiles_across + @row + 1) * tiles_across + @column + 1
}

fn View.has_tile(self, tile: Tile) -> Bool { @is_seen[tile.slot()] }

fn View.of(shots: [Shot]) -> View {
  claim every tile: Tile {
    result.has_tile(tile) == any shot in shots { shot.takes_in(tile) }
  }

  var view = View { is_seen: List.filled(3 * tiles_across * tiles_across, false) }
  for shot in shots { view.add(shot) }

  view
}

fn View.add(edit self, shot: Shot) {
  claim every tile: Tile {
    @has_tile(tile) == ((old self).has_tile(tile) or shot.takes_in(tile))
  }

  Tile { height, column, row } = tile_at(shot.square, shot.height)
  for each_row in [row - 1, row, row + 1] {
    for each_column in [column - 1, column, column + 1] {
      @is_seen[Tile { height, column: each_column, row: each_row }.slot()] = true
    }
  }
}

fn View.has(self, square: Square) -> Bool {
  Height.all.any(height => @has_tile(tile_at(square, height)))
}

// Returns how many of the field's squares were seen.
pub fn coverage(grid: Grid, shots: [Shot]) -> Int {
  claim result == grid.squares().count(square => any shot in shots { shot.sees(square) })

  view = View.of(shots)
  prove every square: Square {
    view.has(square) == any shot in shots { shot.sees(square) }
  }

  grid.squares().count(square => view.has(square))
}

// Returns each tile in view that has a square on the field, with the finest first.
pub fn tiles_seen(grid: Grid, shots: [Shot]) -> List<Tile> {
  claim every tile in result { not tile.squares(grid).is_empty() }
  claim every tile in result {
    any shot in shots { shot.takes_in(tile) }
  }

  claim every tile in result { tile.starts_on(grid) }
  claim every tile: Tile {
    if tile.starts_on(grid) and any shot in shots { shot.takes_in(tile) } { result.has(tile) }
  }

  view = View.of(shots)
  var tiles = List<Tile>()
  for i, height in Height.all {
    for row in 0..grid.height.ceil_div(height.tile_side) {
      for column in 0..grid.width.ceil_div(height.tile_side) {
        invariant every it: Tile {
          is_done = (Int(it.height), it.row, it.column) < (i, row, column)
          if it.starts_on(grid) and view.has_tile(it) and is_done { tiles.has(it) }
        }

        tile = Tile { height, column, row }
        prove tile.starts_on(grid)
        if view.has_tile(tile) { tiles.push(tile) }
      }
    }
  }

  tiles
}

pub spec fn Tile.starts_on(self, grid: Grid) -> Bool {
  0 <= @column * @height.tile_side < grid.width and 0 <= @row * @height.tile_side < grid.height
}

// Returns those of the tile's squares that are on the field.
pub fn Tile.squares(self, grid: Grid) -> List<Square> {
  claim every square in result { grid.has(square) and tile_at(square, @height) == self }
  claim if @starts_on(grid) { not result.is_empty() }
  claim every square: Square {
    if grid.has(square) and tile_at(square, @height) == self { result.has(square) }
  }

  claim if @starts_on(grid) {
    result.size
      == min(@height.tile_side, grid.width - @column * @height.tile_side)
        * min(@height.tile_side, grid.height - @row * @height.tile_side)
  }

  side = @height.tile_side
  (left, right) = (max(@column * side, 0), min((@column + 1) * side, grid.width))
  (top, bottom) = (max(@row * side, 0), min((@row + 1) * side, grid.height))
  var squares = List<Square>()
  for y in top..bottom {
    invariant if left < right { squares.size == (y - top) * (right - left) }
    invariant every it: Square {
      if left <= it.x < right and top <= it.y < y { squares.has(it) }
    }

    for x in left..right { squares.push(Square { x, y }) }
  }

  squares
}

// Passing again over ground that has been seen, at any height, adds nothing to the coverage.
pub proof fn overlap_adds_nothing(grid: Grid, first: [Shot], again: [Shot], both: [Shot]) {
  require both == first + again
  require every square: Square {
    if any shot in again { shot.sees(square) } {
      any shot in first { shot.sees(square) }
    }
  }

  claim coverage(grid, both) == coverage(grid, first)
}

// The harm to rule out: a view that reaches far from the drone, or misses the ground beneath it.
pub proof fn the_view_is_near_the_drone(shot: Shot, square: Square) {
  spec distance = max((square.x - shot.square.x).abs(), (square.y - shot.square.y).abs())
  claim if shot.sees(square) { distance < 2 * shot.height.tile_side }
  claim if distance <= shot.height.tile_side { shot.sees(square) }
}
