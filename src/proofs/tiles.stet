// Terms for claims about tiles, and about tables whose rows are runs of them.
part of tiles

pub spec fn fits(number: Int) -> Bool { i32.min_value() <= number <= i32.max_value() }

// The nth number in a run of tiles.
pub spec fn lane_at(tiles: [Tile], n: Int) -> Int {
  if 0 <= n < tiles.size * lanes { tiles[n / lanes][n % lanes] } else { 0 }
}

pub spec fn row_of(table: [Tile], width: Int, row: Int) -> [Tile] {
  opaque

  start = row * width
  if 0 <= start <= start + width <= table.size { table[start..start + width] } else { [] }
}

pub proof fn other_rows_stay(before: [Tile], after: [Tile], width: Size, row: Int) {
  require before.size == after.size
  require every at in 0..after.size {
    row * width <= at < row * width + width or after[at] == before[at]
  }

  claim every other: Int {
    if other != row { row_of(after, width, other) == row_of(before, width, other) }
  }
}
