// A tile is 16 numbers that vector code works on together.
part proofs/tiles

import masks

pub const lanes = 16
pub type Tile = [i32; lanes]

// The sums wrap, so the caller has to see to it that they fit in the end.
pub inline fn with_multiple(sums: Tile, factor: i32, tile: Tile) -> Tile {
  claim is_with_multiple(result, sums, factor, tile)

  var total = sums
  for k in 0..lanes { total[k] = total[k] +% factor *% tile[k] }
  total
}

// Each lane is exact if its product and its sum fit.
pub spec fn is_with_multiple(total: Tile, sums: Tile, factor: Int, tile: Tile) -> Bool {
  every k in 0..lanes {
    exact = sums[k] + factor * tile[k]
    if fits(factor * tile[k]) and fits(exact) { total[k] == exact }
  }
}

// Adds a multiple of `tiles` to one row of a table, whose rows are each that long.
pub inline fn add_to_row(edit table: [Tile], row: Size, factor: i32, tiles: [Tile]) {
  spec was = row_of(old table, tiles.size, row)
  claim was.size == tiles.size == row_of(table, tiles.size, row).size
  claim every n, sums in row_of(table, tiles.size, row) {
    is_with_multiple(sums, was[n], factor, tiles[n])
  }

  claim every other: Int {
    other == row or row_of(table, tiles.size, other) == row_of(old table, tiles.size, other)
  }

  add_multiples(edit table.chunk(row, tiles.size), factor, tiles)
  proof other_rows_stay(old table, table, tiles.size, row)
}

inline fn add_multiples(edit row: [Tile], factor: i32, tiles: [Tile]) {
  proved require row.size == tiles.size
  claim every n, sums in row { is_with_multiple(sums, (old row)[n], factor, tiles[n]) }

  for n in 0..row.size {
    invariant every at, sums in row {
      if at < n {
        is_with_multiple(sums, (old row)[at], factor, tiles[at])
      } else {
        sums == (old row)[at]
      }
    }

    row[n] = with_multiple(row[n], factor, tiles[n])
  }
}

pub inline fn higher(first: Tile, second: Tile) -> Tile {
  claim every k in 0..lanes { result[k] == max(first[k], second[k]) }

  var both = first
  for k in 0..lanes { both[k] = max(both[k], second[k]) }
  both
}

pub inline fn highest_in(tile: Tile) -> i32 {
  claim every k in 0..lanes { tile[k] <= result }
  claim any k in 0..lanes { tile[k] == result }

  var highest = i32.min_value()
  for k in 0..lanes { highest = max(highest, tile[k]) }
  highest
}

pub inline fn highest_in_all(tiles: [Tile]) -> i32 {
  claim every tile in tiles {
    every k in 0..lanes { tile[k] <= result }
  }

  var tops: Tile = [i32.min_value(); lanes]
  for tile in tiles { tops = higher(tops, tile) }
  highest_in(tops)
}

// Passes on each lane that `is_set` picks, without a branch for each of the others.
pub inline fn each_lane(is_set: fn(masks.Lane16) -> Bool, visit: fn(masks.Lane16)) {
  each_bit(masks.bitmask_x16(is_set), visit)
}

pub inline fn each_bit(bits: u16, visit: fn(masks.Lane16)) {
  var mask = u64(bits)
  while mask != 0 {
    visit(masks.first_set_bit(mask))
    mask = masks.clear_first_set_bit(mask)
  }
}

// Returns the position of the highest number in the tiles, if it's at least `least`, and replaces
// it by the lowest i32, which is never taken.
pub inline fn take_highest(edit tiles: [Tile], least: Int) -> Size? {
  highest = highest_in_all(tiles)
  if highest < least or highest == i32.min_value() { return none }
  for n, edit tile in tiles {
    mask = masks.bitmask_x16(k => tile[k] == highest)
    if mask == 0 { continue }
    first = i32(masks.first_set_bit(mask))
    for k in 0..lanes {
      tile[k] = if i32(k) == first { i32.min_value() } else { tile[k] }
    }

    return n * lanes + first
  }

  panic("one of the numbers is the highest")
}
