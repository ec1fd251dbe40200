// A tile is 16 numbers that vector code works on together.
part proofs/tiles

import masks

pub const lanes = 16
pub type Tile = [i32; lanes]

// The sums wrap, so the caller has to see to it that they fit in the end.
pub inline fn with_multiple(sums: Tile, factor: i32, tile: Tile) -> Tile {
  claim is_with_multiple(result, sums, factor, tile)

  var total = sums
  for k in 0..lanes { total[k] = total[k] +% factor *% tile[k] }
  total
}

// Each lane is exact if its product and its sum fit.
pub spec fn is_with_multiple(total: Tile, sums: Tile, factor: Int, tile: Tile) -> Bool {
  every k in 0..lanes {
    exact = sums[k] + factor * tile[k]
    if fits(factor * tile[k]) and fits(exact) { total[k] == exact }
  }
}

// Adds a multiple of `tiles` to one row of a table, whose rows are each that long.
pub inline fn add_to_row(edit table: [Tile], row: Size, factor: i32, tiles: [Tile]) {
  spec was = row_of(old table, tiles.size, row)
  claim was.size == tiles.size == row_of(table, tiles.size, row).size
  claim every n, sums in row_of(table, tiles.size, row) {
    is_with_multiple(sums, was[n], factor, tiles[n])
  }

  claim every other: Int {
    other == row or row_of(table, tiles.size, other) == row_of(old table, tiles.size, other)
  }

  add_multiples(edit table.chunk(row, tiles.size), factor, tiles)
}

inline fn add_multiples(edit row: [Tile], factor: i32, tiles: [Tile]) {
  proved require row.size == tiles.size
  claim every n, sums in row { is_with_multiple(sums, (old row)[n], factor, tiles[n]) }

  for n in 0..row.size { row[n] = with_multiple(row[n], factor, tiles[n]) }
}

pub inline fn higher(first: Tile, second: Tile) -> Tile {
  claim every k in 0..lanes { result[k] == max(first[k], second[k]) }

  var both = first
  for k in 0..lanes { both[k] = max(both[k], second[k]) }
  both
}

pub inline fn highest_in(tile: Tile) -> i32 {
  claim every k in 0..lanes { tile[k] <= result }
  claim any k in 0..lanes { tile[k] == result }

  var highest = i32.min_value()
  for k in 0..lanes { highest = max(highest, tile[k]) }
  highest
}

pub inline fn highest_in_all(tiles: [Tile]) -> i32 {
  claim every tile in tiles {
    every k in 0..lanes { tile[k] <= result }
  }

  var tops: Tile = [i32.min_value(); lanes]
  for tile in tiles { tops = higher(tops, tile) }
  highest_in(tops)
}

// Some of a tile's lanes, to go through without a branch for each of the others.
pub type Lanes { mask: u64 }
  claim @mask < 1 << lanes

pub spec fn Lanes.has(self, lane: Int) -> Bool {
  opaque

  0 <= lane < lanes and has_bit(@mask, lane)
}

pub inline fn Lanes.of(is_picked: fn(masks.Lane16) -> Bool) -> Lanes {
  claim every k in 0..lanes { result.has(k) == is_picked(k) }

  Lanes { mask: masks.bitmask_x16(is_picked) }
}

pub inline fn Lanes.take_first(edit self) -> masks.Lane16? {
  claim if result is some(lane) {
    (old self).has(lane)
  } else {
    every k in 0..lanes { not (old self).has(k) }
  }

  claim every k in 0..lanes { @has(k) == ((old self).has(k) and result != k) }

  if @mask == 0 { return none }
  lane = masks.first_set_bit(@mask)
  @mask = masks.clear_first_set_bit(@mask)
  lane
}

// Returns the position of the highest number in the tiles, if it's at least `least`, and replaces
// it by the lowest i32, which is never taken.
pub inline fn take_highest(edit tiles: [Tile], least: Int) -> Size? {
  spec floor = max(least, i32.min_value() + 1)
  claim if result is some(at) { at < tiles.size * lanes and lane_at(old tiles, at) >= floor }
  claim every at in 0..tiles.size * lanes {
    lane_at(tiles, at) == (if result == at { i32.min_value() } else { lane_at(old tiles, at) })
      and (result is not none or lane_at(tiles, at) < floor)
  }

  highest = highest_in_all(tiles)
  if highest < least or highest == i32.min_value() { return none }
  for n in 0..tiles.size {
    var found = Lanes.of(k => tiles[n][k] == highest)
    first = found.take_first() else continue
    tiles[n] = without_lane(tiles[n], first)
    return n * lanes + first
  }

  panic("one of the numbers is the highest")
}

// It writes the whole tile, since reading a vector just after a write to one lane is slow.
inline fn without_lane(tile: Tile, lane: masks.Lane16) -> Tile {
  claim every k in 0..lanes {
    result[k] == if k == lane { i32.min_value() } else { tile[k] }
  }

  var rest = tile
  for k in 0..lanes {
    rest[k] = if i32(k) == i32(lane) { i32.min_value() } else { rest[k] }
  }

  rest
}
