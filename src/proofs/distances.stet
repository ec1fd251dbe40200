// What the table of distances holds.
part of distances

spec fn hub_walk(trunk: [Walkway], places: [Size], a: Int, b: Int) -> Int {
  shortest(trunk, places.get(a) else 0, places.get(b) else 0)
}

spec fn cell(rows: [u16], stride: Int, row: Int, column: Int) -> Int {
  rows.get(row * stride + column) else 0
}

spec fn stored(low: [u16], high: [u16], stride: Int, row: Int, column: Int) -> Int {
  cell(low, stride, row, column) + 65_536 * cell(high, stride, row, column)
}

// The first `count` rows are filled in.
spec fn are_rows(
  trunk: [Walkway],
  places: [Size],
  stride: Int,
  low: [u16],
  high: [u16],
  count: Int,
) -> Bool {
  places.size <= stride and every a in 0..count {
    every b in 0..places.size {
      stored(low, high, stride, a, b) == hub_walk(trunk, places, a, b)
    }
  }
}

spec fn is_block(trunk: [Walkway], places: [Size], block: Int, walks: [Tile]) -> Bool {
  walks.size == places.size and every hub, tile in walks {
    every k in 0..lanes { tile[k] == hub_walk(trunk, places, block * lanes + k, hub) }
  }
}

spec fn cover_spurs(spurs: [Spur], longest_spurs: [i32], furthest: [u32]) -> Bool {
  longest_spurs.size == furthest.size
    and (every spur in spurs {
      spur.hub < furthest.size and spur.length <= longest_spurs[spur.hub]
    })
    and every a, from in spurs {
      every b, to in spurs {
        a == b or from.hub != to.hub or from.length + to.length <= furthest[from.hub]
      }
    }
}

spec fn cover_walks(
  trunk: [Walkway],
  places: [Size],
  longest_spurs: [i32],
  furthest: [u32],
  count: Int,
) -> Bool {
  count <= furthest.size and longest_spurs.size == furthest.size and every a in 0..count {
    every b, spur in longest_spurs {
      a == b
        or spur < 0
        or longest_spurs[a] < 0
        or longest_spurs[a] + hub_walk(trunk, places, a, b) + spur <= furthest[a]
    }
  }
}

spec fn covers_lane(walks: [Tile], longest_spurs: [i32], hub: Int, k: Int, furthest: Int) -> Bool {
  walks.size == longest_spurs.size
    and 0 <= hub < walks.size
    and 0 <= k < lanes
    and every other, spur in longest_spurs {
      other == hub
        or spur < 0
        or longest_spurs[hub] < 0
        or longest_spurs[hub] + walks[other][k] + spur <= furthest
    }
}

pub proof fn apart_both_ways(distances: Distances, a: Int, b: Int) {
  about distances.apart(a, b)
  claim distances.apart(a, b) == distances.apart(b, a)
  claim if a == b { distances.apart(a, b) == 0 }

  floor_plan.shortest_both_ways(
    distances.trunk,
    distances.places.get(a) else 0,
    distances.places.get(b) else 0,
  )
  floor_plan.shortest_to_itself(distances.trunk, distances.places.get(a) else 0)
}

pub proof fn apart_by_way_of(distances: Distances, from: Int, via: Int, to: Int) {
  claim distances.apart(from, to) <= distances.apart(from, via) + distances.apart(via, to)

  floor_plan.shortest_by_way_of(
    distances.trunk,
    distances.places.get(from) else 0,
    distances.places.get(via) else 0,
    distances.places.get(to) else 0,
  )
}

spec fn hold_lanes(low: [u16], high: [u16], stride: Int, walks: [Tile]) -> Bool {
  every k in 0..lanes {
    every hub, tile in walks { stored(low, high, stride, k, hub) == tile[k] }
  }
}

// A block of rows has been written, and the earlier ones left alone.
spec fn adds_block(before: [u16], after: [u16], stride: Size, size: Size, block: Size) -> Bool {
  (size == lanes * stride or (size == 0 and after.size == 0))
    and before.size == after.size
    and block * size + size <= after.size
    and every at in 0..block * size { after[at] == before[at] }
}

proof fn cell_of_block(
  before: [u16],
  after: [u16],
  stride: Size,
  size: Size,
  block: Size,
  row: Int,
  column: Int,
) {
  require adds_block(before, after, stride, size, block),
    0 <= row < (block + 1) * lanes,
    0 <= column < stride
  claim cell(after, stride, row, column)
    == if row < block * lanes {
      cell(before, stride, row, column)
    } else {
      cell(after[block * size..block * size + size], stride, row - block * lanes, column)
    }
}

proof fn one_more_block(
  trunk: [Walkway],
  places: [Size],
  stride: Size,
  high_size: Size,
  block: Size,
  walks: [Tile],
  low_before: [u16],
  high_before: [u16],
  low: [u16],
  high: [u16],
) {
  spec low_size = lanes * stride

  require low_size <= low.size <= 1 << 48
  require adds_block(low_before, low, stride, low_size, block),
    adds_block(high_before, high, stride, high_size, block)
  require are_rows(trunk, places, stride, low_before, high_before, block * lanes),
    is_block(trunk, places, block, walks)
  require hold_lanes(
    low[block * low_size..block * low_size + low_size],
    high[block * high_size..block * high_size + high_size],
    stride,
    walks,
  )

  claim are_rows(trunk, places, stride, low, high, (block + 1) * lanes)

  prove every a in 0..(block + 1) * lanes {
    every b in 0..places.size {
      stored(low, high, stride, a, b) == hub_walk(trunk, places, a, b)
    }
  } by {
    cell_of_block(low_before, low, stride, low_size, block, a, b)
  }
}

spec fn weighted_cells(
  halves: [u16],
  stride: Int,
  hub: Int,
  colleagues: [Colleague],
  hub_of: [u32],
) -> Int {
  weighted(colleagues, q => cell(halves, stride, hub, hub_of.get(q) else 0))
}

proof fn weighted_halves(distances: Distances, hub: u32, colleagues: [Colleague], hub_of: [u32]) {
  require hub < distances.places.size, every other in hub_of { other < distances.places.size }

  spec low = weighted_cells(distances.low, distances.stride, hub, colleagues, hub_of)
  spec high = weighted_cells(distances.high, distances.stride, hub, colleagues, hub_of)
  claim weighted(colleagues, q => distances.apart(hub, hub_of.get(q) else 0)) == low + 65_536 * high
  claim low >= 0, high >= 0, if distances.high.size == 0 { high == 0 }

  if colleagues.last() is some(last) {
    weighted_halves(distances, hub, colleagues[..colleagues.size - 1], hub_of)
    other = hub_of.get(last.person) else 0
    prove distances.apart(hub, other)
      == stored(distances.low, distances.high, distances.stride, hub, other)
  }
}
