// The most that each desk's occupant could gain by going to each block of hubs: their *hope* there.
//
// That's a coarse version of the product in costs.stet, which puts every desk of a block as near to
// each colleague as the nearest one is. A swap can't save more than its two occupants' hopes add up
// to, so they show which swaps are worth scoring again after people have moved.
import parallel
import ./costs { Costs, Seat, Standing, with_multiple }
import ./distances { Distances }
import ./floor_plan { max_length }
import ./office { Colleague }
import ./plan { Plan }
import ./routes { Tile, lanes }

// No hope is lower than this.
pub const no_hope: i32 = -max_length

// Each of the tables has rows of `width` tiles, with a lane for each block.
pub type Hopes {
  pub readonly width: Size,
  nearest: List<Tile>,  // By hub: the walk to the block's nearest desk.
  by_desk: List<Tile>,
  groups: List<List<u32>>,  // By standing and block: the desks. Fixed ones are left out.
  highest: List<Tile>,  // By standing and block: at least the highest hope there, in each group.
}

pub fn Hopes.new(costs: Costs) -> Hopes {
  distances = costs.office.distances
  width = distances.block_count.ceil_div(lanes)
  nearest = nearest_desks(distances, width)
  var by_desk = List<Tile>.filled(costs.seats.size * width, [0; lanes])
  parallel.each_index(costs.seats.size, desk => {
    find_hopes(costs, nearest, desk, edit by_desk.chunk(desk, width))
  })

  group_count = 2 * width * lanes
  var hopes = Hopes {
    width,
    nearest,
    by_desk,
    groups: List.filled(group_count, List<u32>()),
    highest: List<Tile>.filled(group_count * width, [no_hope; lanes]),
  }

  for desk, seat in costs.seats {
    if seat.standing is :fixed { continue }
    hopes.groups[hopes.group(seat.standing, seat.hub / lanes)].push(u32(desk))
    hopes.raise_highest(desk, seat)
  }

  hopes
}

fn nearest_desks(distances: Distances, width: Size) -> List<Tile> {
  var shortest_spurs = List<i32>.filled(distances.hub_count(), max_length)
  for spur in distances.spurs {
    shortest_spurs[spur.hub] = min(shortest_spurs[spur.hub], spur.length)
  }

  size = lanes * width
  var nearest = List<Tile>.filled(distances.block_count * size, [0; lanes])
  parallel.each_index(distances.block_count, block => {
    find_nearest(distances.to_block(block), shortest_spurs, edit nearest.chunk(block, size), width)
  })

  nearest
}

// Fills in the rows for the 16 hubs that these tiles lead to.
simd fn find_nearest(tiles: [Tile], shortest_spurs: [i32], edit rows: [Tile], width: Size) {
  for block in 0..tiles.size / lanes {
    var walks: Tile = [max_length; lanes]
    for hub in block * lanes..(block + 1) * lanes {
      (tile, spur) = (copy tiles[hub], shortest_spurs[hub])
      for k in 0..lanes { walks[k] = min(walks[k], tile[k] + spur) }
    }

    for k, walk in walks { rows[k * width + block / lanes][block % lanes] = walk }
  }
}

simd fn find_hopes(costs: Costs, nearest: [Tile], desk: Size, edit row: [Tile]) {
  seat = costs.seats[desk]
  colleagues = if seat.person is some(person) { costs.office.colleagues(person) } else { [] }
  width = row.size
  for n in 0..width {
    var sums: Tile = [seat.cost; lanes]
    for Colleague { person, trips } in colleagues {
      sums = with_multiple(sums, 0 -% trips, nearest[costs.hub_of[person] * width + n])
    }

    row[n] = sums
  }
}

inline fn Hopes.group(self, standing: Standing, block: Size) -> Size {
  Int(standing) * @width * lanes + block
}

pub inline fn Hopes.desks_in(self, standing: Standing, block: Size) -> [u32] {
  @groups[@group(standing, block)]
}

pub inline fn Hopes.get(self, desk: Size, block: Size) -> i32 {
  @by_desk[desk * @width + block / lanes][block % lanes]
}

// Returns, for 16 blocks, a bound on the saving of any swap between this desk and one there that
// has the given standing.
pub inline fn Hopes.bounds(self, desk: Size, seat: Seat, standing: Standing, n: Size) -> Tile {
  with_multiple(
    @by_desk[desk * @width + n],
    1,
    @highest[@group(standing, seat.hub / lanes) * @width + n],
  )
}

// Records the highest hope in block `to` among a group's desks. It only rises by itself, so
// whoever goes through a group can keep the bounds tight by this.
pub inline fn Hopes.set_highest(edit self, standing: Standing, block: Size, to: Size, hope: i32) {
  @highest[@group(standing, to) * @width + block / lanes][block % lanes] = hope
}

inline fn Hopes.raise_highest(edit self, desk: Size, seat: Seat) {
  (block, width) = (seat.hub / lanes, @width)
  var at = @group(seat.standing, 0) * width + block / lanes
  for tile in @by_desk.chunk(desk, width) {
    for hope in tile {
      @highest[at][block % lanes] = max(@highest[at][block % lanes], hope)
      at += width
    }
  }
}

// Brings the hopes up to date, once `plan` and `costs` have swapped two desks. `before` has the
// seats that they had. It passes on each desk, apart from fixed ones, whose swaps may have changed.
pub simd fn Hopes.follow_swap(
  edit self,
  plan: Plan,
  costs: Costs,
  before: [(Size, Seat); 2],
  note_change: fn(Size),
) {
  for (desk, old_seat) in before {
    edit group = @groups[@group(old_seat.standing, old_seat.hub / lanes)]
    _ = group.swap_remove(
      group.find(u32(desk)) else panic("a desk that isn't fixed is in its group")
    )
  }

  for (desk, _) in before {
    seat = costs.seats[desk]
    @groups[@group(seat.standing, seat.hub / lanes)].push(u32(desk))
    find_hopes(costs, @nearest, desk, edit @by_desk.chunk(desk, @width))
    @raise_highest(desk, seat)
    note_change(desk)
  }

  // A swap within a hub makes no difference to anyone else's gains.
  [(a, at_a), (b, at_b)] = before
  if at_a.hub == at_b.hub { return }
  for (from, to) in [(at_a, at_b), (at_b, at_a)] {
    mover = from.person else continue
    for Colleague { person, trips } in costs.office.colleagues(mover) {
      desk = plan.desk_of[person]
      seat = costs.seats[desk]
      if seat.standing is :fixed or desk == a or desk == b { continue }
      further = costs.office.distances.change(from.hub, to.hub, seat.hub)
      for n, edit hopes in @by_desk.chunk(desk, @width) {
        (was, now) = (copy @nearest[from.hub * @width + n], copy @nearest[to.hub * @width + n])
        for k in 0..lanes {
          hopes[k] = hopes[k] +% trips *% (further -% now[k] +% was[k])
        }
      }

      @raise_highest(desk, seat)
      note_change(desk)
    }
  }
}
