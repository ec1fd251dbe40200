// The most that each desk's occupant could gain by going to each block of hubs: their *hope* there.
//
// That's a coarse version of the product in costs.stet, which puts every desk of a block as near to
// each colleague as the nearest one is. A swap can't save more than its two occupants' hopes add up
// to, so they show which swaps are worth scoring again after people have moved.
import masks
import parallel
import ./costs { Costs, Seat, Standing, with_multiple }
import ./distances { Distances, Spur }
import ./floor_plan { max_length }
import ./office { Colleague }
import ./plan { Plan }
import ./routes { Tile, lanes }

// No hope is lower than this.
const no_hope: i32 = -max_length

// The desks of a block that have one standing make up a *group*. Fixed desks aren't in any. Each of
// the tables has rows of `width` tiles, with a lane for each block.
pub type Hopes {
  pub readonly width: Size,
  nearest: List<Tile>,  // By hub: the walk to the block's nearest desk.
  by_desk: List<Tile>,
  best: List<i32>,  // By desk: its highest hope anywhere.
  groups: List<Group>,
  highest_from: List<Tile>,  // By group: at least the highest hope of those with trips.
  highest_to: List<Tile>,    // The same, by standing and the block that's hoped for.
  found: List<Rival>,        // Scratch space for `rivals`.
}

pub data Rival { desk: u32, hope: i32 }

// Desks are idle if they're empty, or their occupants make no trips. Their hopes are all zero.
data Group { busy: List<u32> = [], idle: List<u32> = [] }

inline fn Group.list_for(self, seat: Seat) -> edit List<u32> {
  if seat.trips == 0 { @idle } else { @busy }
}

pub fn Hopes.new(costs: Costs) -> Hopes {
  distances = costs.office.distances
  width = distances.block_count.ceil_div(lanes)
  nearest = nearest_desks(distances, width)
  var by_desk = List<Tile>.filled(costs.seats.size * width, [0; lanes])
  parallel.each_index(costs.seats.size, desk => {
    find_hopes(costs, nearest, desk, edit by_desk.chunk(desk, width))
  })

  group_count = 2 * width * lanes
  var hopes = Hopes {
    width,
    nearest,
    by_desk,
    best: List.filled(costs.seats.size, 0),
    found: List.filled(costs.seats.size, Rival { desk: 0, hope: 0 }),
    groups: List.filled(group_count, Group {}),
    highest_from: List<Tile>.filled(group_count * width, [no_hope; lanes]),
    highest_to: List<Tile>.filled(group_count * width, [no_hope; lanes]),
  }

  for desk, seat in costs.seats {
    if seat.standing is not :fixed { hopes.add(desk, seat) }
  }

  hopes
}

fn nearest_desks(distances: Distances, width: Size) -> List<Tile> {
  var shortest_spurs = List<Tile>.filled(distances.block_count, [max_length; lanes])
  for Spur { hub, length } in distances.spurs {
    edit shortest = shortest_spurs[hub / lanes][hub % lanes]
    shortest = min(shortest, length)
  }

  var nearest = List<Tile>.filled(distances.hub_count() * width, [0; lanes])
  parallel.each_index(distances.hub_count(), hub => {
    find_nearest(distances, u32(hub), shortest_spurs, edit nearest.chunk(hub, width))
  })

  nearest
}

simd fn find_nearest(distances: Distances, hub: u32, shortest_spurs: [Tile], edit row: [Tile]) {
  for block, spurs in shortest_spurs {
    tile = distances.tile(hub, block)
    var nearest: i32 = max_length
    for k in 0..lanes { nearest = min(nearest, tile[k] +% spurs[k]) }
    row[block / lanes][block % lanes] = nearest
  }
}

simd fn find_hopes(costs: Costs, nearest: [Tile], desk: Size, edit row: [Tile]) {
  seat = costs.seats[desk]
  colleagues = if seat.person is some(person) { costs.office.colleagues(person) } else { [] }
  width = row.size
  for n in 0..width {
    var sums: Tile = [seat.cost; lanes]
    for Colleague { person, trips } in colleagues {
      sums = with_multiple(sums, 0 -% trips, nearest[costs.hub_of[person] * width + n])
    }

    row[n] = sums
  }
}

inline fn Hopes.row(self, standing: Standing, block: Size) -> Size {
  Int(standing) * @width * lanes + block
}

inline fn Hopes.get(self, desk: Size, block: Size) -> i32 {
  @by_desk[desk * @width + block / lanes][block % lanes]
}

// Returns, for 16 blocks, a bound on the saving of any swap between this desk and one there that
// has the given standing. It leaves out swaps of two idle desks, which make no difference.
pub inline fn Hopes.bounds(self, desk: Size, seat: Seat, standing: Standing, n: Size) -> Tile {
  var bounds = @highest_to[@row(standing, seat.hub / lanes) * @width + n]
  if seat.trips == 0 { return bounds }
  own = copy @by_desk[desk * @width + n]
  for k in 0..lanes { bounds[k] = own[k] +% max(bounds[k], 0) }
  bounds
}

// Returns the desks in a group whose swaps with this one might save `least`, each with its hope in
// this desk's block.
pub inline fn Hopes.rivals(
  edit self,
  desk: Size,
  seat: Seat,
  standing: Standing,
  block: Size,
  least: Int,
) -> edit [Rival] {
  (own_block, needed) = (seat.hub / lanes, least - @get(desk, block))
  group = @groups[@row(standing, block)]

  // Most desks are ruled out without a look at their rows. Neither loop has a branch to mispredict.
  var hopeful: Size = 0, count: Size = 0, highest = no_hope
  for other in group.busy {
    @found[hopeful].desk = other
    hopeful += Int(@best[other] >= needed)
    highest = max(highest, if @best[other] >= needed { no_hope } else { @best[other] })
  }

  for at in 0..hopeful {
    other = @found[at].desk
    hope = @get(other, own_block)
    @found[count] = Rival { desk: other, hope }
    count += Int(hope >= needed)
    highest = max(highest, hope)
  }

  if seat.trips != 0 and needed <= 0 {
    for other in group.idle {
      @found[count] = Rival { desk: other, hope: 0 }
      count += 1
    }
  }

  // The highest hopes only rise as people move, and this is a chance to bring one down.
  if highest
      < @highest_from[@row(standing, block) * @width + own_block / lanes][own_block % lanes] {
    @set_highest(standing, block, own_block, highest)
  }

  @found[..count]
}

inline fn Hopes.set_highest(edit self, standing: Standing, from: Size, to: Size, hope: i32) {
  @highest_from[@row(standing, from) * @width + to / lanes][to % lanes] = hope
  @highest_to[@row(standing, to) * @width + from / lanes][from % lanes] = hope
}

simd fn Hopes.add(edit self, desk: Size, seat: Seat) {
  @groups[@row(seat.standing, seat.hub / lanes)].list_for(seat).push(u32(desk))
  if seat.trips != 0 { @raise_highest(desk, seat) }
}

inline fn Hopes.raise_highest(edit self, desk: Size, seat: Seat) {
  block = seat.hub / lanes
  var tops: Tile = [no_hope; lanes]
  for n in 0..@width {
    hopes = copy @by_desk[desk * @width + n]
    for k in 0..lanes { tops[k] = max(tops[k], hopes[k]) }
    highest = copy @highest_from[@row(seat.standing, block) * @width + n]
    var higher = u64(masks.bitmask_x16(k => hopes[k] > highest[k]))
    while higher != 0 {
      k = masks.first_set_bit(higher)
      @set_highest(seat.standing, block, n * lanes + k, hopes[k])
      higher = masks.clear_first_set_bit(higher)
    }
  }

  var best = no_hope
  for k in 0..lanes { best = max(best, tops[k]) }
  @best[desk] = best
}

// Brings the hopes up to date, once `plan` and `costs` have swapped two desks. `before` has the
// seats that they had. It passes on each desk, apart from fixed ones, whose swaps may have changed.
pub simd fn Hopes.follow_swap(
  edit self,
  plan: Plan,
  costs: Costs,
  before: [(Size, Seat); 2],
  note_change: fn(Size),
) {
  for (desk, old_seat) in before {
    edit list = @groups[@row(old_seat.standing, old_seat.hub / lanes)].list_for(old_seat)
    _ = list.swap_remove(list.find(u32(desk)) else panic("a desk that can swap is in its group"))
    find_hopes(costs, @nearest, desk, edit @by_desk.chunk(desk, @width))
    @add(desk, costs.seats[desk])
    note_change(desk)
  }

  // A swap within a hub makes no difference to anyone else's gains.
  [(a, at_a), (b, at_b)] = before
  if at_a.hub == at_b.hub { return }
  for (from, to) in [(at_a, at_b), (at_b, at_a)] {
    mover = from.person else continue
    for Colleague { person, trips } in costs.office.colleagues(mover) {
      desk = plan.desk_of[person]
      seat = costs.seats[desk]
      if seat.standing is :fixed or desk == a or desk == b { continue }
      further = costs.office.distances.change(from.hub, to.hub, seat.hub)
      for n, edit hopes in @by_desk.chunk(desk, @width) {
        (was, now) = (copy @nearest[from.hub * @width + n], copy @nearest[to.hub * @width + n])
        for k in 0..lanes {
          hopes[k] = hopes[k] +% trips *% (further -% now[k] +% was[k])
        }
      }

      @raise_highest(desk, seat)
      note_change(desk)
    }
  }
}
