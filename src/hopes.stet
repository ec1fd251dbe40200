// Bounds on the savings of swaps. A swap can't save more than its two occupants' hopes add up to
// (hope_table.stet), so they show which swaps are worth scoring again after people have moved.
import masks
import ./costs { Costs, Seat, Standing, is_seat }
import ./floor_plan { max_length }
import ./hope_table { HopeTable }
import ./packs { Pack, Packs, group_number }
import ./plan { Plan, is_swap }
import ./tiles { Tile, each_bit, each_lane, higher, highest_in, lanes, take_highest, with_multiple }

// No hope is lower than this.
const no_hope: i32 = -max_length

// Each of the tables has rows of `width` tiles, with a lane for each block.
//
// A desk is *idle* if it's empty, or its occupant makes no trips. Its hopes are all zero, and a
// swap of two such desks makes no difference, so those are left out of everything here.
pub type Hopes {
  pub readonly table: HopeTable,
  packs: Packs,
  width: Size,
  // By group: at least the highest hope among its desks that aren't idle.
  highest_from: List<Tile>,
  highest_to: List<Tile>,  // The same, by standing and the block that's hoped for.
}
  claim @packs.are_for(@table.plan)

// What one thread needs for `each_rival`. The highest hopes only rise as people move, so it also
// notes those that it found to be lower, for `tighten`.
pub type Scan { bounds: List<Tile> = [], lower: List<Highest> = [] }
type Highest { standing: Standing, from: Size, to: Size, hope: i32 }

pub fn Scan.new() -> Scan { Scan {} }

pub simd fn Hopes.new(costs: Costs, take packs: Packs) -> Hopes {
  proved require packs.are_for(costs.plan)
  claim identical(result.table.plan, costs.plan)

  table = HopeTable(costs)
  width = table.nearest.width

  highest = List<Tile>.filled(2 * width * lanes * width, [no_hope; lanes])
  var hopes = Hopes { table, packs, width, highest_from: highest, highest_to: highest }

  for desk, seat in costs.seats {
    if seat.standing is not :fixed { hopes.raise_highest(desk, seat) }
  }

  hopes
}

// Returns a bound on the saving of any swap between this desk and one with the given standing.
pub inline fn Hopes.bound(self, desk: Size, seat: Seat, standing: Standing) -> i32 {
  var highest: Tile = [i32.min_value(); lanes]
  for n in 0..@width {
    highest = higher(highest, @bounds_by_block(desk, seat, standing, n))
  }

  highest_in(highest)
}

inline fn Hopes.bounds_by_block(self, desk: Size, seat: Seat, standing: Standing, n: Size) -> Tile {
  theirs = copy @highest_to[group_number(standing, seat.hub / lanes) * @width + n]
  if seat.trips == 0 { return theirs }
  with_multiple(@table.tile(desk, n), 1, higher(theirs, [0; lanes]))
}

// Passes `visit` each desk with the given standing whose swap with this one might save `least`,
// roughly the likeliest first, and the sum of the two occupants' gains. `visit` returns the least
// that's still of interest.
pub inline fn Hopes.each_rival(
  self,
  edit scan: Scan,
  costs: Costs,
  desk: Size,
  standing: Standing,
  take least: i32,
  visit: fn(Size, i32) -> i32,
) {
  seat = costs.seats[desk]
  own_block = seat.hub / lanes

  // Hopes leave this out.
  detour = seat.spur - @table.nearest.shortest_spurs[own_block][seat.hub % lanes]
  scan.bounds.clear()
  for n in 0..@width { scan.bounds.push(@bounds_by_block(desk, seat, standing, n)) }
  while take_highest(edit scan.bounds, least) is some(block) {
    if block >= costs.office.distances.block_count { continue }
    own_hope = @table.get(desk, block)
    var own_costs: Tile = [0; lanes], has_costs = false, highest: Tile = [no_hope; lanes]
    for pack in @packs.group(standing, block) {
      // Every hope is within this range, so a need beyond it compares the same as one at its edge.
      needed = i32((Int(least) - own_hope).clamp(no_hope, max_length + 1))
      theirs = @hopes_in(pack, own_block, needed)
      for k in 0..lanes {
        highest[k] = max(highest[k], if pack.trips[k] == 0 { no_hope } else { theirs[k] })
      }

      if highest_in(theirs) < needed { continue }
      if not has_costs {
        (own_costs, has_costs) = (costs.tile(seat.person, block), true)
      }

      own = pack.gains(seat, own_costs)
      var bounds: Tile = [0; lanes]
      for k in 0..lanes {
        counts =
          (i32(k) < pack.count) & ((seat.trips | pack.trips[k]) != 0) & (pack.desks[k] != u32(desk))
        bounds[k] = if counts {
          own[k] +% theirs[k] -% pack.trips[k] *% detour
        } else {
          i32.min_value()
        }
      }

      // The likeliest often rules out the rest.
      var left = [bounds]
      first = take_highest(edit left, least) else continue
      likeliest = own[first] + costs.gain(pack.desks[first], desk)
      if likeliest >= least { least = visit(pack.desks[first], likeliest) }
      each_bit(
        masks.bitmask_x16(k => (left[0][k] >= least) & (left[0][k] != i32.min_value())),
        k => {
          gains = own[k] + costs.gain(pack.desks[k], desk)
          if gains >= least { least = visit(pack.desks[k], gains) }
        },
      )
    }

    known = @highest_to[group_number(standing, own_block) * @width + block / lanes][block % lanes]
    hope = highest_in(highest)
    if hope < known {
      scan.lower.push(Highest { standing, from: block, to: own_block, hope })
    }
  }
}

// This has to come before the next swap.
pub inline fn Hopes.tighten(edit self, edit scan: Scan) {
  for Highest { standing, from, to, hope } in scan.lower { @set_highest(standing, from, to, hope) }
  scan.lower.clear()
}

// Returns at least each desk's hope in the block. It's only looked up if it could be `needed`.
inline fn Hopes.hopes_in(self, pack: Pack, block: Size, needed: i32) -> Tile {
  var hopes = pack.best_hopes
  for k in 0..lanes {
    hopes[k] = if i32(k) < pack.count { hopes[k] } else { no_hope }
  }

  each_lane(
    k => (i32(k) < pack.count) & (pack.trips[k] != 0) & (pack.best_hopes[k] >= needed),
    k => { hopes[k] = @table.get(pack.desks[k], block) },
  )

  hopes
}

inline fn Hopes.set_highest(edit self, standing: Standing, from: Size, to: Size, hope: i32) {
  @highest_from[group_number(standing, from) * @width + to / lanes][to % lanes] = hope
  @highest_to[group_number(standing, to) * @width + from / lanes][from % lanes] = hope
}

inline fn Hopes.raise_highest(edit self, desk: Size, seat: Seat) {
  proved require @packs.has(desk, seat)
  claim identical(@table.plan, old @table.plan)

  if seat.trips == 0 { return }
  block = seat.hub / lanes
  var tops: Tile = [no_hope; lanes]
  for n in 0..@width {
    hopes = @table.tile(desk, n)
    highest = copy @highest_from[group_number(seat.standing, block) * @width + n]
    tops = higher(tops, hopes)
    each_lane(
      k => hopes[k] > highest[k],
      k => @set_highest(seat.standing, block, n * lanes + k, hopes[k]),
    )
  }

  @packs.set_best_hope(desk, seat, highest_in(tops))
}

// Brings the hopes up to date, once `plan` and `costs` have swapped two desks. `before` has the
// seats that they had. It passes on each desk, apart from fixed ones, whose swaps may have changed.
pub simd fn Hopes.follow_swap(
  edit self,
  plan: Plan,
  costs: Costs,
  before: [(Size, Seat); 2],
  note_change: fn(Size),
) {
  proved require is_swap(@table.plan, plan, before[0].0, before[1].0), identical(costs.plan, plan)
  proved require is_seat(@table.plan, before[0].0, before[0].1),
    is_seat(@table.plan, before[1].0, before[1].1)
  claim identical(@table.plan, plan)

  @packs.follow_swap(@table.plan, costs, before)
  for desk in @table.follow_swap(plan, costs, before[0].0, before[1].0) {
    @raise_highest(desk, costs.seats[desk])
    note_change(desk)
  }
}
