// Bounds on the savings of swaps. A swap can't save more than its two occupants' hopes add up to
// (hope_table.stet), so they show which swaps are worth scoring again after people have moved.
part proofs/hopes

import ./costs {
  Costs, Seat, Standing, exact_gain, is_cost_tile, is_seat, saving_fits, saving_from_gains,
  sitter_at, standing_at, swap_moves_sitters, trips_of,
}
import ./floor_plan { max_length }
import ./highest { Highest, no_hope }
import ./hope_table { HopeTable, can_swap, hope_covers_gain, is_unmoved }
import ./packs { Pack, Packs, block_of, gains_are_exact, group_is_for_plan, is_in_group }
import ./plan { Plan, is_swap }
import ./tiles { Lanes, Tile, higher, highest_in, lane_at, lanes, take_highest, with_multiple }
import ./walking { true_saving }

// A desk is *idle* if it's empty, or its occupant makes no trips. Its hopes are all zero, and a
// swap of two such desks makes no difference, so those are left out of everything here.
pub type Hopes { pub readonly table: HopeTable, packs: Packs, highest: Highest }
  claim @packs.are_for(@table.plan)
  claim every desk in 0..@table.plan.occupant.size { is_bounded(@table, @packs, @highest, desk) }

// What one thread needs for `each_rival`. The highest hopes only rise as people move, so it also
// notes those that it found to be lower, for `tighten`.
pub type Scan { bounds: List<Tile> = [], lower: List<Lower> = [] }
type Lower { standing: Standing, from: Size, to: Size, hope: i32 }

pub fn Scan.new() -> Scan { Scan {} }

pub spec fn Scan.is_clear(self) -> Bool { @lower.size == 0 }

pub spec fn Scan.is_for(self, table: HopeTable) -> Bool {
  every lower in @lower { lower.holds(table) }
}

// Whether `rival` has this standing, and its swap with the desk makes a difference.
pub spec fn is_rival(plan: Plan, desk: Size, standing: Standing, rival: Size) -> Bool {
  rival < plan.occupant.size
    and rival != desk
    and standing_at(plan, rival) == standing
    and saving_of(plan, desk, rival) != 0
}

pub spec fn saving_of(plan: Plan, a: Size, b: Size) -> Int {
  true_saving(plan.office, plan.desk_of, a, b)
}

pub simd fn Hopes.new(costs: Costs, take packs: Packs) -> Hopes {
  proved require packs.are_for(costs.plan)
  claim identical(result.table.plan, costs.plan)

  table = HopeTable(costs)
  var highest = Highest(table.nearest.width)
  for desk, seat in costs.seats {
    invariant packs.are_for(costs.plan),
      every done in 0..desk { is_bounded(table, packs, highest, done) }

    if seat.standing is not :fixed { raise_bounds(table, desk, seat, edit packs, edit highest) }
  }

  Hopes { table, packs, highest }
}

// Returns a bound on the saving of any swap between this desk and one with the given standing.
pub inline fn Hopes.bound(self, desk: Size, seat: Seat, standing: Standing) -> i32 {
  spec plan = @table.plan
  proved require can_swap(plan, desk), is_seat(plan, desk, seat), standing is not :fixed
  claim every rival in 0..plan.occupant.size {
    if is_rival(plan, desk, standing, rival) { saving_of(plan, desk, rival) <= result }
  }

  var tops: Tile = [i32.min_value(); lanes]
  for n in 0..@table.nearest.width {
    invariant every rival in 0..plan.occupant.size {
      if is_rival(plan, desk, standing, rival) and block_of(plan, rival) / lanes < n {
        saving_of(plan, desk, rival) <= tops[block_of(plan, rival) % lanes]
      }
    }

    tops = higher(tops, @bounds_by_block(desk, seat, standing, n))
  }

  highest_in(tops)
}

inline fn Hopes.bounds_by_block(self, desk: Size, seat: Seat, standing: Standing, n: Size) -> Tile {
  spec plan = @table.plan
  proved require can_swap(plan, desk),
    is_seat(plan, desk, seat),
    standing is not :fixed,
    n < @table.nearest.width
  claim every rival in 0..plan.occupant.size {
    if is_rival(plan, desk, standing, rival) and block_of(plan, rival) / lanes == n {
      saving_of(plan, desk, rival) <= result[block_of(plan, rival) % lanes]
    }
  } by {
    hopes_cover_saving(@table, desk, rival)
  }

  theirs = @highest.tile(standing, n, seat.hub / lanes)
  if seat.trips == 0 { return theirs }
  with_multiple(@table.tile(desk, n), 1, higher(theirs, [0; lanes]))
}

// Looks through one desk's swaps, for `each_rival`.
pub trait Judge {
  spec is_for(self, plan: Plan, desk: Size) -> Bool
  spec has_seen(self, rival: Size) -> Bool

  // It's for the same things, has seen all that it had, and asks for no less.
  spec carries_on(self, earlier: Self) -> Bool

  // The least saving that's still of interest.
  least(self) -> Int

  // `gains` is the sum of the two occupants' gains.
  see(edit self, costs: Costs, desk: Size, rival: Size, gains: i32)
    proved require @is_for(costs.plan, desk), rival != desk, rival < costs.seats.size
    proved require gains
      == exact_gain(costs.plan, desk, rival) + exact_gain(costs.plan, rival, desk)
    claim @carries_on(old self), @has_seen(rival)
}

// The judge has seen the swap, or else it saves too little to be of interest.
spec fn is_judged<J: Judge>(judge: J, plan: Plan, desk: Size, rival: Size) -> Bool {
  judge.has_seen(rival) or saving_of(plan, desk, rival) < judge.least()
}

// Shows the judge each desk with the given standing whose swap with this one might be of interest,
// roughly the likeliest first.
pub inline fn Hopes.each_rival<J: Judge>(
  self,
  edit scan: Scan,
  costs: Costs,
  desk: Size,
  standing: Standing,
  edit judge: J,
) {
  spec plan = @table.plan
  proved require can_scan(self, costs, desk, standing),
    judge.is_for(plan, desk),
    scan.is_for(@table)
  claim judge.carries_on(old judge), scan.is_for(@table)
  claim every rival in 0..plan.occupant.size {
    if is_rival(plan, desk, standing, rival) { is_judged(judge, plan, desk, rival) }
  } by {
    saving_fits(plan, desk, rival)
  }

  seat = costs.seats[desk]
  own_block = seat.hub / lanes
  scan.bounds.clear()
  for n in 0..@table.nearest.width {
    invariant scan.bounds.size == n,
      every rival in 0..plan.occupant.size {
        if is_rival(plan, desk, standing, rival) and block_of(plan, rival) / lanes < n {
          saving_of(plan, desk, rival) <= lane_at(scan.bounds, block_of(plan, rival))
        }
      }

    scan.bounds.push(@bounds_by_block(desk, seat, standing, n))
  }

  while take_highest(edit scan.bounds, judge.least()) is some(block) {
    invariant judge.carries_on(old judge), scan.is_for(@table)
    invariant every rival in 0..plan.occupant.size {
      if is_rival(plan, desk, standing, rival) {
        is_judged(judge, plan, desk, rival)
          or saving_of(plan, desk, rival) <= lane_at(scan.bounds, block_of(plan, rival))
      }
    }

    if block >= costs.office.distances.block_count { continue }
    hope = @scan_group(costs, desk, seat, standing, block, edit judge)
    if hope < @highest.get(standing, block, own_block) {
      scan.lower.push(Lower { standing, from: block, to: own_block, hope })
    }
  }
}

// Does that for one group, and returns a bound on its hopes for this desk's block.
inline fn Hopes.scan_group<J: Judge>(
  self,
  costs: Costs,
  desk: Size,
  seat: Seat,
  standing: Standing,
  block: Size,
  edit judge: J,
) -> i32 {
  spec plan = @table.plan
  proved require can_scan(self, costs, desk, standing),
    judge.is_for(plan, desk),
    is_seat(plan, desk, seat)
  proved require block < costs.office.distances.block_count
  claim judge.carries_on(old judge),
    is_group_bound(@table, standing, block, block_of(plan, desk), result)
  claim every rival in 0..plan.occupant.size {
    if is_rival(plan, desk, standing, rival) and block_of(plan, rival) == block {
      is_judged(judge, plan, desk, rival)
    }
  }

  (own_block, own_hope) = (seat.hub / lanes, @table.get(desk, block))
  group = @packs.group(standing, block)
  proof group_is_for_plan(@packs, plan, standing, block, group)
  var own_costs: Tile = [0; lanes], apart: Tile = [0; lanes], has_costs = false
  var tops: Tile = [no_hope; lanes]
  for n, pack in group {
    invariant judge.carries_on(old judge),
      every done in group[..n] { is_pack_judged(judge, plan, desk, done) }
    invariant if has_costs {
      is_cost_tile(plan.office, plan.desk_of, sitter_at(plan, desk), block, own_costs)
        and are_apart(plan, desk, block, apart)
    }

    invariant every k in 0..lanes {
      no_hope <= tops[k] <= max_length and every done in group[..n] {
        if k < done.count and done.trips[k] != 0 {
          @table.hope(done.desks[k], own_block) <= tops[k]
        }
      }
    }

    // Every hope is within this range, so a need beyond it compares the same as one at its edge.
    needed = i32((judge.least() - own_hope).clamp(no_hope, max_length + 1))
    theirs = @hopes_in(pack, own_block, needed)
    for k in 0..lanes {
      tops[k] = max(tops[k], if pack.trips[k] == 0 { no_hope } else { theirs[k] })
    }

    prove every k in 0..lanes {
      if k < pack.count and pack.desks[k] != desk {
        saving_of(plan, desk, pack.desks[k]) <= own_hope + theirs[k]
      }
    } by {
      hopes_cover_saving(@table, desk, pack.desks[k])
    }

    if highest_in(theirs) < needed { continue }
    if not has_costs {
      (own_costs, has_costs) = (costs.tile(seat.person, block), true)
      apart = costs.office.distances.tile(seat.hub, block)
    }

    proof gains_are_exact(plan, desk, seat, standing, block, own_costs, pack)
    own = pack.gains(seat, own_costs)
    proof level_swaps_save_nothing(plan, desk, seat, standing, block, apart, pack)
    show_pack(
      costs,
      desk,
      seat,
      pack,
      own,
      @bounds_by_lane(desk, seat, pack, apart, own, theirs),
      edit judge,
    )
  }

  highest_in(tops)
}

// Returns at least each desk's hope in the block. It's only looked up if it could be `needed`.
inline fn Hopes.hopes_in(self, pack: Pack, block: Size, needed: i32) -> Tile {
  proved require block < @table.nearest.width * lanes
  proved require every k in 0..lanes {
    if k < pack.count {
      can_swap(@table.plan, pack.desks[k])
        and @packs.members[pack.desks[k]] is some(member)
        and member.best_hope == pack.best_hopes[k]
        and member.trips == pack.trips[k]
    }
  }

  claim are_hopes(@table, pack, block, result)

  var hopes = pack.best_hopes
  for k in 0..lanes {
    hopes[k] = if i32(k) < pack.count { hopes[k] } else { no_hope }
  }

  var likely =
    Lanes.of(k => (i32(k) < pack.count) & (pack.trips[k] != 0) & (pack.best_hopes[k] >= needed))
  while likely.take_first() is some(k) {
    invariant are_hopes(@table, pack, block, hopes),
      every lane in 0..lanes { lane < pack.count or not likely.has(lane) }

    hopes[k] = @table.get(pack.desks[k], block)
  }

  hopes
}

// Returns a bound on each swap with the pack, given this desk's `own` gains and the pack's hopes.
// `apart` has the distances from its hub to those of the pack's block.
inline fn Hopes.bounds_by_lane(
  self,
  desk: Size,
  seat: Seat,
  pack: Pack,
  apart: Tile,
  own: Tile,
  theirs: Tile,
) -> Tile {
  spec plan = @table.plan
  proved require can_swap(plan, desk),
    is_seat(plan, desk, seat),
    are_own_gains(plan, desk, pack, own)
  proved require are_hopes(@table, pack, block_of(plan, desk), theirs)
  proved require saves_nothing_if_level(plan, desk, seat, pack, apart)
  claim every k in 0..lanes { is_lane_bound(plan, desk, pack, k, result[k]) } by {
    if k < pack.count and pack.desks[k] != desk { hopes_cover_saving(@table, desk, pack.desks[k]) }
  }

  // Hopes leave this out.
  detour = seat.spur - @table.nearest.shortest_spurs[seat.hub / lanes][seat.hub % lanes]
  prove detour == @table.detour(desk)
  var bounds: Tile = [0; lanes]
  for k in 0..lanes {
    counts = (i32(k) < pack.count)
      & ((seat.trips != 0) | (pack.trips[k] != 0))
      & (pack.desks[k] != u32(desk))
      & (not is_level(seat, pack, apart, k))
    bounds[k] = if counts {
      own[k] +% theirs[k] -% pack.trips[k] *% detour
    } else {
      i32.min_value()
    }
  }

  bounds
}

// Whether the two desks are off the same place, with equal spurs or equally busy occupants. Such a
// swap makes no difference, and a coarse floor plan has too many of them to score one at a time.
inline fn is_level(seat: Seat, pack: Pack, apart: Tile, k: Size) -> Bool {
  proved require k < lanes

  (apart[pack.hubs[k] % lanes] == 0)
    & ((pack.spurs[k] == seat.spur) | (pack.trips[k] == seat.trips))
}

inline fn show_pack<J: Judge>(
  costs: Costs,
  desk: Size,
  seat: Seat,
  pack: Pack,
  own: Tile,
  bounds: Tile,
  edit judge: J,
) {
  spec plan = costs.plan
  proved require desk < costs.seats.size, is_seat(plan, desk, seat)
  proved require judge.is_for(plan, desk), are_own_gains(plan, desk, pack, own)
  proved require every k in 0..lanes { is_lane_bound(plan, desk, pack, k, bounds[k]) }
  claim judge.carries_on(old judge), is_pack_judged(judge, plan, desk, pack)

  // The likeliest often rules out the rest.
  var left = [bounds]
  first = take_highest(edit left, judge.least()) else return
  show(costs, desk, seat, pack.desks[first], own[first], edit judge)
  least = i32(max(judge.least(), i32.min_value() + 1))
  var likely = Lanes.of(k => left[0][k] >= least)
  while likely.take_first() is some(lane) {
    invariant judge.carries_on(old judge)
    invariant every k in 0..lanes {
      if likely.has(k) {
        bounds[k] != i32.min_value()
      } else {
        is_lane_judged(judge, plan, desk, pack, k)
      }
    }

    show(costs, desk, seat, pack.desks[lane], own[lane], edit judge)
  }
}

inline fn show<J: Judge>(
  costs: Costs,
  desk: Size,
  seat: Seat,
  rival: Size,
  own_gain: i32,
  edit judge: J,
) {
  proved require desk < costs.seats.size, is_seat(costs.plan, desk, seat)
  proved require judge.is_for(costs.plan, desk),
    rival != desk,
    own_gain == exact_gain(costs.plan, desk, rival)
  claim judge.carries_on(old judge), is_judged(judge, costs.plan, desk, rival)

  gains = own_gain + costs.gain(rival, proof_only(desk), seat)
  proof saving_from_gains(costs.plan, desk, rival)
  if gains >= judge.least() { judge.see(costs, desk, rival, gains) }
}

// This has to come before the next swap.
pub inline fn Hopes.tighten(edit self, edit scan: Scan) {
  proved require scan.is_for(@table)
  claim identical(@table, old @table), scan.is_clear()

  for Lower { standing, from, to, hope } in scan.lower {
    invariant every desk in 0..@table.plan.occupant.size {
      is_bounded(@table, @packs, @highest, desk)
    }

    @highest.set(standing, from, to, hope)
  }

  scan.lower.clear()
}

inline fn raise_bounds(
  table: HopeTable,
  desk: Size,
  seat: Seat,
  edit packs: Packs,
  edit highest: Highest,
) {
  proved require can_swap(table.plan, desk),
    is_seat(table.plan, desk, seat),
    packs.are_for(table.plan)
  claim packs.are_for(table.plan)
  claim every other in 0..table.plan.occupant.size {
    if other == desk or is_bounded(table, old packs, old highest, other) {
      is_bounded(table, packs, highest, other)
    }
  }

  if seat.trips == 0 { return packs.set_best_hope(desk, seat, 0) }
  block = seat.hub / lanes
  var tops: Tile = [no_hope; lanes]
  for n in 0..table.nearest.width {
    invariant highest.is_at_least(old highest),
      every k in 0..lanes { no_hope <= tops[k] <= max_length }
    invariant every to in 0..n * lanes {
      table.hope(desk, to) <= min(Int(tops[to % lanes]), highest.hope(seat.standing, block, to))
    }

    hopes = table.tile(desk, n)
    tops = higher(tops, hopes)
    highest.raise(seat.standing, block, n, hopes)
  }

  packs.set_best_hope(desk, seat, highest_in(tops))
}

// Brings the hopes up to date, once `plan` and `costs` have swapped two desks. `before` has the
// seats that they had. Returns each desk, apart from fixed ones, whose swaps may have changed.
pub simd fn Hopes.follow_swap(
  edit self,
  plan: Plan,
  costs: Costs,
  before: [(Size, Seat); 2],
) -> List<Size> {
  spec a = before[0].0
  spec b = before[1].0
  spec earlier = old @table.plan
  proved require is_swap(earlier, plan, a, b), identical(costs.plan, plan)
  proved require is_seat(earlier, a, before[0].1), is_seat(earlier, b, before[1].1)
  claim identical(@table.plan, plan),
    result.has(a),
    result.has(b),
    keeps_other_savings(earlier, plan, result)

  proof swap_moves_sitters(earlier, plan, a, b)
  @packs.follow_swap(@table.plan, costs, before)
  changed = @table.follow_swap(plan, costs, before[0].0, before[1].0)
  for n, desk in changed {
    invariant every other in 0..plan.occupant.size {
      changed[n..].has(other) or is_bounded(@table, @packs, @highest, other)
    }

    raise_bounds(@table, desk, costs.seats[desk], edit @packs, edit @highest)
  }

  prove every c in 0..plan.occupant.size {
    every d in 0..plan.occupant.size {
      if is_quiet(plan, changed, c) and is_quiet(plan, changed, d) and c != d {
        saving_of(plan, c, d) == saving_of(earlier, c, d)
      }
    }
  } by {
    unmoved_keep_saving(earlier, @table, c, d)
  }

  changed
}

pub spec fn keeps_other_savings(earlier: Plan, plan: Plan, changed: [Size]) -> Bool {
  every a in 0..plan.occupant.size {
    every b in 0..plan.occupant.size {
      if is_quiet(plan, changed, a) and is_quiet(plan, changed, b) and a != b {
        saving_of(plan, a, b) == saving_of(earlier, a, b)
      }
    }
  }
}

spec fn is_quiet(plan: Plan, changed: [Size], desk: Int) -> Bool {
  can_swap(plan, desk) and not changed.has(desk)
}
