// Scores every possible swap, from the whole product of trips and distances.
//
// The desks of one block are scored against those of another at a time. That takes each of their
// occupants' tile for the other block, so every tile of the product is worked out about once, and
// none has to be kept.
part proofs/all_swaps

import parallel
import ./costs {
  Costs, Seat, Standing, cost_fits, desk_cost, exact_gain, exact_overlap, hub_cost, hub_costs_fit,
  is_cost_tile, saving_fits, saving_from_gains, sitter_at, standing_at,
}
import ./floor_plan { max_length }
import ./office { Colleague, trips_with }
import ./packs {
  Pack, Packs, block_of, gains_are_exact, group_is_for_plan, is_group_for, is_in_group,
}
import ./plan { Plan }
import ./tiles { Tile, fits, higher, highest_in, lanes }
import ./walking { true_saving }

// Stands for no swap at all. No saving is this low, since each of the two people gains or loses at
// most `max_length`.
pub const no_saving = i32.min_value()

// A desk's largest savings, apart from zeros, by the standing of the other desk.
pub type PeaksByStanding = [i32; 2]

// Returns each desk's peaks among its swaps with desks in its own block and earlier ones. That
// takes in every swap that moves no fixed person, whether or not it meets their needs.
pub fn peaks(plan: Plan, costs: Costs, packs: Packs) -> List<PeaksByStanding> {
  proved require identical(costs.plan, plan), packs.are_for(plan)
  claim result.size == plan.occupant.size
  claim every desk, found in result {
    standing_at(plan, desk) is :fixed or are_peaks(plan, desk, found)
  }

  // The last blocks take longest, so they go first.
  count = costs.office.distances.block_count
  by_block = parallel.filled_by(count, n => score_block(plan, costs, packs, count - 1 - n))
  var found = List<PeaksByStanding>.filled(costs.seats.size, [no_saving; 2])
  for n, scores in by_block {
    prove are_block_peaks(plan, count - 1 - n, scores)
    for at, (desk, best) in scores {
      invariant every other, known in found {
        standing_at(plan, other) is :fixed
          or block_of(plan, other) < count - n
          or are_peaks(plan, other, known)
      }

      invariant every (done, _) in scores[..at] {
        done < found.size and are_peaks(plan, done, found[done])
      }

      found[desk] = best
    }
  }

  found
}

pub spec fn are_peaks(plan: Plan, desk: Size, found: PeaksByStanding) -> Bool {
  opaque

  every other in 0..plan.occupant.size {
    standing = standing_at(plan, other)
    if standing is not :fixed and block_of(plan, other) <= block_of(plan, desk) {
      is_at_least(plan, desk, other, found[Int(standing)])
    }
  }
}

spec fn is_at_least(plan: Plan, a: Size, b: Size, peak: Int) -> Bool {
  saving = true_saving(plan.office, plan.desk_of, a, b)
  a == b or saving == 0 or saving <= peak
}

// A desk that's being scored, and its largest savings so far in each lane.
type Row { desk: u32, tops: [Tile; 2] = [[no_saving; lanes]; 2] }

// What has to come off the saving for one row's swap with a colleague's desk (`Costs.overlap`).
type Overlap { row: Size, desk: u32, amount: i32 }

// For each pack of a group, what its occupants would gain at each hub of a block.
type Gains = List<[Tile; lanes]>

// Scores the desks of a block against those of that block and the earlier ones.
simd fn score_block(
  plan: Plan,
  costs: Costs,
  packs: Packs,
  block: Size,
) -> List<(u32, PeaksByStanding)> {
  proved require identical(costs.plan, plan),
    packs.are_for(plan),
    block < plan.office.distances.block_count
  claim are_block_peaks(plan, block, result)

  var rows = rows_of_block(costs, packs, block)
  spec first_rows = rows
  overlaps = overlaps_by_block(plan, costs, rows)
  var unsettled_gains: Gains = [], settled_gains: Gains = []
  for other_block in 0..block + 1 {
    invariant every n, row in rows {
      row.desk == first_rows[n].desk and row.covers(plan, other_block)
    }

    (unsettled, settled) =
      (packs.group(:unsettled, other_block), packs.group(:settled, other_block))
    proof group_is_for_plan(packs, plan, :unsettled, other_block, unsettled)
    find_gains(costs, unsettled, block, edit unsettled_gains)
    find_gains(costs, settled, block, edit settled_gains)

    var left = overlaps[other_block][..]
    for number in 0..rows.size {
      invariant every n, row in rows {
        row.desk == first_rows[n].desk and row.covers(plan, other_block + Int(n < number))
      }

      // The overlaps are in the order of the rows, so each row's are at the front of what's left.
      invariant are_overlaps(plan, first_rows, other_block, left, number, first_rows.size)

      var row = rows[number]
      tile = costs.tile(costs.seats[row.desk].person, other_block)
      own_count = left.find_where(overlap => overlap.row != number) else left.size
      own = left[..own_count]
      proof first_row_overlaps(plan, first_rows, other_block, left, number, own_count)
      row.tops[0] =
        score_group(costs, row, :unsettled, other_block, unsettled, tile, unsettled_gains, own)
      row.tops[1] =
        score_group(costs, row, :settled, other_block, settled, tile, settled_gains, own)
      proof covers_one_more_block(plan, rows[number], row, other_block)
      rows[number] = row
      left = left[own_count..]
    }
  }

  found = rows.map(row => (row.desk, [highest_in(row.tops[0]), highest_in(row.tops[1])]))
  prove every n, row in rows {
    found[n].0 == row.desk and are_peaks(plan, row.desk, found[n].1)
  } by {
    peaks_from_tops(plan, row, found[n].1)
  }

  found
}

fn rows_of_block(costs: Costs, packs: Packs, block: Size) -> List<Row> {
  proved require packs.are_for(costs.plan)
  claim every row in result { is_in_block(costs.plan, block, row.desk) }
  claim every desk in 0..costs.seats.size {
    if is_in_block(costs.plan, block, desk) { has_row(result, desk) }
  }

  rows_of_group(costs.plan, packs, :unsettled, block)
    + rows_of_group(costs.plan, packs, :settled, block)
}

fn rows_of_group(
  plan: ProofOnly<Plan>,
  packs: Packs,
  standing: Standing,
  block: Size,
) -> List<Row> {
  proved require packs.are_for(plan), standing is not :fixed
  claim every row in result { is_in_block(plan, block, row.desk) }
  claim every desk in 0..plan.occupant.size {
    if is_in_group(plan, standing, block, desk) { has_row(result, desk) }
  }

  group = packs.group(standing, block)
  var rows = List<Row>()
  for n, pack in group {
    for k in 0..pack.count {
      invariant every row in rows { is_in_block(plan, block, row.desk) }
      invariant every done in group[..n] {
        every j in 0..done.count { has_row(rows, done.desks[j]) }
      }

      invariant every j in 0..k { has_row(rows, pack.desks[j]) }

      rows.push(Row { desk: pack.desks[k] })
    }
  }

  rows
}

inline fn find_gains(costs: Costs, group: [Pack], block: Size, edit gains: Gains) {
  proved require block < costs.office.distances.block_count
  claim are_group_gains(costs.plan, group, block, gains)

  gains.grow_to(group.size, [[0; lanes]; lanes])
  for n, pack in group { find_pack_gains(costs, pack, block, edit gains[n]) }
}

inline fn find_pack_gains(costs: Costs, pack: Pack, block: Size, edit gains: [Tile; lanes]) {
  proved require block < costs.office.distances.block_count
  claim are_gains(costs.plan, pack, block, gains, pack.count)

  for k, desk in pack.desks[..pack.count] {
    seat = costs.seats[desk]
    tile = costs.tile(seat.person, block)
    proof hub_costs_fit(costs.office, costs.plan.desk_of, sitter_at(costs.plan, desk))
    for hub in 0..lanes { gains[hub][k] = seat.cost -% tile[hub] }
  }
}

// Returns a row's tops for a standing, raised by its swaps with one group. `tile` has its costs
// there.
inline fn score_group(
  costs: Costs,
  row: Row,
  standing: Standing,
  block: Size,
  group: [Pack],
  tile: Tile,
  gains: [[Tile; lanes]],
  overlaps: [Overlap],
) -> Tile {
  spec plan = costs.plan
  proved require standing is not :fixed, is_group_for(plan, standing, block, group)
  proved require can_score(plan, row.desk, block, tile, overlaps),
    are_group_gains(plan, group, block_of(plan, row.desk), gains)
  claim covers_group(plan, row, standing, block, result)

  seat = costs.seats[row.desk]
  var tops = row.tops[Int(standing)]
  for n, pack in group {
    invariant every k in 0..lanes { tops[k] >= row.tops[Int(standing)][k] }
    invariant every done in group[..n] {
      every k in 0..lanes {
        k >= done.count or is_at_least(plan, row.desk, done.desks[k], tops[k])
      }
    }

    theirs = gains[n][seat.hub % lanes]
    savings = savings_with(pack, seat, tile, theirs, overlaps)
    proof gains_are_exact(plan, row.desk, seat, standing, block, tile, pack)

    // Every lane has its swap's exact saving.
    prove every k in 0..lanes {
      if k < pack.count and pack.desks[k] != row.desk {
        saving = true_saving(plan.office, plan.desk_of, row.desk, pack.desks[k])
        savings[k] == if saving == 0 { no_saving } else { saving }
      }
    } by {
      lane_is_exact(plan, row.desk, standing, block, pack, gains[n], k)
    }

    tops = higher(tops, savings)
  }

  tops
}

// Returns the savings of a seat's swaps with a pack, or `no_saving` for those that are zero. `tile`
// has the seat's costs in the pack's block, and `theirs` the pack's gains at the seat's hub.
inline fn savings_with(
  pack: Pack,
  seat: Seat,
  tile: Tile,
  theirs: Tile,
  overlaps: [Overlap],
) -> Tile {
  proved require every overlap in overlaps { overlap.amount >= 0 }
  claim every k in 0..lanes {
    own = seat.gain(tile[pack.hubs[k] % lanes], pack.spurs[k])
    detour = pack.trips[k] * seat.spur
    saving = own + theirs[k] - detour - amount_for(overlaps, pack.desks[k])
    if k < pack.count and fits(own + theirs[k]) and 0 <= detour <= max_length and fits(saving) {
      result[k] == if saving == 0 { no_saving } else { saving }
    }
  }

  var savings = pack.gains(seat, tile)
  for k in 0..lanes {
    savings[k] = savings[k] +% theirs[k] -% pack.trips[k] *% seat.spur
  }

  spec gains = savings
  for n, Overlap { desk, amount, .. } in overlaps {
    invariant every k in 0..lanes {
      so_far = amount_for(overlaps[..n], pack.desks[k])
      so_far >= 0 and if fits(gains[k] - so_far) { savings[k] == gains[k] - so_far }
    }

    for k in 0..lanes {
      savings[k] = savings[k] -% if pack.desks[k] == desk { amount } else { 0 }
    }
  }

  for k in 0..lanes {
    savings[k] = if (i32(k) < pack.count) & (savings[k] != 0) { savings[k] } else { no_saving }
  }

  savings
}

fn overlaps_by_block(plan: Plan, costs: Costs, rows: [Row]) -> List<List<Overlap>> {
  proved require identical(costs.plan, plan)
  claim every block, listed in result { are_overlaps(plan, rows, block, listed, 0, rows.size) }

  var overlaps = List.filled(costs.office.distances.block_count, List<Overlap>())
  for number, row in rows {
    invariant every block, listed in overlaps { are_overlaps(plan, rows, block, listed, 0, number) }

    spec before = overlaps
    add_overlaps(plan, costs, number, row.desk, edit overlaps)
    prove every block, listed in overlaps {
      are_overlaps(plan, rows, block, listed, 0, number + 1)
    } by {
      last_row_overlaps(plan, rows, block, before[block], listed, number)
    }
  }

  overlaps
}

inline fn add_overlaps(
  plan: Plan,
  costs: Costs,
  row: Size,
  desk: Size,
  edit overlaps: [List<Overlap>],
) {
  proved require identical(costs.plan, plan)
  claim every block, listed in overlaps {
    adds_overlaps(
      plan,
      row,
      desk,
      block,
      plan.office.colleagues_of(sitter_at(plan, desk)),
      (old overlaps)[block],
      listed,
    )
  }

  seat = costs.seats[desk]
  colleagues = if seat.person is some(person) { costs.office.colleagues(person) } else { [] }
  for n, Colleague { person, trips } in colleagues {
    invariant every block, listed in overlaps {
      adds_overlaps(plan, row, desk, block, colleagues[..n], (old overlaps)[block], listed)
    }

    spec before = overlaps
    hub = costs.hub_of(person)
    if hub / lanes <= seat.hub / lanes {
      amount = 2 * (trips * costs.office.distances.between_hubs(hub, seat.hub))
      overlaps[hub / lanes].push(Overlap { row, desk: u32(plan.desk_of[person]), amount })
    }

    prove every block, listed in overlaps {
      adds_overlaps(plan, row, desk, block, colleagues[..n + 1], (old overlaps)[block], listed)
    } by {
      one_more_overlap(
        plan,
        row,
        desk,
        block,
        colleagues,
        n,
        (old overlaps)[block],
        before[block],
        listed,
      )
    }
  }
}
