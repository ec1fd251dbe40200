// Why scoring block against block gives each swap's saving, and leaves none out.
part of all_swaps

spec fn is_in_block(plan: Plan, block: Int, desk: Int) -> Bool {
  0 <= desk < plan.occupant.size
    and standing_at(plan, desk) is not :fixed
    and block_of(plan, desk) == block
}

spec fn has_row(rows: [Row], desk: Int) -> Bool {
  any row in rows { row.desk == desk }
}

spec fn are_block_peaks(plan: Plan, block: Int, scores: [(u32, PeaksByStanding)]) -> Bool {
  (every (desk, found) in scores { are_peaks(plan, desk, found) })
    and every desk in 0..plan.occupant.size {
      if is_in_block(plan, block, desk) {
        any score in scores { score.0 == desk }
      }
    }
}

// The row's tops take in its swaps with the first `count` blocks.
spec fn Row.covers(self, plan: Plan, count: Int) -> Bool {
  opaque

  claim count > 0 or result

  every other in 0..plan.occupant.size {
    standing = standing_at(plan, other)
    if standing is not :fixed and block_of(plan, other) < count {
      any k in 0..lanes { is_at_least(plan, @desk, other, @tops[Int(standing)][k]) }
    }
  }
}

spec fn covers_group(plan: Plan, row: Row, standing: Standing, block: Int, tops: Tile) -> Bool {
  standing is not :fixed
    and (every k in 0..lanes { tops[k] >= row.tops[Int(standing)][k] })
    and every other in 0..plan.occupant.size {
      if is_in_group(plan, standing, block, other) {
        any k in 0..lanes { is_at_least(plan, row.desk, other, tops[k]) }
      }
    }
}

proof fn covers_one_more_block(plan: Plan, was: Row, now: Row, block: Int) {
  require was.covers(plan, block), now.desk == was.desk
  require covers_group(plan, was, :unsettled, block, now.tops[0]),
    covers_group(plan, was, :settled, block, now.tops[1])
  claim now.covers(plan, block + 1)
}

proof fn peaks_from_tops(plan: Plan, row: Row, found: PeaksByStanding) {
  require row.covers(plan, block_of(plan, row.desk) + 1)
  require every k in 0..lanes { row.tops[0][k] <= found[0] and row.tops[1][k] <= found[1] }
  claim are_peaks(plan, row.desk, found)
}

// The first `count` lanes have their occupants' gains at each hub of the block that has a desk.
spec fn are_gains(plan: Plan, pack: Pack, block: Int, gains: [Tile; lanes], count: Int) -> Bool {
  every k in 0..lanes {
    every spur in plan.office.distances.spurs {
      person = sitter_at(plan, pack.desks[k])
      if k < count and spur.hub / lanes == block {
        gains[spur.hub % lanes][k]
          == desk_cost(plan.office, plan.desk_of, person, pack.desks[k])
            - hub_cost(plan.office, plan.desk_of, person, spur.hub)
      }
    }
  }
}

spec fn are_group_gains(plan: Plan, group: [Pack], block: Int, gains: [[Tile; lanes]]) -> Bool {
  gains.size >= group.size
    and every n, pack in group { are_gains(plan, pack, block, gains[n], pack.count) }
}

spec fn amount_for(overlaps: [Overlap], desk: Int) -> Int {
  overlaps.sum(overlap => if overlap.desk == desk { Int(overlap.amount) } else { 0 })
}

spec fn are_own_overlaps(plan: Plan, desk: Int, block: Int, overlaps: [Overlap]) -> Bool {
  (every overlap in overlaps { overlap.amount >= 0 }) and every other in 0..plan.occupant.size {
    if block_of(plan, other) == block {
      amount_for(overlaps, other) == exact_overlap(plan, desk, other)
    }
  }
}

spec fn can_score(plan: Plan, desk: Size, block: Int, tile: Tile, overlaps: [Overlap]) -> Bool {
  desk < plan.occupant.size
    and is_cost_tile(plan.office, plan.desk_of, sitter_at(plan, desk), block, tile)
    and are_own_overlaps(plan, desk, block, overlaps)
}

proof fn lane_is_exact(
  plan: Plan,
  desk: Size,
  standing: Standing,
  block: Int,
  pack: Pack,
  gains: [Tile; lanes],
  k: Int,
) {
  require desk < plan.occupant.size,
    pack.is_for(plan, standing, block),
    0 <= k < pack.count and pack.desks[k] != desk
  require are_gains(plan, pack, block_of(plan, desk), gains, pack.count)

  spec other = pack.desks[k]
  spec both = exact_gain(plan, desk, other) + gains[plan.office.distances.hub_at(desk) % lanes][k]
  spec detour = pack.trips[k] * plan.office.distances.spur_at(desk)
  spec saving = true_saving(plan.office, plan.desk_of, desk, other)
  claim fits(both),
    0 <= detour <= max_length,
    fits(saving),
    saving == both - detour - exact_overlap(plan, desk, other)

  saving_from_gains(plan, desk, other)
  saving_fits(plan, desk, other)
  cost_fits(plan.office, plan.desk_of, sitter_at(plan, other), desk)
}

spec fn amount_in_row(overlaps: [Overlap], row: Int, desk: Int) -> Int {
  overlaps.sum(overlap => if overlap.row == row and overlap.desk == desk {
    Int(overlap.amount)
  } else {
    0
  })
}

// These are the overlaps of rows `first..end` with a block, in the order of the rows.
spec fn are_overlaps(
  plan: Plan,
  rows: [Row],
  block: Int,
  overlaps: [Overlap],
  first: Int,
  end: Int,
) -> Bool {
  opaque

  0 <= first
    and end <= rows.size
    and (every overlap in overlaps { first <= overlap.row < end and overlap.amount >= 0 })
    and (every j in 0..overlaps.size {
      every i in 0..j { overlaps[i].row <= overlaps[j].row }
    })
    and every n in first..end {
      every other in 0..plan.occupant.size {
        if block_of(plan, other) == block <= block_of(plan, rows[n].desk) {
          amount_in_row(overlaps, n, other) == exact_overlap(plan, rows[n].desk, other)
        }
      }
    }
}

proof fn split_amount(overlaps: [Overlap], count: Int, row: Int, desk: Int) {
  require 0 <= count <= overlaps.size
  claim amount_in_row(overlaps, row, desk)
    == amount_in_row(overlaps[..count], row, desk) + amount_in_row(overlaps[count..], row, desk)
  claim if every overlap in overlaps[..count] { overlap.row != row } {
    amount_in_row(overlaps[..count], row, desk) == 0
  }

  claim if every overlap in overlaps[count..] { overlap.row != row } {
    amount_in_row(overlaps[count..], row, desk) == 0
  }

  claim if every overlap in overlaps[..count] { overlap.row == row } {
    amount_in_row(overlaps[..count], row, desk) == amount_for(overlaps[..count], desk)
  }
}

proof fn first_row_overlaps(
  plan: Plan,
  rows: [Row],
  block: Int,
  overlaps: [Overlap],
  first: Int,
  count: Int,
) {
  require are_overlaps(plan, rows, block, overlaps, first, rows.size),
    0 <= first < rows.size and block <= block_of(plan, rows[first].desk)
  require count == (overlaps.find_where(overlap => overlap.row != first) else overlaps.size)
  claim are_own_overlaps(plan, rows[first].desk, block, overlaps[..count])
  claim are_overlaps(plan, rows, block, overlaps[count..], first + 1, rows.size)

  prove every other in 0..plan.occupant.size {
    amount_for(overlaps[..count], other) == amount_in_row(overlaps, first, other)
  } by {
    split_amount(overlaps, count, first, other)
  }
}

// One row's overlaps with these colleagues have been added to a block's list.
spec fn adds_overlaps(
  plan: Plan,
  row: Int,
  desk: Int,
  block: Int,
  colleagues: [Colleague],
  before: [Overlap],
  after: [Overlap],
) -> Bool {
  opaque

  claim if colleagues.size == 0 and after == before { result }

  distances = plan.office.distances
  before.is_prefix_of(after)
    and (every overlap in after[before.size..] { overlap.row == row and overlap.amount >= 0 })
    and every other in 0..plan.occupant.size {
      if block_of(plan, other) == block <= block_of(plan, desk) {
        amount_in_row(after[before.size..], row, other)
          == 2 * (
            trips_with(colleagues, sitter_at(plan, other))
              * distances.apart(distances.hub_at(desk), distances.hub_at(other))
          )
      }
    }
}

proof fn one_more_overlap(
  plan: Plan,
  row: Int,
  desk: Int,
  block: Int,
  colleagues: [Colleague],
  n: Int,
  first: [Overlap],
  before: [Overlap],
  after: [Overlap],
) {
  require 0 <= n < colleagues.size and colleagues[n].person < plan.desk_of.size
  require adds_overlaps(plan, row, desk, block, colleagues[..n], first, before)

  spec (distances, theirs) = (plan.office.distances, plan.desk_of[colleagues[n].person])

  require if block_of(plan, theirs) == block <= block_of(plan, desk) {
    after.last() is some(last)
      and after == before + [last]
      and last.row == row
      and last.desk == theirs
      and last.amount
        == 2 * (
          colleagues[n].trips * distances.apart(distances.hub_at(theirs), distances.hub_at(desk))
        )
  } else {
    after == before
  }

  claim adds_overlaps(plan, row, desk, block, colleagues[..n + 1], first, after)

  unfold adds_overlaps(plan, row, desk, block, colleagues[..n], first, before)
  prove after[first.size..] == before[first.size..] + after[before.size..]
}

proof fn last_row_overlaps(
  plan: Plan,
  rows: [Row],
  block: Int,
  before: [Overlap],
  after: [Overlap],
  last: Int,
) {
  require 0 <= last < rows.size, are_overlaps(plan, rows, block, before, 0, last)

  spec desk = rows[last].desk
  spec colleagues = plan.office.colleagues_of(sitter_at(plan, desk))

  require adds_overlaps(plan, last, desk, block, colleagues, before, after)

  claim are_overlaps(plan, rows, block, after, 0, last + 1)

  prove every n in 0..last + 1 {
    every other in 0..plan.occupant.size {
      amount_in_row(after, n, other)
        == if n < last {
          amount_in_row(before, n, other)
        } else {
          amount_in_row(after[before.size..], n, other)
        }
    }
  } by {
    split_amount(after, before.size, n, other)
  }
}
