// The open desks that a plan leaves empty, by block, and how near to each other they are.
part proofs/vacancies

import parallel
import ./office { Office }
import ./packs { block_of }
import ./plan { Plan }
import ./tiles { lanes }

// A block's shortlist leaves out any vacancy for which it has two that are as good, so two people
// never need look further. A gap is the shortest walk from one shortlist to another desk on a
// second.
pub type Vacancies {
  office: read Office,
  open_desks: List<List<Size>>,  // By block, the shortest spur first.
  pub readonly shortlists: List<List<Size>>,
  pub readonly gaps: List<List<i32>>,
  pub readonly least_gaps: List<i32>,  // By block: none of its gaps is below this.
}
  claim are_open_desks(@office, @open_desks), @shortlists.size == @open_desks.size
  claim are_gaps(@office, @shortlists, @gaps), are_least(@gaps, @least_gaps)

pub spec fn Vacancies.are_for(self, plan: Plan) -> Bool {
  identical(@office, plan.office)
    and every block, desks in @shortlists { is_shortlist(plan, block, desks) }
}

// `office` is the plan's. It's passed by itself so that the plan can change while these live.
pub fn Vacancies.new(office: Office, plan: Plan) -> Vacancies {
  from office
  proved require identical(office, plan.office)
  claim result.are_for(plan)

  open_desks = open_desks_by_block(office)
  shortlists = List.filled_by(open_desks.size, block => shortlist(plan, open_desks, block))
  gaps = parallel.filled_by(shortlists.size, block => gaps_from(office, shortlists, block))
  Vacancies { office, open_desks, shortlists, least_gaps: gaps.map(row => least_of(row)), gaps }
}

// Catches up with a plan that only differs from an earlier one at the `changed` desks.
pub fn Vacancies.follow(edit self, earlier: ProofOnly<Plan>, plan: Plan, changed: [Size]) {
  proved require @are_for(earlier), only_differ_at(earlier, plan, changed)
  claim @are_for(plan)

  for n, desk in changed {
    invariant every block, desks in @shortlists {
      is_shortlist(plan, block, desks)
        or any later in changed[n..] { block_of(plan, later) == block }
    }

    block = @office.distances.spurs[desk].hub / lanes
    desks = shortlist(plan, @open_desks, block)
    if desks != @shortlists[block] { @set_shortlist(block, desks) }
  }
}

fn Vacancies.set_shortlist(edit self, block: Size, take desks: List<Size>) {
  claim identical(@office, old @office)
  claim @shortlists == (old @shortlists).with_item_at(block, old desks)

  @shortlists[block] = desks
  row = gaps_from(@office, @shortlists, block)
  for other, gap in row {
    @gaps[other][block] = gap
    @least_gaps[other] = min(@least_gaps[other], gap)
  }

  @least_gaps[block] = least_of(row)
  @gaps[block] = row
}

fn open_desks_by_block(office: Office) -> List<List<Size>> {
  claim are_open_desks(office, result)

  spurs = office.distances.spurs[..]
  var by_block = List.filled(office.distances.block_count, List<Size>())
  for desk, spur in spurs {
    if not office.desks[desk].is_closed { by_block[spur.hub / lanes].push(desk) }
  }

  by_block.map(desks => desks.sorted_by(desk => spurs[desk].length))
}

fn shortlist(plan: Plan, open_desks: [List<Size>], block: Size) -> List<Size> {
  proved require are_open_desks(plan.office, open_desks)
  claim is_shortlist(plan, block, result)

  var kept = List<Size>()
  for desk in open_desks[block] {
    if plan.occupant[desk] is none and not has_two_as_good(plan.office, kept, desk) {
      kept.push(desk)
    }
  }

  kept
}

fn has_two_as_good(office: Office, desks: [Size], desk: Size) -> Bool {
  claim if result { is_outdone(office, desks, desk) }

  first = desks.first_where(other => is_as_good(office, other, desk)) else return false
  desks.any(other => other != first and is_as_good(office, other, desk))
}

// Whether anyone who could have `desk` could have `other`, and would walk no further from it.
inline fn is_as_good(office: Office, other: Size, desk: Size) -> Bool {
  claim result == can_replace(office, other, desk)

  spurs = office.distances.spurs[..]
  spurs[other].hub == spurs[desk].hub
    and spurs[other].length <= spurs[desk].length
    and office.desks[other].meets(office.desks[desk].features)
}

// Returns a block's gap to each block. Where there aren't two desks, it's the longest walk of all.
fn gaps_from(office: Office, shortlists: [List<Size>], block: Size) -> List<i32> {
  claim result.size == shortlists.size
  claim every other, gap in result { is_gap(office, shortlists[block], shortlists[other], gap) }

  parallel.map(shortlists, desks => gap_between(office, shortlists[block], desks))
}

inline fn gap_between(office: Office, first: [Size], second: [Size]) -> i32 {
  claim is_gap(office, first, second, result)

  var gap: Int = office.distances.longest
  for x in first {
    for y in second {
      if x != y { gap = min(gap, office.distances.between(x, y)) }
    }
  }

  i32(gap)
}

fn least_of(gaps: [i32]) -> i32 { gaps.min() else panic("a block has a gap to itself") }
