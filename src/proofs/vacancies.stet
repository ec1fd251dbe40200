// What the shortlists and the gaps hold.
part of vacancies

pub spec fn is_vacancy(plan: Plan, desk: Int) -> Bool {
  0 <= desk < plan.occupant.size
    and plan.occupant[desk] is none
    and not plan.office.desks[desk].is_closed
}

pub spec fn only_differ_at(earlier: Plan, plan: Plan, changed: [Size]) -> Bool {
  identical(earlier.office, plan.office) and every desk in 0..plan.occupant.size {
    changed.has(desk) or plan.occupant[desk] == earlier.occupant[desk]
  }
}

spec fn are_open_desks(office: Office, by_block: [List<Size>]) -> Bool {
  by_block.size == office.distances.block_count and every block, desks in by_block {
    (every desk in desks { desk < office.desks.size }) and every desk, place in office.desks {
      desks.has(desk) == (not place.is_closed and office.distances.hub_at(desk) / lanes == block)
    }
  }
}

pub spec fn can_replace(office: Office, other: Size, desk: Size) -> Bool {
  max(other, desk) < office.desks.size
    and office.distances.hub_at(other) == office.distances.hub_at(desk)
    and office.distances.spur_at(other) <= office.distances.spur_at(desk)
    and every feature in office.desks[desk].features { office.desks[other].features.has(feature) }
}

spec fn is_outdone(office: Office, desks: [Size], desk: Size) -> Bool {
  any first in desks {
    any second in desks {
      first != second and can_replace(office, first, desk) and can_replace(office, second, desk)
    }
  }
}

spec fn is_shortlist(plan: Plan, block: Int, desks: [Size]) -> Bool {
  (every desk in desks { is_vacancy(plan, desk) and block_of(plan, desk) == block })
    and every desk in 0..plan.occupant.size {
      if is_vacancy(plan, desk) and block_of(plan, desk) == block {
        desks.has(desk) or is_outdone(plan.office, desks, desk)
      }
    }
}

spec fn is_gap(office: Office, first: [Size], second: [Size], gap: Int) -> Bool {
  every x in first {
    every y in second { x == y or gap <= office.distances.walk(x, y) }
  }
}

spec fn are_gaps(office: Office, shortlists: [List<Size>], gaps: [List<i32>]) -> Bool {
  gaps.size == shortlists.size and every block, row in gaps {
    row.size == gaps.size
      and every other, gap in row { is_gap(office, shortlists[block], shortlists[other], gap) }
  }
}

spec fn are_least(gaps: [List<i32>], least_gaps: [i32]) -> Bool {
  least_gaps.size == gaps.size and every block, row in gaps {
    every gap in row { least_gaps[block] <= gap }
  }
}
