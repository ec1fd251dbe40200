// Why the bounds never rule out a swap that's of interest.
part of hopes

// None of the desk's hopes is above its best hope in the packs, or above its group's highest.
spec fn is_bounded(table: HopeTable, packs: Packs, highest: Highest, desk: Int) -> Bool {
  plan = table.plan
  if 0 <= desk < packs.members.size and packs.members[desk] is some(member) {
    no_hope <= member.best_hope <= max_length
      and if member.trips == 0 {
        member.best_hope == 0
      } else {
        every to in 0..table.nearest.width * lanes {
          table.hope(desk, to) <= min(
            member.best_hope,
            highest.hope(standing_at(plan, desk), block_of(plan, desk), to),
          )
        }
      }
  }
}

spec fn is_group_bound(
  table: HopeTable,
  standing: Standing,
  from: Int,
  to: Int,
  hope: Int,
) -> Bool {
  plan = table.plan
  no_hope <= hope <= max_length and every desk in 0..plan.occupant.size {
    if is_in_group(plan, standing, from, desk) and trips_at(plan, desk) != 0 {
      table.hope(desk, to) <= hope
    }
  }
}

spec fn trips_at(plan: Plan, desk: Int) -> Int { trips_of(plan.office, sitter_at(plan, desk)) }

spec fn Lower.holds(self, table: HopeTable) -> Bool {
  @standing is not :fixed and is_group_bound(table, @standing, @from, @to, @hope)
}

spec fn can_scan(hopes: Hopes, costs: Costs, desk: Size, standing: Standing) -> Bool {
  identical(costs.plan, hopes.table.plan) and can_swap(costs.plan, desk) and standing is not :fixed
}

spec fn are_hopes(table: HopeTable, pack: Pack, block: Int, hopes: Tile) -> Bool {
  every k in 0..lanes {
    no_hope <= hopes[k] <= max_length
      and (k >= pack.count
        or hopes[k] >= table.hope(pack.desks[k], block)
        or (pack.trips[k] == 0 and hopes[k] == 0))
  }
}

spec fn are_own_gains(plan: Plan, desk: Size, pack: Pack, gains: Tile) -> Bool {
  every k in 0..lanes {
    rival = pack.desks[k]
    if k < pack.count {
      rival < plan.occupant.size
        and pack.trips[k] == trips_at(plan, rival)
        and gains[k] == exact_gain(plan, desk, rival)
    }
  }
}

// The lowest i32 marks a lane that has no swap, or one that makes no difference.
spec fn is_lane_bound(plan: Plan, desk: Size, pack: Pack, k: Int, bound: i32) -> Bool {
  require 0 <= k < lanes

  (has_swap, saving) =
    (k < pack.count and pack.desks[k] != desk, saving_of(plan, desk, pack.desks[k]))
  if bound == i32.min_value() { not has_swap or saving == 0 } else { has_swap and saving <= bound }
}

spec fn is_lane_judged<J: Judge>(judge: J, plan: Plan, desk: Size, pack: Pack, k: Int) -> Bool {
  require 0 <= k < lanes

  rival = pack.desks[k]
  k >= pack.count
    or rival == desk
    or saving_of(plan, desk, rival) == 0
    or is_judged(judge, plan, desk, rival)
}

spec fn is_pack_judged<J: Judge>(judge: J, plan: Plan, desk: Size, pack: Pack) -> Bool {
  every k in 0..lanes { is_lane_judged(judge, plan, desk, pack, k) }
}

proof fn hopes_cover_saving(table: HopeTable, a: Size, b: Size) {
  spec plan = table.plan

  require a != b, max(a, b) < plan.occupant.size

  spec (own, theirs) = (table.hope(a, block_of(plan, b)), table.hope(b, block_of(plan, a)))
  claim saving_of(plan, a, b) <= exact_gain(plan, a, b) + exact_gain(plan, b, a)
  claim -max_length <= exact_gain(plan, a, b) <= own
  claim -max_length
    <= exact_gain(plan, b, a)
    <= theirs - trips_at(plan, b) * table.detour(a)
    <= theirs
    <= max_length
  claim if trips_at(plan, a) == 0 { own == 0 }, if trips_at(plan, b) == 0 { theirs == 0 }
  claim if trips_at(plan, a) == 0 and trips_at(plan, b) == 0 { saving_of(plan, a, b) == 0 }

  saving_from_gains(plan, a, b)
  hope_covers_gain(table, a, b)
  hope_covers_gain(table, b, a)
  costs.idle_gains_nothing(plan, a, b)
  costs.idle_gains_nothing(plan, b, a)
}

spec fn are_apart(plan: Plan, desk: Size, block: Int, apart: Tile) -> Bool {
  distances = plan.office.distances
  every k in 0..lanes {
    apart[k] == distances.apart(distances.hub_at(desk), block * lanes + k)
  }
}

spec fn saves_nothing_if_level(
  plan: Plan,
  desk: Size,
  seat: Seat,
  pack: Pack,
  apart: Tile,
) -> Bool {
  every k in 0..lanes {
    if k < pack.count and pack.desks[k] != desk and is_level(seat, pack, apart, k) {
      saving_of(plan, desk, pack.desks[k]) == 0
    }
  }
}

proof fn level_swaps_save_nothing(
  plan: Plan,
  desk: Size,
  seat: Seat,
  standing: Standing,
  block: Int,
  apart: Tile,
  pack: Pack,
) {
  require desk < plan.occupant.size, is_seat(plan, desk, seat)
  require pack.is_for(plan, standing, block), are_apart(plan, desk, block, apart)
  claim saves_nothing_if_level(plan, desk, seat, pack, apart)

  prove every k in 0..lanes {
    if k < pack.count and pack.desks[k] != desk and is_level(seat, pack, apart, k) {
      saving_of(plan, desk, pack.desks[k]) == 0
    }
  } by {
    costs.saving_within_place(plan, desk, pack.desks[k])
  }
}

proof fn unmoved_keep_saving(earlier: Plan, table: HopeTable, a: Size, b: Size) {
  spec plan = table.plan

  require identical(earlier.office, plan.office), a != b, max(a, b) < plan.occupant.size
  require plan.occupant[a] == earlier.occupant[a], plan.occupant[b] == earlier.occupant[b]
  require is_unmoved(plan, table.nearest, earlier.desk_of, plan.desk_of, a)
  require is_unmoved(plan, table.nearest, earlier.desk_of, plan.desk_of, b)

  claim saving_of(plan, a, b) == saving_of(earlier, a, b)

  saving_from_gains(plan, a, b)
  saving_from_gains(earlier, a, b)
}
