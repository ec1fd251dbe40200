// What the packs hold.
part of packs

pub spec data Member { group: Int, hub: Int, spur: Int, trips: Int, best_hope: Int }

pub spec fn member_for(seat: Seat, best_hope: Int) -> Member {
  Member {
    group: 2 * (seat.hub / lanes) + Int(seat.standing),
    hub: seat.hub % lanes,
    spur: seat.spur,
    trips: seat.trips,
    best_hope,
  }
}

spec fn no_members(count: Size) -> [Member?] { range_list(0, count).map(_ => no_member()) }
spec fn no_member() -> Member? { none }

spec fn Pack.member(self, group: Int, k: Int) -> Member {
  require 0 <= k < lanes

  Member { group, hub: @hubs[k], spur: @spurs[k], trips: @trips[k], best_hope: @best_hopes[k] }
}

spec fn desk_at(group: [Pack], position: Size) -> Int {
  pack = group.get(position / lanes) else return -1
  if position % lanes < pack.count { pack.desks[position % lanes] } else { -1 }
}

spec fn is_packed(members: [Member?], positions: [u32], number: Int, group: [Pack]) -> Bool {
  every n, pack in group {
    1 <= pack.count <= lanes
      and (pack.count == lanes or n == group.size - 1)
      and every k in 0..pack.count {
        desk = pack.desks[k]
        desk < members.size == positions.size
          and members[desk] == pack.member(number, k)
          and positions[desk] == n * lanes + k
      }
  }
}

pub spec fn Packs.has(self, desk: Size, seat: Seat) -> Bool {
  desk < @members.size
    and @members[desk] is some(member)
    and member == member_for(seat, member.best_hope)
}

pub spec fn Pack.has(self, desk: Int) -> Bool {
  any k in 0..lanes { k < @count and @desks[k] == desk }
}

// These packs have all of a group's members, and no others.
pub spec fn is_group(members: [Member?], number: Int, group: [Pack]) -> Bool {
  (every pack in group {
    0 <= pack.count <= lanes and every k in 0..pack.count {
      pack.desks[k] < members.size and members[pack.desks[k]] == pack.member(number, k)
    }
  })
    and every desk, known in members {
      if known is some(member) and member.group == number {
        any pack in group { pack.has(desk) }
      }
    }
}

pub spec fn block_of(plan: Plan, desk: Int) -> Int { plan.office.distances.hub_at(desk) / lanes }

// Every desk that isn't fixed is in the right group, with its occupant's trips.
pub spec fn Packs.are_for(self, plan: Plan) -> Bool {
  @members.size == plan.occupant.size and every desk, known in @members {
    (known is none) == (standing_at(plan, desk) is :fixed)
      and if known is some(member) {
        member.group == 2 * block_of(plan, desk) + Int(standing_at(plan, desk))
          and member.hub == plan.office.distances.hub_at(desk) % lanes
          and member.spur == plan.office.distances.spur_at(desk)
          and member.trips == trips_of(plan.office, sitter_at(plan, desk))
      }
  }
}

pub spec fn is_in_group(plan: Plan, standing: Standing, block: Int, desk: Int) -> Bool {
  0 <= desk < plan.occupant.size
    and standing_at(plan, desk) == standing
    and block_of(plan, desk) == block
}

pub spec fn Pack.is_for(self, plan: Plan, standing: Standing, block: Int) -> Bool {
  0 <= @count <= lanes and every k in 0..lanes {
    desk = @desks[k]
    k >= @count
      or (is_in_group(plan, standing, block, desk)
        and @hubs[k] == plan.office.distances.hub_at(desk) % lanes
        and @spurs[k] == plan.office.distances.spur_at(desk)
        and @trips[k] == trips_of(plan.office, sitter_at(plan, desk)))
  }
}

pub spec fn is_group_for(plan: Plan, standing: Standing, block: Int, group: [Pack]) -> Bool {
  (every pack in group { pack.is_for(plan, standing, block) })
    and every desk in 0..plan.occupant.size {
      if is_in_group(plan, standing, block, desk) {
        any pack in group { pack.has(desk) }
      }
    }
}

pub proof fn group_is_for_plan(
  packs: Packs,
  plan: Plan,
  standing: Standing,
  block: Int,
  group: [Pack],
) {
  require packs.are_for(plan),
    standing is not :fixed,
    is_group(packs.members, 2 * block + Int(standing), group)
  claim is_group_for(plan, standing, block, group)
}

pub proof fn gains_are_exact(
  plan: Plan,
  desk: Int,
  seat: Seat,
  standing: Standing,
  block: Int,
  tile: Tile,
  pack: Pack,
) {
  require is_seat(plan, desk, seat),
    0 <= desk < plan.occupant.size,
    pack.is_for(plan, standing, block)
  require is_cost_tile(plan.office, plan.desk_of, sitter_at(plan, desk), block, tile)
  claim every k in 0..lanes {
    if k < pack.count {
      seat.gain(tile[pack.hubs[k] % lanes], pack.spurs[k]) == exact_gain(plan, desk, pack.desks[k])
    }
  } by {
    cost_fits(plan.office, plan.desk_of, sitter_at(plan, desk), desk)
  }
}
