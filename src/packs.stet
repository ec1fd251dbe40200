// The desks that can be swapped, laid out for vector code. Those of a block that have the same
// standing make up a *group*, and a group is stored in packs of 16.
part proofs/packs

import ./costs {
  Costs, Seat, Standing, cost_fits, exact_gain, is_cost_tile, is_seat, sitter_at, standing_at,
  swap_moves_sitters, trips_of,
}
import ./plan { Plan, is_swap }
import ./tiles { Tile, lanes }

// The first `count` lanes each have a desk.
pub data Pack {
  count: i32 = 0,
  desks: [u32; lanes] = [0; lanes],
  hubs: [u32; lanes] = [0; lanes],  // Within the block.
  spurs: Tile = [0; lanes],
  trips: Tile = [0; lanes],
  best_hopes: Tile = [0; lanes],  // hopes.stet fills these in.
}

// Returns what the seat's occupant would gain at each desk, given their tile for the block.
pub inline fn Pack.gains(self, seat: Seat, tile: Tile) -> Tile {
  claim every k in 0..lanes { result[k] == seat.gain(tile[@hubs[k] % lanes], @spurs[k]) }

  var gains: Tile = [0; lanes]
  for k in 0..lanes { gains[k] = seat.gain(tile[@hubs[k] % lanes], @spurs[k]) }
  gains
}

pub type Packs {
  groups: List<List<Pack>>,
  positions: List<u32>,                            // By desk: where it is in its group.
  pub readonly members: ProofOnly<List<Member?>>,  // By desk: what its lane holds, if it has one.
}
  claim @positions.size == @members.size
  claim every number, group in @groups { is_packed(@members, @positions, number, group) }
  claim every desk, known in @members {
    if known is some(member) {
      0 <= member.group < @groups.size and desk_at(@groups[member.group], @positions[desk]) == desk
    }
  }

pub fn Packs.new(costs: Costs) -> Packs {
  claim result.are_for(costs.plan)
  claim every known in result.members {
    if known is some(member) { member.best_hope == 0 }
  }

  var packs = Packs {
    members: proof_only(no_members(costs.seats.size)),
    groups: List.filled(2 * costs.office.distances.block_count, List<Pack>()),
    positions: List.filled(costs.seats.size, 0),
  }

  for desk, seat in costs.seats {
    invariant packs.members.size == costs.seats.size
    invariant every other, known in packs.members {
      if other < desk and costs.seats[other].standing is not :fixed {
        known == member_for(costs.seats[other], 0)
      } else {
        known is none
      }
    }

    if seat.standing is not :fixed { packs.add(desk, seat) }
  }

  packs
}

pub inline fn group_number(standing: Standing, block: Size) -> Size { 2 * block + Int(standing) }

pub inline fn Packs.group(self, standing: Standing, block: Size) -> [Pack] {
  claim is_group(@members, 2 * block + Int(standing), result)

  @groups[group_number(standing, block)]
}

// `before` has the two desks that have been swapped, and the seats that they had in `earlier`.
pub fn Packs.follow_swap(
  edit self,
  earlier: ProofOnly<Plan>,
  costs: Costs,
  before: [(Size, Seat); 2],
) {
  spec first = before[0].0
  spec second = before[1].0
  proved require @are_for(earlier), is_swap(earlier, costs.plan, first, second)
  proved require is_seat(earlier, first, before[0].1), is_seat(earlier, second, before[1].1)
  claim @are_for(costs.plan)
  claim every desk, known in @members {
    if desk == first or desk == second {
      known?.best_hope == 0
    } else {
      known == (old @members)[desk]
    }
  }

  [(a, at_a), (b, at_b)] = before
  proof swap_moves_sitters(earlier, costs.plan, a, b)
  @remove(a, at_a)
  @add(a, costs.seats[a])
  @remove(b, at_b)
  @add(b, costs.seats[b])
}

fn Packs.add(edit self, desk: Size, seat: Seat) {
  proved require desk < @members.size and @members[desk] is none
  claim @members == (old @members).with_item_at(desk, member_for(seat, 0))

  @members = proof_only(@members.with_item_at(desk, member_for(seat, 0)))
  edit group = @groups[group_number(seat.standing, seat.hub / lanes)]
  if (group.last()?.count else lanes) == lanes { group.push(Pack {}) }
  last = group.size - 1
  edit pack = group[last]
  k = pack.count
  (pack.desks[k], pack.hubs[k]) = (u32(desk), seat.hub % lanes)
  (pack.spurs[k], pack.trips[k], pack.best_hopes[k]) = (seat.spur, seat.trips, 0)
  pack.count += 1
  @positions[desk] = u32(last * lanes + k)
}

// `seat` is the one that the desk was added with. The last desk of the group takes its place.
fn Packs.remove(edit self, desk: Size, seat: Seat) {
  proved require @has(desk, seat)
  claim @members == (old @members).with_item_at(desk, none)

  @members = proof_only(@members.with_item_at(desk, none))
  edit group = @groups[group_number(seat.standing, seat.hub / lanes)]
  group[group.size - 1].count -= 1
  last = copy group[group.size - 1]
  (from, to) = (last.count, @positions[desk] % lanes)
  edit pack = group[@positions[desk] / lanes]
  (pack.desks[to], pack.hubs[to]) = (last.desks[from], last.hubs[from])
  (pack.spurs[to], pack.trips[to]) = (last.spurs[from], last.trips[from])
  pack.best_hopes[to] = last.best_hopes[from]
  @positions[last.desks[from]] = @positions[desk]
  if last.count == 0 { _ = group.pop() }
}

pub inline fn Packs.set_best_hope(edit self, desk: Size, seat: Seat, hope: i32) {
  proved require @has(desk, seat)
  claim @members == (old @members).with_item_at(desk, member_for(seat, hope))

  @members = proof_only(@members.with_item_at(desk, member_for(seat, hope)))
  edit group = @groups[group_number(seat.standing, seat.hub / lanes)]
  group[@positions[desk] / lanes].best_hopes[@positions[desk] % lanes] = hope
}
