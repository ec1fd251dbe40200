// The most that each desk's occupant could gain by going to each block of hubs: their *hope* there.
//
// That's a coarse version of the product in costs.stet, which puts every desk of a block as near to
// each colleague as the nearest one is.
part proofs/hope_table

import parallel
import ./costs {
  Costs, Move, are_desks, cost_by_colleagues, cost_fits, desk_cost, exact_gain, further, goes_to,
  hub_cost, hub_of_person, move_shifts_costs, reach, shifts_costs, sitter_at, standing_at,
  swap_moves_sitters, trips_of, trips_seen_from, weighted_fits, works_with,
}
import ./distances { apart_by_way_of }
import ./floor_plan { max_length }
import ./nearest { Nearest }
import ./office { Colleague, Office, trips_with, weighted, weighted_alone }
import ./packs { block_of }
import ./plan { Plan, is_swap }
import ./tiles { Tile, fits, lane_at, lanes, other_rows_stay, row_of, with_multiple }

// A swap seldom changes more desks' hopes than this.
const usual_changes = 64

pub type HopeTable {
  pub readonly plan: ProofOnly<Plan>,  // The one that these are the hopes of.
  pub readonly nearest: Nearest,
  by_desk: List<Tile>,  // Rows like those of `nearest`. A fixed desk's isn't kept up to date.
}
  claim identical(@nearest.distances, @plan.office.distances)
  claim every desk in 0..@plan.occupant.size {
    if can_swap(@plan, desk) {
      is_hope_row(@plan, @nearest, @plan.desk_of, desk, row_of(@by_desk, @nearest.width, desk))
    }
  }

pub spec fn can_swap(plan: Plan, desk: Int) -> Bool {
  0 <= desk < plan.occupant.size and standing_at(plan, desk) is not :fixed
}

pub spec fn HopeTable.hope(self, desk: Int, block: Int) -> Int {
  exact_hope(@plan.office, @nearest, @plan.desk_of, sitter_at(@plan, desk), desk, block)
}

pub fn HopeTable.new(costs: Costs) -> HopeTable {
  claim identical(result.plan, costs.plan)

  nearest = Nearest(costs.office.distances)
  width = nearest.width
  var by_desk = List<Tile>.filled(costs.seats.size * width, [0; lanes])
  parallel.each_index(costs.seats.size, desk => {
    find_hopes(costs, nearest, desk, edit by_desk.chunk(desk, width))
  })

  HopeTable { plan: costs.plan, nearest, by_desk }
}

simd fn find_hopes(costs: Costs, nearest: Nearest, desk: Size, edit row: [Tile]) {
  spec plan = costs.plan
  proved require identical(nearest.distances, costs.office.distances), row.size == nearest.width
  claim is_hope_row(plan, nearest, plan.desk_of, desk, row)

  for n in 0..row.size { row[n] = find_tile(costs, nearest, desk, n) }
}

inline fn find_tile(costs: Costs, nearest: Nearest, desk: Size, n: Size) -> Tile {
  spec plan = costs.plan
  proved require identical(nearest.distances, costs.office.distances), n < nearest.width
  claim is_hope_tile(plan.office, nearest, plan.desk_of, sitter_at(plan, desk), desk, n, result)

  seat = costs.seats[desk]
  colleagues = if seat.person is some(person) { costs.office.colleagues(person) } else { [] }
  proof hopes_fit(plan.office, nearest, plan.desk_of, sitter_at(plan, desk), desk)
  var sums: Tile = [seat.cost; lanes]
  for at, Colleague { person, trips } in colleagues {
    invariant every k in 0..lanes {
      so_far = least_cost(plan.office, nearest, plan.desk_of, colleagues[..at], n * lanes + k)
      so_far >= 0 and if so_far <= max_length { sums[k] == seat.cost - so_far }
    }

    walks = nearest.tile(costs.hub_of(person), n)
    prove every k in 0..lanes {
      least_cost(plan.office, nearest, plan.desk_of, colleagues[..at + 1], n * lanes + k)
        == least_cost(plan.office, nearest, plan.desk_of, colleagues[..at], n * lanes + k)
          + trips * walks[k]
    }

    sums = with_multiple(sums, 0 - trips, walks)
  }

  sums
}

pub inline fn HopeTable.get(self, desk: Size, block: Size) -> i32 {
  claim if can_swap(@plan, desk) and block < @nearest.width * lanes {
    result == @hope(desk, block) and -max_length <= result <= max_length
  }

  proof if can_swap(@plan, desk) {
    hopes_fit(@plan.office, @nearest, @plan.desk_of, sitter_at(@plan, desk), desk)
  }

  @by_desk[desk * @nearest.width + block / lanes][block % lanes]
}

// Returns the desk's hopes in the nth 16 blocks.
pub inline fn HopeTable.tile(self, desk: Size, n: Size) -> Tile {
  claim if can_swap(@plan, desk) and n < @nearest.width {
    every k in 0..lanes {
      result[k] == @hope(desk, n * lanes + k) and -max_length <= result[k] <= max_length
    }
  }

  proof if can_swap(@plan, desk) {
    hopes_fit(@plan.office, @nearest, @plan.desk_of, sitter_at(@plan, desk), desk)
  }

  @by_desk[desk * @nearest.width + n]
}

// Brings the hopes up to date, once `plan` and `costs` have swapped desks `a` and `b`. Returns each
// desk, apart from fixed ones, whose gains or hopes may have changed.
pub simd fn HopeTable.follow_swap(
  edit self,
  plan: Plan,
  costs: Costs,
  a: Size,
  b: Size,
) -> List<Size> {
  proved require is_swap(@plan, plan, a, b), identical(costs.plan, plan)
  claim identical(@plan, plan), identical(@nearest, old @nearest)
  claim are_changed(plan, @nearest, old @plan.desk_of, plan.desk_of, result),
    result.has(a),
    result.has(b)

  spec before = @plan.desk_of
  proof swap_moves_sitters(@plan, plan, a, b)
  var changed: List<Size> = [a, b], desk_of: ProofOnly<List<Size>> = proof_only(@plan.desk_of)
  changed.reserve(usual_changes)
  (at_a, at_b) = (costs.seats[a], costs.seats[b])
  if at_a.person is some(person) {
    move = Move {
      person,
      from: at_b.hub,
      to: at_a.hub,
      before: desk_of,
      after: proof_only(desk_of.with_item_at(person, a)),
    }

    shift_hopes(plan, costs, @nearest, move, a, b, proof_only(before), edit @by_desk, edit changed)
    desk_of = move.after
  }

  if at_b.person is some(person) {
    move = Move {
      person,
      from: at_a.hub,
      to: at_b.hub,
      before: desk_of,
      after: proof_only(desk_of.with_item_at(person, b)),
    }

    shift_hopes(plan, costs, @nearest, move, b, a, proof_only(before), edit @by_desk, edit changed)
    desk_of = move.after
  }

  prove desk_of == plan.desk_of
  find_again(costs, @nearest, a, edit @by_desk)
  find_again(costs, @nearest, b, edit @by_desk)
  @plan = costs.plan
  changed
}

inline fn find_again(costs: Costs, nearest: Nearest, desk: Size, edit by_desk: [Tile]) {
  proved require identical(nearest.distances, costs.office.distances)
  claim is_hope_row(
    costs.plan,
    nearest,
    costs.plan.desk_of,
    desk,
    row_of(by_desk, nearest.width, desk),
  )
  claim every other: Int {
    other == desk
      or row_of(by_desk, nearest.width, other) == row_of(old by_desk, nearest.width, other)
  }

  find_hopes(costs, nearest, desk, edit by_desk.chunk(desk, nearest.width))
}

// Follows one half of a swap, from desk `from` to desk `to`, in the rows of the mover's colleagues.
inline fn shift_hopes(
  plan: Plan,
  costs: Costs,
  nearest: Nearest,
  move: Move,
  to: Size,
  from: Size,
  before_swap: ProofOnly<List<Size>>,
  edit by_desk: [Tile],
  edit changed: List<Size>,
) {
  proved require identical(costs.plan, plan),
    identical(nearest.distances, plan.office.distances),
    goes_to(plan.office, move, to)
  proved require are_other_rows(plan, nearest, move.before, to, from, by_desk),
    are_changed(plan, nearest, before_swap, move.before, changed)
  claim are_other_rows(plan, nearest, move.after, to, from, by_desk),
    are_changed(plan, nearest, before_swap, move.after, changed)
  proved require changed.has(to), changed.has(from)
  claim changed.has(to), changed.has(from)

  proof move_shifts_costs(plan.office, move, to)
  proof others_are_unmoved(plan, nearest, move, to)

  // A move within a hub, or between two of a crowded place's, changes nobody else's gains or hopes.
  if plan.office.distances.between_hubs(move.from, move.to) == 0
      and nearest.are_alike(move.from, move.to) {
    return
  }

  colleagues = plan.office.colleagues(move.person)
  for n, Colleague { person, trips } in colleagues {
    invariant (old changed).is_prefix_of(changed), every desk in changed { can_swap(plan, desk) }
    invariant every desk in 0..plan.occupant.size {
      row = row_of(by_desk, nearest.width, desk)
      if can_swap(plan, desk) and desk != to and desk != from {
        if works_with(colleagues[..n], sitter_at(plan, desk)) {
          changed.has(desk) and is_hope_row(plan, nearest, move.after, desk, row)
        } else {
          is_hope_row(plan, nearest, move.before, desk, row)
        }
      }
    }

    desk = plan.desk_of[person]
    seat = costs.seats[desk]
    if seat.standing is :fixed or desk == to or desk == from { continue }
    spec before = by_desk
    proof trips_seen_from(plan.office, move.person, person)
    shift_row(
      plan,
      nearest,
      move,
      proof_only(to),
      desk,
      seat.hub,
      trips,
      edit by_desk.chunk(desk, nearest.width),
    )
    proof other_rows_stay(before, by_desk, nearest.width, desk)
    changed.push(desk)
  }
}

inline fn shift_row(
  plan: Plan,
  nearest: Nearest,
  move: Move,
  to: ProofOnly<Size>,
  desk: Size,
  hub: u32,
  trips: i32,
  edit row: [Tile],
) {
  spec person = sitter_at(plan, desk)
  proved require identical(nearest.distances, plan.office.distances), goes_to(plan.office, move, to)
  proved require person >= 0,
    hub == plan.office.distances.hub_at(desk),
    trips == trips_with(plan.office.colleagues_of(person), move.person)
  proved require is_hope_row(plan, nearest, move.before, desk, row)
  claim is_hope_row(plan, nearest, move.after, desk, row)

  change = plan.office.distances.change(move.from, move.to, hub)
  for n in 0..row.size {
    invariant every at, tile in row {
      if at < n {
        is_hope_tile(plan.office, nearest, move.after, person, desk, at, tile)
      } else {
        tile == (old row)[at]
      }
    }

    nearer = with_multiple(nearest.tile(move.from, n), -1, nearest.tile(move.to, n))
    per_trip = with_multiple(nearer, 1, [change; lanes])
    prove every k in 0..lanes {
      per_trip[k] == hope_per_trip(nearest, move, hub, n * lanes + k)
    }

    proof move_shifts_hopes(plan.office, nearest, move, to, person, desk)
    row[n] = with_multiple(row[n], trips, per_trip)
  }
}
