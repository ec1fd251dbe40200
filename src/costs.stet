// How far each person would walk from each desk, if everyone else stayed where they are. That's the
// product of two matrices: trips (person by person) times distances (person by hub). Most people
// have so few colleagues that it's quicker to work out a tile of their row than to keep it all.
//
// A *cost* leaves out the spurs at the colleagues' ends of the walks, which are the same from any
// desk. `Office.new` sees to it that every cost is at most `max_length`, so the loops use wrapping
// operators, which need no test in each lane.
part proofs/gains, proofs/costs

import parallel
import ./distances { Distances }
import ./floor_plan { max_length }
import ./office {
  Colleague, Office, Visits, colleagues_differ, has_no_repeats, share_of, trips_both_ways,
  trips_with, weighted, weighted_alone, weighted_by_rows,
}
import ./plan { Plan, is_swap, swapped }
import ./tiles {
  Tile, add_to_row, fits, is_with_multiple, lanes, other_rows_stay, row_of, with_multiple,
}
import ./walking { all_walking, walk_between, true_saving }

// Someone with more colleagues than this has their row kept, and updated as those people move.
const many_colleagues = 48

// A desk is settled if its occupant is still where they started. An empty one is unsettled, and
// so is a newcomer's.
pub type Standing = unsettled | settled | fixed

// A desk and its occupant. An empty desk has no trips and no cost.
pub data Seat { person: u32?, standing: Standing, hub: u32, spur: i32, trips: i32, cost: i32 }

// How much less the occupant would walk at the end of a spur, given their cost at its hub.
pub inline fn Seat.gain(self, cost_at_hub: i32, spur: i32) -> i32 {
  claim if 0 <= @cost and 0 <= cost_at_hub <= cost_at_hub + @trips * spur <= max_length {
    result == @cost - cost_at_hub - @trips * spur
  }

  @cost -% cost_at_hub -% @trips *% spur
}

pub type Costs {
  pub readonly office: read Office,
  pub readonly plan: ProofOnly<Plan>,  // The one that these are the costs of.
  pub readonly seats: List<Seat>,      // By desk.
  product: Product,
}
  claim identical(@office, @plan.office), @product.is_for(@plan), @seats.size == @plan.occupant.size
  claim every desk, seat in @seats { is_seat(@plan, desk, seat) }

type Product {
  office: read Office,
  desk_of: ProofOnly<List<Size>>,
  hub_of: List<u32>,    // By person.
  kept_at: List<u32?>,  // By person: which of the kept rows is theirs.
  kept: List<Tile>,
}
  claim are_hubs(@office, @desk_of, @hub_of), @kept_at.size == @hub_of.size, share_no_row(@kept_at)
  claim every person in 0..@kept_at.size {
    is_kept_right(@office, @desk_of, @kept_at, @kept, person)
  }

spec fn Product.is_for(self, plan: Plan) -> Bool {
  identical(@office, plan.office) and @desk_of == plan.desk_of
}

// `office` is the plan's. It's passed by itself so that the plan can change while the costs live.
pub fn Costs.new(office: Office, plan: Plan) -> Costs {
  from office
  proved require identical(office, plan.office)
  claim identical(result.plan, plan)

  hub_of = hubs(office, plan.desk_of)
  var busy = List<Size>(), kept_at = List<u32?>.filled(hub_of.size, none)
  for person in 0..hub_of.size {
    invariant every p, known in kept_at {
      if known is some(row) { busy.get(row) == p }
    }

    if office.colleagues(person).size <= many_colleagues { continue }
    kept_at[person] = u32(busy.size)
    busy.push(person)
  }

  kept = product_rows(office, proof_only(plan.desk_of), hub_of, busy)
  product = Product { office, desk_of: proof_only(plan.desk_of), hub_of, kept_at, kept }
  seats = parallel.filled_by(plan.occupant.size, desk => product.seat(plan, desk))
  Costs { office, plan: proof_only(plan), seats, product }
}

fn Product.seat(self, plan: Plan, desk: Size) -> Seat {
  claim if @is_for(plan) { is_seat(plan, desk, result) }

  spur = @office.distances.spurs[desk]
  empty = Seat {
    person: none,
    standing: :unsettled,
    hub: spur.hub,
    spur: spur.length,
    trips: 0,
    cost: 0,
  }

  person = plan.occupant[desk] else return empty
  trips = @office.all_trips[person]
  standing: Standing = if @office.people[person].is_fixed {
    :fixed
  } else if plan.is_settled(desk) {
    :settled
  } else {
    :unsettled
  }

  Seat {
    ..empty,
    person: u32(person),
    standing,
    trips,
    cost: @at_hub(u32(person), spur.hub) + trips * spur.length,
  }
}

pub inline fn Costs.hub_of(self, person: Size) -> u32 {
  claim result == hub_of_person(@office, @plan.desk_of, person)

  @product.hub_of[person]
}

// Returns the person's costs at the hubs of a block.
pub inline fn Costs.tile(self, sitter: u32?, block: Size) -> Tile {
  claim if block < @office.distances.block_count {
    is_cost_tile(@office, @plan.desk_of, number_of(sitter), block, result)
  }

  person = sitter else return [0; lanes]
  if @product.kept_at[person] is some(row) {
    return @product.kept[row * @office.distances.block_count + block]
  }

  product_tile(@office, @product.desk_of, @product.hub_of, person, block)
}

pub inline fn Costs.at_hub(self, sitter: u32?, hub: u32) -> i32 {
  if sitter is some(person) { @product.at_hub(person, hub) } else { 0 }
}

inline fn Product.at_hub(self, person: u32, hub: u32) -> i32 {
  claim if any spur in @office.distances.spurs { spur.hub == hub } {
    result == hub_cost(@office, @desk_of, person, hub)
  }

  if @kept_at[person] is some(row) {
    return @kept[row * @office.distances.block_count + hub / lanes][hub % lanes]
  }

  proof hub_costs_fit(@office, @desk_of, person)
  @office.distances.weighted_sum(hub, @office.colleagues(person), @hub_of)
}

// How much less a desk's occupant would walk at another desk, if nobody else moved.
// `other` is that desk's seat, which callers have to hand.
pub inline fn Costs.gain(self, from: Size, to: ProofOnly<Size>, other: Seat) -> i32 {
  proved require to < @seats.size, is_seat(@plan, to, other)
  claim result == exact_gain(@plan, from, to)

  seat = @seats[from]
  proof cost_fits(@office, @plan.desk_of, sitter_at(@plan, from), to)
  seat.gain(@at_hub(seat.person, other.hub), other.spur)
}

// Each occupant's gain from a swap supposes that the other stays, so that the two end up together.
// In fact they stay as far apart as they were, and this is what that takes off the saving.
pub fn Costs.overlap(self, a: Size, b: Size) -> i32 {
  claim result == exact_overlap(@plan, a, b)

  (some(person), some(other)) = (@seats[a].person, @seats[b].person) else return 0
  proof trips_seen_from(@office, person, other)
  proof trips_both_ways(@office, person, other)
  colleague =
    @office.colleagues(person).first_where(colleague => colleague.person == other) else return 0
  2 * (colleague.trips * @office.distances.between_hubs(@seats[a].hub, @seats[b].hub))
}

// Returns the walking that swapping two desks would save, whether or not the rules allow it.
pub fn Costs.saving(self, a: Size, b: Size) -> i32 {
  require a != b, a < @seats.size, b < @seats.size
  claim result == true_saving(@office, @plan.desk_of, a, b)

  proof saving_from_gains(@plan, a, b)
  @gain(a, proof_only(b), @seats[b]) + @gain(b, proof_only(a), @seats[a]) - @overlap(a, b)
}

// Brings the costs up to date, once `plan` has swapped desks `a` and `b`.
pub fn Costs.follow_swap(edit self, plan: Plan, a: Size, b: Size) {
  proved require is_swap(@plan, plan, a, b)
  claim identical(@plan, plan)

  if plan.occupant[a] is some(person) { @product.follow_move(plan, person, a, edit @seats) }
  if plan.occupant[b] is some(person) { @product.follow_move(plan, person, b, edit @seats) }
  prove @product.is_for(plan)
  prove every desk, seat in @seats {
    desk == a
      or desk == b
      or (sitter_at(plan, desk) == sitter_at(@plan, desk) and is_seat(plan, desk, seat))
  }

  @seats[a] = @product.seat(plan, a)
  @seats[b] = @product.seat(plan, b)
  @plan = proof_only(plan)
}

// A move changes the product by the outer product of the person's trips and a row of changes.
fn Product.follow_move(edit self, plan: Plan, person: Size, desk: Size, edit seats: [Seat]) {
  proved require identical(@office, plan.office), seats.size == plan.occupant.size
  claim identical(@office, old @office), @desk_of == (old @desk_of).with_item_at(person, desk)
  claim every at, seat in seats {
    follows_move(plan, old @desk_of, @desk_of, at, (old seats)[at], seat)
  }

  to = @office.distances.spurs[desk].hub
  move = Move {
    person,
    from: replace(edit @hub_of[person], to),
    to,
    before: @desk_of,
    after: proof_only(@desk_of.with_item_at(person, desk)),
  }

  proof move_shifts_costs(@office, move, desk)
  @desk_of = move.after
  if move.from == move.to { return }
  shift_seats(plan, move, edit seats)
  shift_rows(@office, move, @kept_at, edit @kept)
}

// One person's move between two hubs, and everyone's desks before and after it.
pub data Move {
  person: Size,
  from: u32,
  to: u32,
  before: ProofOnly<List<Size>>,
  after: ProofOnly<List<Size>>,
}

inline fn shift_seats(plan: Plan, move: Move, edit seats: [Seat]) {
  proved require shifts_costs(plan.office, move), seats.size == plan.occupant.size
  claim every desk, seat in seats {
    follows_move(plan, move.before, move.after, desk, (old seats)[desk], seat)
  }

  colleagues = plan.office.colleagues(move.person)
  for n, Colleague { person, trips } in colleagues {
    invariant every desk, seat in seats {
      if works_with(colleagues[..n], sitter_at(plan, desk)) {
        follows_move(plan, move.before, move.after, desk, (old seats)[desk], seat)
      } else {
        seat == (old seats)[desk]
      }
    }

    proof cost_fits(plan.office, move.after, person, plan.desk_of[person])
    edit seat = seats[plan.desk_of[person]]
    seat.cost = seat.cost +% trips *% plan.office.distances.change(move.from, move.to, seat.hub)
  }
}

simd fn shift_rows(office: Office, move: Move, kept_at: [u32?], edit kept: [Tile]) {
  proved require shifts_costs(office, move),
    kept_at.size == office.people.size,
    share_no_row(kept_at)
  proved require every p in 0..kept_at.size { is_kept_right(office, move.before, kept_at, kept, p) }
  claim every p in 0..kept_at.size { is_kept_right(office, move.after, kept_at, kept, p) }

  (colleagues, width) = (office.colleagues(move.person), office.distances.block_count)
  var changes = List<Tile>()
  for n, Colleague { person, trips } in colleagues {
    invariant changes.size == 0 or are_changes(office.distances, move, changes)
    invariant every p in 0..kept_at.size {
      if works_with(colleagues[..n], p) {
        is_kept_right(office, move.after, kept_at, kept, p)
      } else {
        is_kept_right(office, move.before, kept_at, kept, p)
      }
    }

    row = kept_at[person] else continue
    if changes.is_empty() { changes = changes_from(office.distances, move) }
    spec was = row_of(kept, width, row)
    add_to_row(edit kept, row, trips, changes)
    proof shifted_row_is_right(office, move, person, trips, changes, was, row_of(kept, width, row))
  }
}

inline fn changes_from(distances: Distances, move: Move) -> List<Tile> {
  proved require max(move.from, move.to) < distances.block_count * lanes
  claim are_changes(distances, move, result)

  List.filled_by(distances.block_count, block => {
    with_multiple(distances.tile(move.to, block), -1, distances.tile(move.from, block))
  })
}

// Returns the whole length of the person's walks from each desk, with the spurs at both ends.
pub fn walks(office: Office, desk_of: [Size], hub_of: [u32], person: Size) -> List<i32> {
  proved require are_hubs(office, desk_of, hub_of)
  claim result.size == office.desks.size
  claim every desk, length in result {
    length == whole_walk(office, desk_of, office.colleagues_of(person), desk)
  }

  (spurs, colleagues) = (office.distances.spurs[..], office.colleagues(person))
  all_trips = office.all_trips[person]
  by_hub = product_row(office, proof_only(desk_of), hub_of, person)
  far_ends =
    i32(colleagues.sum(colleague => colleague.trips * spurs[desk_of[colleague.person]].length))
  prove far_ends == far_spurs(office, desk_of, colleagues)
  proof far_spurs_fit(office, desk_of, person)
  prove every desk, spur in spurs {
    at_hub = by_hub[spur.hub / lanes][spur.hub % lanes]
    0 <= at_hub <= at_hub + all_trips * spur.length <= max_length
  } by {
    cost_fits(office, desk_of, person, desk)
  }

  var lengths = spurs.map(spur => {
    by_hub[spur.hub / lanes][spur.hub % lanes] +% all_trips *% spur.length +% far_ends
  })

  // There's no walk to someone at the same desk.
  for n, colleague in colleagues {
    invariant every desk, length in lengths {
      length
        == desk_cost(office, desk_of, person, desk)
          + far_ends
          - own_spurs(office, desk_of, colleagues[..n], desk)
    }

    desk = desk_of[colleague.person]
    lengths[desk] -= 2 * (colleague.trips * spurs[desk].length)
  }

  prove every desk, length in lengths {
    length == whole_walk(office, desk_of, colleagues, desk)
  } by {
    cost_by_colleagues(office, desk_of, person, desk)
    walk_in_parts(office, desk_of, colleagues, desk)
  }

  lengths
}

// Returns each person's hub.
pub fn hubs(office: Office, desk_of: [Size]) -> List<u32> {
  desk_of.map(desk => office.distances.spurs[desk].hub)
}

fn product_rows(
  office: Office,
  desk_of: ProofOnly<List<Size>>,
  hub_of: [u32],
  people: [Size],
) -> List<Tile> {
  proved require are_hubs(office, desk_of, hub_of), every person in people { person < hub_of.size }
  claim every n, person in people {
    is_cost_row(office, desk_of, person, row_of(result, office.distances.block_count, n))
  }

  width = office.distances.block_count
  var rows = List<Tile>.filled(people.size * width, [0; lanes])
  parallel.each_index(people.size, n => {
    spec before = rows
    rows.chunk(n, width).copy_from(product_row(office, desk_of, hub_of, people[n]))
    proof other_rows_stay(before, rows, width, n)
  })

  rows
}

simd fn product_row(
  office: Office,
  desk_of: ProofOnly<List<Size>>,
  hub_of: [u32],
  person: Size,
) -> List<Tile> {
  claim if are_hubs(office, desk_of, hub_of) and person < hub_of.size {
    is_cost_row(office, desk_of, person, result)
  }

  List.filled_by(
    office.distances.block_count,
    block => product_tile(office, desk_of, hub_of, person, block),
  )
}

inline fn product_tile(
  office: Office,
  desk_of: ProofOnly<List<Size>>,
  hub_of: [u32],
  person: Size,
  block: Size,
) -> Tile {
  spec is_valid = are_hubs(office, desk_of, hub_of)
    and person < hub_of.size
    and block < office.distances.block_count
  claim if is_valid { is_cost_tile(office, desk_of, person, block, result) }

  colleagues = office.colleagues(person)
  var sums: Tile = [0; lanes]
  for n, Colleague { person: other, trips } in colleagues {
    invariant if is_valid {
      every k in 0..lanes {
        so_far = cost_with(office, desk_of, colleagues[..n], block * lanes + k)
        so_far >= 0 and if fits(so_far) { sums[k] == so_far }
      }
    }

    prove every k in 0..lanes {
      cost_with(office, desk_of, colleagues[..n + 1], block * lanes + k)
        == cost_with(office, desk_of, colleagues[..n], block * lanes + k)
          + trips * office.distances.apart(hub_of_person(office, desk_of, other), block * lanes + k)
    }

    sums = with_multiple(sums, trips, office.distances.tile(hub_of[other], block))
  }

  proof if is_valid { hub_costs_fit(office, desk_of, person) }
  sums
}
