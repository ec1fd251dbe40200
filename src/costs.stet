// How far each person would walk from each desk, if everyone else stayed where they are. That's the
// product of two matrices: trips (person by person) times distances (person by hub). Most people
// have so few colleagues that it's quicker to work out a tile of their row than to keep it all.
//
// A *cost* leaves out the spurs at the colleagues' ends of the walks, which are the same from any
// desk. `Office.new` sees to it that every cost is at most `max_length`, so the loops use wrapping
// operators, which need no test in each lane.
part proofs/gains

import parallel
import ./distances { Distances }
import ./floor_plan { max_length }
import ./office {
  Colleague, Office, Visits, share_of, trips_both_ways, trips_with, weighted, weighted_alone,
  weighted_by_rows,
}
import ./plan { Plan, swapped }
import ./tiles { Tile, lanes, with_multiple }
import ./walking { gap, true_saving }

// Someone with more colleagues than this has their row kept, and updated as those people move.
const many_colleagues = 48

// A desk is settled if its occupant is still where they started. An empty one is unsettled.
pub type Standing = unsettled | settled | fixed

// A desk and its occupant. An empty desk has no trips and no cost.
pub data Seat { person: u32?, standing: Standing, hub: u32, spur: i32, trips: i32, cost: i32 }

// How much less the occupant would walk at the end of a spur, given their cost at its hub.
pub inline fn Seat.gain(self, cost_at_hub: i32, spur: i32) -> i32 {
  @cost -% cost_at_hub -% @trips *% spur
}

pub type Costs {
  pub readonly office: read Office,
  pub readonly seats: List<Seat>,  // By desk.
  pub readonly hub_of: List<u32>,  // By person.
  kept_at: List<u32?>,             // By person: which of the kept rows is theirs.
  kept: List<Tile>,
}

// `office` is the plan's. It's passed by itself so that the plan can change while the costs live.
pub fn Costs.new(office: Office, plan: Plan) -> Costs {
  from office

  hub_of = hubs(office, plan.desk_of)
  var busy = List<Size>(), kept_at = List<u32?>.filled(hub_of.size, none)
  for person in 0..hub_of.size {
    if office.colleagues(person).size <= many_colleagues { continue }
    kept_at[person] = u32(busy.size)
    busy.push(person)
  }

  width = office.distances.block_count
  var kept = List<Tile>.filled(busy.size * width, [0; lanes])
  parallel.each_index(busy.size, n => {
    kept.chunk(n, width)
      .copy_from(product_row(office.distances, hub_of, office.colleagues(busy[n])))
  })

  var costs = Costs { office, seats: [], hub_of, kept_at, kept }
  costs.seats = parallel.filled_by(plan.occupant.size, desk => costs.seat(plan, desk))
  costs
}

fn Costs.seat(self, plan: Plan, desk: Size) -> Seat {
  spur = @office.distances.spurs[desk]
  empty = Seat {
    person: none,
    standing: :unsettled,
    hub: spur.hub,
    spur: spur.length,
    trips: 0,
    cost: 0,
  }

  person = plan.occupant[desk] else return empty
  trips = @office.all_trips[person]
  standing: Standing = if @office.people[person].is_fixed {
    :fixed
  } else if plan.is_settled(desk) {
    :settled
  } else {
    :unsettled
  }

  Seat {
    ..empty,
    person: u32(person),
    standing,
    trips,
    cost: @at_hub(u32(person), spur.hub) + trips * spur.length,
  }
}

// Returns the person's costs at the hubs of a block.
pub inline fn Costs.tile(self, sitter: u32?, block: Size) -> Tile {
  person = sitter else return [0; lanes]
  if @kept_at[person] is some(row) { return @kept[row * @office.distances.block_count + block] }
  product_tile(@office.distances, @hub_of, @office.colleagues(person), block)
}

pub inline fn Costs.at_hub(self, sitter: u32?, hub: u32) -> i32 {
  person = sitter else return 0
  if @kept_at[person] is some(row) {
    return @kept[row * @office.distances.block_count + hub / lanes][hub % lanes]
  }

  colleagues = @office.colleagues(person)
  hub_of = @hub_of[..]
  @office.distances.weighted_sum(
    hub,
    colleagues.size,
    n => (hub_of[colleagues[n].person], colleagues[n].trips),
  )
}

// How much less a desk's occupant would walk at another seat, if nobody else moved.
pub inline fn Costs.gain(self, desk: Size, to: Seat) -> i32 {
  seat = @seats[desk]
  seat.gain(@at_hub(seat.person, to.hub), to.spur)
}

// Each occupant's gain from a swap supposes that the other stays, so that the two end up together.
// In fact they stay as far apart as they were, and this is what that takes off the saving.
pub fn Costs.overlap(self, a: Size, b: Size) -> i32 {
  (some(person), some(other)) = (@seats[a].person, @seats[b].person) else return 0
  colleague =
    @office.colleagues(person).first_where(colleague => colleague.person == other) else return 0
  2 * (colleague.trips * @office.distances.between_hubs(@seats[a].hub, @seats[b].hub))
}

// Returns the walking that swapping two desks would save, whether or not the rules allow it.
pub fn Costs.saving(self, a: Size, b: Size) -> i32 {
  @gain(a, @seats[b]) + @gain(b, @seats[a]) - @overlap(a, b)
}

// Brings the costs up to date, once `plan` has swapped desks `a` and `b`.
pub fn Costs.follow_swap(edit self, plan: Plan, a: Size, b: Size) {
  for desk in [a, b] {
    if plan.occupant[desk] is some(person) { @follow_move(plan, person, @seats[desk].hub) }
  }

  for desk in [a, b] { @seats[desk] = @seat(plan, desk) }
}

// A move changes the product by the outer product of the person's trips and a row of changes.
simd fn Costs.follow_move(edit self, plan: Plan, person: Size, to: u32) {
  from = replace(edit @hub_of[person], to)
  if from == to { return }
  distances = @office.distances
  var changes = List<Tile>()
  for Colleague { person: other, trips } in @office.colleagues(person) {
    edit seat = @seats[plan.desk_of[other]]
    seat.cost = seat.cost +% trips *% distances.change(from, to, seat.hub)

    row = @kept_at[other] else continue
    for block in changes.size..distances.block_count {
      changes.push(with_multiple(distances.tile(to, block), -1, distances.tile(from, block)))
    }

    for block, edit sums in @kept.chunk(row, changes.size) {
      sums = with_multiple(sums, trips, changes[block])
    }
  }
}

// Returns the whole length of the person's walks from each desk, with the spurs at both ends.
pub fn walks(office: Office, desk_of: [Size], hub_of: [u32], person: Size) -> List<i32> {
  (spurs, colleagues) = (office.distances.spurs[..], office.colleagues(person))
  by_hub = product_row(office.distances, hub_of, colleagues)
  all_trips = office.all_trips[person]
  far_ends =
    i32(colleagues.sum(colleague => colleague.trips * spurs[desk_of[colleague.person]].length))
  var lengths = spurs.map(spur => {
    by_hub[spur.hub / lanes][spur.hub % lanes] +% all_trips *% spur.length +% far_ends
  })

  // There's no walk to someone at the same desk.
  for colleague in colleagues {
    desk = desk_of[colleague.person]
    lengths[desk] -= 2 * (colleague.trips * spurs[desk].length)
  }

  lengths
}

// Returns each person's hub.
pub fn hubs(office: Office, desk_of: [Size]) -> List<u32> {
  desk_of.map(desk => office.distances.spurs[desk].hub)
}

simd fn product_row(distances: Distances, hub_of: [u32], colleagues: [Colleague]) -> List<Tile> {
  List.filled_by(distances.block_count, block => product_tile(distances, hub_of, colleagues, block))
}

inline fn product_tile(
  distances: Distances,
  hub_of: [u32],
  colleagues: [Colleague],
  block: Size,
) -> Tile {
  var sums: Tile = [0; lanes]
  for Colleague { person, trips } in colleagues {
    sums = with_multiple(sums, trips, distances.tile(hub_of[person], block))
  }

  sums
}
