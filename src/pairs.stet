// Moves two colleagues to empty desks together. The search can miss that, since whoever went first
// would walk further until the other followed.
//
// A desk's *worth* to one of the two is their gain there, with their trips to the other made free.
// The *value* of two desks is their worths, less those trips times the walk between them. A move
// saves the value of the new desks less that of the old ones. Hopes (hope_table.stet) and gaps
// (vacancies.stet) give a bound on the value for any two blocks, so few desks are ever tried.
part proofs/pairs

import parallel
import ./costs { Costs, cost_fits, exact_gain, hub_of_person, reach }
import ./distances { Spur }
import ./floor_plan { max_length }
import ./hope_table { HopeTable }
import ./office { Colleague, Office, Trips, Visits, trips_with }
import ./packs { block_of }
import ./peaks { highest_of }
import ./plan { Plan, is_swap, keeps_rules }
import ./tiles { lanes, with_multiple }
import ./vacancies { Vacancies, can_replace, is_vacancy }
import ./walking { all_walking }

// If two moves are left, no two colleagues could lower the walking in all by both going to desks
// that are empty, unless that would break a rule.
pub spec fn strands_no_pair(plan: Plan) -> Bool {
  plan.limit - plan.moved < 2
    or every row in plan.office.visits { row.trips == 0 or is_well_placed(plan, row.from, row.to) }
}

spec fn is_well_placed(plan: Plan, p: Size, q: Size) -> Bool {
  opaque

  max(p, q) < plan.desk_of.size and every x in 0..plan.occupant.size {
    every y in 0..plan.occupant.size {
      rival = plan.desk_of.with_item_at(p, x).with_item_at(q, y)
      if plan.occupant[x] is none and plan.occupant[y] is none {
        all_walking(plan.office, rival) >= all_walking(plan.office, plan.desk_of)
          or not keeps_rules(plan.office, plan.limit, rival)
      }
    }
  }
}

// Few pairs can do better, so this many at a time are first sifted on all cores.
const batch_size = 256

// Two colleagues, neither of whom is fixed, and the trips between them.
data Pair { p: Size, q: Size, trips: Trips }

inline fn Pair.flipped(self) -> Pair { Pair { p: @q, q: @p, trips: @trips } }

// A vacancy that suits someone, and its worth to them.
data Offer { desk: Size, worth: i32 }

// The highest value so far, and the desks for p and q that have it, unless they're the old ones.
data Best { value: Int, desks: (Size, Size)? = none }

// What it takes to find a pair's best desks.
type Finder { costs: Costs, hope_table: HopeTable, vacancies: Vacancies }

// Moves pairs until none would save walking, or fewer than two moves are left. Returns whether it
// moved any. `office` is the plan's.
pub fn move_together(office: Office, edit plan: Plan) -> Bool {
  proved require identical(office, plan.office)
  claim is_progress(old plan, plan, result), strands_no_pair(plan)

  if not has_two_moves_left(plan) { return false }
  (pairs, costs) = (pairs_in(office), Costs(office, plan))
  var finder = Finder { hope_table: HopeTable(costs), costs, vacancies: Vacancies(office, plan) }
  var has_moved = false
  while finder.try_each(edit plan, pairs) { has_moved = true }

  has_moved
}

// Lists each pair once.
fn pairs_in(office: Office) -> List<Pair> {
  claim are_all_pairs(office, result)

  var pairs = List<Pair>()
  for p, person in office.people {
    invariant every pair in pairs { pair.is_in(office) }
    invariant every done in 0..p { are_listed(office, pairs, done, office.colleagues_of(done)) }

    spec earlier = pairs
    colleagues = office.colleagues(p)
    for n, Colleague { person: q, trips } in colleagues {
      invariant earlier.is_prefix_of(pairs), every pair in pairs { pair.is_in(office) }

      if q < p or person.is_fixed or office.people[q].is_fixed { continue }
      proof colleagues_make_pair(office, p, n)
      pairs.push(Pair { p, q, trips })
    }
  }

  pairs
}

// Goes through the pairs once, and returns whether any moved.
fn Finder.try_each(edit self, edit plan: Plan, pairs: [Pair]) -> Bool {
  from constants
  proved require @is_for(plan), are_all_pairs(plan.office, pairs)
  claim @is_for(plan), is_progress(old plan, plan, result), result or strands_no_pair(plan)

  var has_moved = false, done: Size = 0
  while done < pairs.size and has_two_moves_left(plan) {
    invariant @is_for(plan), is_progress(old plan, plan, has_moved)
    invariant has_moved or every pair in pairs[..done] { is_well_placed(old plan, pair.p, pair.q) }

    batch = pairs[done..].first_items(batch_size)
    if @try_batch(edit plan, batch) { has_moved = true }
    done += batch.size
  }

  proof if not has_moved and done == pairs.size { all_are_tried(plan, pairs) }
  has_moved
}

fn Finder.try_batch(edit self, edit plan: Plan, pairs: [Pair]) -> Bool {
  from constants
  proved require @is_for(plan), has_two_moves_left(plan)
  proved require every pair in pairs { pair.is_in(plan.office) }
  claim @is_for(plan), is_progress(old plan, plan, result)
  claim result or every pair in pairs { is_well_placed(old plan, pair.p, pair.q) }

  could_save = parallel.filled_by(pairs.size, n => @best_desks(plan, pairs[n]) is not none)
  var has_moved = false
  for n, pair in pairs {
    invariant @is_for(plan), is_progress(old plan, plan, has_moved)
    invariant has_moved or every tried in pairs[..n] { is_well_placed(old plan, tried.p, tried.q) }

    if not could_save[n] or not has_two_moves_left(plan) { continue }

    // An earlier pair may have taken their desks.
    (x, y) = @best_desks(plan, pair) else continue
    proof saving_from_values(plan, pair, x, y)
    @move(edit plan, pair, x, y)
    has_moved = true
  }

  has_moved
}

fn has_two_moves_left(plan: Plan) -> Bool { plan.moved + 2 <= plan.limit }

fn Finder.move(edit self, edit plan: Plan, pair: Pair, x: Size, y: Size) {
  from constants
  proved require @is_for(plan), pair.is_in(plan.office), is_choice(plan, pair, x, y)
  claim @is_for(plan), identical(plan.office, old plan.office), plan.limit == old plan.limit
  claim plan.desk_of == (old plan.desk_of).with_item_at(pair.p, x).with_item_at(pair.q, y)

  spec earlier = plan
  (a, b) = (plan.desk_of[pair.p], plan.desk_of[pair.q])
  swap(edit plan, a, x, edit @costs, edit @hope_table)
  swap(edit plan, b, y, edit @costs, edit @hope_table)
  @vacancies.follow(proof_only(earlier), plan, [a, b, x, y])
}

fn swap(edit plan: Plan, a: Size, b: Size, edit costs: Costs, edit table: HopeTable) {
  from constants
  proved require identical(costs.plan, plan), identical(table.plan, plan)
  claim identical(costs.plan, plan), identical(table.plan, plan)
  claim is_swap(old plan, plan, a, b), plan.limit == old plan.limit

  if not plan.swap(a, b) {
    panic("a pair only goes to desks that suit them, with moves to spare")
  }

  costs.follow_swap(plan, a, b)
  _ = table.follow_swap(plan, costs, a, b)
}

// Returns the empty desks for p and q that would save most, if any would save walking.
simd fn Finder.best_desks(self, plan: Plan, pair: Pair) -> (Size, Size)? {
  proved require @is_for(plan), pair.is_in(plan.office)
  claim if result is some((x, y)) {
    is_choice(plan, pair, x, y) and value_of(plan, pair, x, y) > value_now(plan, pair)
  } else {
    is_well_placed(plan, pair.p, pair.q)
  }

  apart = plan.office.distances.between_hubs(@costs.hub_of(pair.p), @costs.hub_of(pair.q))
  own = @bounds(plan, pair)
  var theirs = @bounds(plan, pair.flipped()), best = Best { value: Int(pair.trips) * apart }
  their_most = highest_of(theirs)
  for block, bound in own {
    invariant best.is_sound(plan, pair), @are_bounds(plan, pair.flipped(), theirs)
    invariant every done in 0..block { @covers_block(plan, pair, done, best.value) }

    most = Int(bound) + their_most - Int(pair.trips) * @vacancies.least_gaps[block]
    proof least_gap_covers_block(self, plan, pair, block, bound, their_most)
    if most > best.value { @try_block(plan, pair, block, bound, edit theirs, edit best) }
  }

  proof if best.desks is none { shortlists_are_enough(self, plan, pair) }
  best.desks
}

// Tries p at a block's vacancies, which are worth at most `bound`. Where it works out q's offers,
// it also tightens their bound.
inline fn Finder.try_block(
  self,
  plan: Plan,
  pair: Pair,
  block: Size,
  bound: i32,
  edit theirs: [i32],
  edit best: Best,
) {
  proved require @is_for(plan), pair.is_in(plan.office), best.is_sound(plan, pair)
  proved require @is_bound(plan, pair, block, bound), @are_bounds(plan, pair.flipped(), theirs)
  claim best.is_sound(plan, pair), best.value >= old best.value
  claim @are_bounds(plan, pair.flipped(), theirs), @covers_block(plan, pair, block, best.value)

  // The most that q's desk could add to the value.
  gaps = @vacancies.gaps[block][..theirs.size]
  var rest = Int.min_value()
  for other, gap in gaps { rest = max(rest, theirs[other] - Int(pair.trips) * gap) }

  proof gaps_cover_block(self, plan, pair, block, bound, theirs, rest)
  if bound + rest <= best.value { return }
  (own, most) = @offers(plan, pair, block)
  proof gaps_cover_block(self, plan, pair, block, most, theirs, rest)
  if most + rest <= best.value { return }

  for other, gap in gaps {
    // Each of q's blocks is either ruled out by its gap, or tried desk by desk.
    invariant every done in 0..other { @covers(plan, pair, block, done, best.value) }
    invariant best.is_sound(plan, pair), best.value >= old best.value

    proof gap_covers(self, plan, pair, block, other, most, theirs[other])
    if Int(most) + theirs[other] - Int(pair.trips) * gap <= best.value { continue }
    (offers, their_most) = @offers(plan, pair.flipped(), other)
    theirs[other] = their_most
    best.try_offers(plan, pair, own, offers)
  }
}

inline fn Best.try_offers(edit self, plan: Plan, pair: Pair, own: [Offer], theirs: [Offer]) {
  proved require @is_sound(plan, pair)
  proved require are_offers(plan, pair, own), are_offers(plan, pair.flipped(), theirs)
  claim @is_sound(plan, pair), @value >= old @value
  claim every x in own {
    every y in theirs {
      x.desk == y.desk or value_of(plan, pair, x.desk, y.desk) <= @value
    }
  }

  for x in own {
    for y in theirs {
      walk = plan.office.distances.between(x.desk, y.desk)
      value = Int(x.worth) + y.worth - pair.trips * walk
      if value > @value and x.desk != y.desk { self = Best { value, desks: (x.desk, y.desk) } }
    }
  }
}

// Returns, for each block, the most that a desk there could be worth to p.
inline fn Finder.bounds(self, plan: Plan, pair: Pair) -> List<i32> {
  proved require @is_for(plan), pair.is_in(plan.office)
  claim @are_bounds(plan, pair, result)

  (desk, their_hub) = (plan.desk_of[pair.p], @costs.hub_of(pair.q))
  var bounds = List<i32>()
  bounds.reserve(@hope_table.nearest.width * lanes)
  for n in 0..@hope_table.nearest.width {
    invariant bounds.size == n * lanes
    invariant every block, bound in bounds { bound == @most_worth(plan, pair, block) }

    walks = @hope_table.nearest.tile(their_hub, n)
    prove every k in 0..lanes { 0 <= pair.trips * walks[k] <= max_length } by {
      mul_monotonic(walks[k], plan.office.distances.longest, pair.trips)
      mul_monotonic(pair.trips, plan.office.all_trips[pair.p], plan.office.distances.longest)
    }

    tile = with_multiple(@hope_table.tile(desk, n), pair.trips, walks)
    prove every k in 0..lanes { tile[k] == @most_worth(plan, pair, n * lanes + k) }
    bounds.extend(tile)
  }

  bounds.truncate(plan.office.distances.block_count)
  proof hopes_bound_worth(self, plan, pair)
  bounds
}

// Returns the desks on a block's shortlist that suit p, and the most that any is worth.
inline fn Finder.offers(self, plan: Plan, pair: Pair, block: Size) -> (List<Offer>, i32) {
  proved require @is_for(plan), pair.is_in(plan.office)
  claim are_offers(plan, pair, result.0), @is_bound(plan, pair, block, result.1)
  claim every desk in @vacancies.shortlists[block] {
    not may_take(plan, pair.p, desk) or any offer in result.0 { offer.desk == desk }
  }

  desks = @vacancies.shortlists[block][..]
  var offers = List<Offer>(), most = i32.min_value()
  if desks.is_empty() { return (offers, most) }

  seat = @costs.seats[plan.desk_of[pair.p]]
  own_costs = @costs.tile(seat.person, block)
  to_colleague = plan.office.distances.tile(@costs.hub_of(pair.q), block)
  offers.reserve(desks.size)
  for desk in desks {
    if not plan.office.may_sit(pair.p, desk) { continue }
    Spur { hub, length } = plan.office.distances.spurs[desk]
    gain = seat.gain(own_costs[hub % lanes], length)
    worth = gain + pair.trips * (to_colleague[hub % lanes] + length)
    prove worth == worth_of(plan, pair, desk) by {
      cost_fits(plan.office, plan.desk_of, pair.p, desk)
      cost_fits(plan.office, plan.desk_of, pair.p, plan.desk_of[pair.p])
    }

    offers.push(Offer { desk, worth })
    most = max(most, worth)
  }

  (offers, most)
}
