// Why the best of the desks that are tried is the best of all the empty ones.
part of pairs

spec fn Finder.is_for(self, plan: Plan) -> Bool {
  identical(@costs.plan, plan) and identical(@hope_table.plan, plan) and @vacancies.are_for(plan)
}

// Either there's less walking, or nothing has changed.
pub spec fn is_progress(before: Plan, after: Plan, has_moved: Bool) -> Bool {
  if not has_moved { return identical(after, before) }
  identical(after.office, before.office)
    and after.limit == before.limit
    and all_walking(before.office, after.desk_of) < all_walking(before.office, before.desk_of)
}

spec fn Pair.is_in(self, office: Office) -> Bool {
  @p != @q
    and is_free(office, @p)
    and is_free(office, @q)
    and @trips == trips_with(office.colleagues_of(@p), @q)
    and @trips == trips_with(office.colleagues_of(@q), @p)
    and @trips <= min(office.all_trips[@p], office.all_trips[@q])
}

spec fn is_free(office: Office, p: Int) -> Bool { office.people.get(p)?.is_fixed == false }

spec fn may_take(plan: Plan, p: Size, desk: Size) -> Bool {
  is_vacancy(plan, desk)
    and p < plan.office.people.size
    and every need in plan.office.people[p].needs { plan.office.desks[desk].features.has(need) }
}

spec fn is_choice(plan: Plan, pair: Pair, x: Size, y: Size) -> Bool {
  x != y and may_take(plan, pair.p, x) and may_take(plan, pair.q, y)
}

spec fn worth_of(plan: Plan, pair: Pair, desk: Size) -> Int {
  opaque

  exact_gain(plan, plan.desk_of.get(pair.p) else 0, desk)
    + pair.trips * reach(plan.office, plan.desk_of, pair.q, desk)
}

spec fn value_of(plan: Plan, pair: Pair, x: Size, y: Size) -> Int {
  worth_of(plan, pair, x)
    + worth_of(plan, pair.flipped(), y)
    - pair.trips * plan.office.distances.walk(x, y)
}

// The value of the desks that the two have.
spec fn value_now(plan: Plan, pair: Pair) -> Int {
  pair.trips * plan.office.distances.apart(
    hub_of_person(plan.office, plan.desk_of, pair.p),
    hub_of_person(plan.office, plan.desk_of, pair.q),
  )
}

spec fn Best.is_sound(self, plan: Plan, pair: Pair) -> Bool {
  (x, y) = @desks else return @value == value_now(plan, pair)
  is_choice(plan, pair, x, y) and @value == value_of(plan, pair, x, y) > value_now(plan, pair)
}

spec fn are_offers(plan: Plan, pair: Pair, offers: [Offer]) -> Bool {
  every offer in offers {
    may_take(plan, pair.p, offer.desk) and offer.worth == worth_of(plan, pair, offer.desk)
  }
}

// No desk on the block's shortlist that suits p is worth more than this.
spec fn Finder.is_bound(self, plan: Plan, pair: Pair, block: Int, bound: Int) -> Bool {
  0 <= block < @vacancies.shortlists.size and every desk in @vacancies.shortlists[block] {
    if may_take(plan, pair.p, desk) { worth_of(plan, pair, desk) <= bound }
  }
}

spec fn Finder.are_bounds(self, plan: Plan, pair: Pair, bounds: [i32]) -> Bool {
  bounds.size == @vacancies.shortlists.size
    and every block, bound in bounds { @is_bound(plan, pair, block, bound) }
}

// No desk for p on one block's shortlist, with one for q on the other's, has a higher value.
spec fn Finder.covers(self, plan: Plan, pair: Pair, block: Int, other: Int, value: Int) -> Bool {
  shortlists = @vacancies.shortlists[..]
  0 <= min(block, other) and max(block, other) < shortlists.size and every x in shortlists[block] {
    every y in shortlists[other] {
      if is_choice(plan, pair, x, y) { value_of(plan, pair, x, y) <= value }
    }
  }
}

spec fn Finder.covers_block(self, plan: Plan, pair: Pair, block: Int, value: Int) -> Bool {
  every other in 0..@vacancies.shortlists.size { @covers(plan, pair, block, other, value) }
}

spec fn Finder.most_worth(self, plan: Plan, pair: Pair, block: Int) -> Int {
  @hope_table.hope(plan.desk_of.get(pair.p) else 0, block)
    + pair.trips * @hope_table.nearest.walk(hub_of_person(plan.office, plan.desk_of, pair.q), block)
}

spec fn are_listed(office: Office, pairs: [Pair], p: Size, colleagues: [Colleague]) -> Bool {
  every c in colleagues {
    if p < c.person and is_free(office, p) and is_free(office, c.person) {
      any pair in pairs { pair.p == p and pair.q == c.person }
    }
  }
}

spec fn are_all_pairs(office: Office, pairs: [Pair]) -> Bool {
  (every pair in pairs { pair.is_in(office) })
    and every p in 0..office.people.size { are_listed(office, pairs, p, office.colleagues_of(p)) }
}

proof fn colleagues_make_pair(office: Office, p: Size, n: Size) {
  spec colleagues = office.colleagues_of(p)

  require is_free(office, p), n < colleagues.size and is_free(office, colleagues[n].person)

  claim Pair { p, q: colleagues[n].person, trips: colleagues[n].trips }.is_in(office)

  costs.trips_seen_from(office, p, colleagues[n].person)
}

proof fn saving_from_values(plan: Plan, pair: Pair, x: Size, y: Size) {
  require pair.is_in(plan.office), is_choice(plan, pair, x, y)

  spec after = plan.desk_of.with_item_at(pair.p, x).with_item_at(pair.q, y)
  claim all_walking(plan.office, plan.desk_of) - all_walking(plan.office, after)
    == value_of(plan, pair, x, y) - value_now(plan, pair)

  costs.pair_saving_from_gains(plan, pair.p, pair.q, x, y)
}

proof fn hopes_bound_worth(finder: Finder, plan: Plan, pair: Pair) {
  require finder.is_for(plan), pair.is_in(plan.office)
  claim every desk in 0..plan.occupant.size {
    worth_of(plan, pair, desk) <= finder.most_worth(plan, pair, block_of(plan, desk))
  } by {
    hope_table.hope_covers_gain_without(finder.hope_table, pair.p, pair.q, desk)
  }
}

proof fn gap_covers(
  finder: Finder,
  plan: Plan,
  pair: Pair,
  block: Size,
  other: Size,
  own: Int,
  theirs: Int,
) {
  require finder.is_for(plan)
  require finder.is_bound(plan, pair, block, own),
    finder.is_bound(plan, pair.flipped(), other, theirs)

  spec gap = finder.vacancies.gaps[block][other]
  claim finder.covers(plan, pair, block, other, own + theirs - pair.trips * gap)
}

proof fn gaps_cover_block(
  finder: Finder,
  plan: Plan,
  pair: Pair,
  block: Size,
  own: Int,
  theirs: [i32],
  rest: Int,
) {
  require finder.is_for(plan)
  require finder.is_bound(plan, pair, block, own), finder.are_bounds(plan, pair.flipped(), theirs)
  require every other, gap in finder.vacancies.gaps[block] {
    theirs[other] - pair.trips * gap <= rest
  }

  claim finder.covers_block(plan, pair, block, own + rest)

  prove every other in 0..theirs.size { finder.covers(plan, pair, block, other, own + rest) } by {
    gap_covers(finder, plan, pair, block, other, own, theirs[other])
  }
}

proof fn least_gap_covers_block(
  finder: Finder,
  plan: Plan,
  pair: Pair,
  block: Size,
  own: Int,
  theirs: Int,
) {
  spec count = finder.vacancies.shortlists.size

  require finder.is_for(plan), finder.is_bound(plan, pair, block, own)
  require every other in 0..count { finder.is_bound(plan, pair.flipped(), other, theirs) }

  spec most = own + theirs - pair.trips * finder.vacancies.least_gaps[block]
  claim finder.covers_block(plan, pair, block, most)
}

// Wherever q goes, there's a desk on a shortlist that does at least as well for p as this one.
proof fn shortlist_has_as_good(finder: Finder, plan: Plan, pair: Pair, x: Size, y: Size) {
  require finder.is_for(plan), pair.is_in(plan.office), is_choice(plan, pair, x, y)

  spec listed = finder.vacancies.shortlists[block_of(plan, x)]
  claim any desk in listed {
    is_choice(plan, pair, desk, y) and value_of(plan, pair, desk, y) >= value_of(plan, pair, x, y)
  }

  prove any desk in listed { desk != y and can_replace(plan.office, desk, x) }
  prove every desk in listed {
    if desk != y and can_replace(plan.office, desk, x) {
      value_of(plan, pair, desk, y) >= value_of(plan, pair, x, y)
    }
  } by {
    distances = plan.office.distances
    mul_monotonic(distances.spur_at(desk), distances.spur_at(x), plan.office.all_trips[pair.p])
  }
}

proof fn no_choice_is_better(finder: Finder, plan: Plan, pair: Pair, x: Size, y: Size) {
  require finder.is_for(plan), pair.is_in(plan.office), is_choice(plan, pair, x, y)
  require finder.covers_all(plan, pair)
  claim value_of(plan, pair, x, y) <= value_now(plan, pair)

  shortlist_has_as_good(finder, plan, pair, x, y)
  prove every desk in finder.vacancies.shortlists[block_of(plan, x)] {
    if is_choice(plan, pair, desk, y) { value_of(plan, pair, desk, y) <= value_now(plan, pair) }
  } by {
    shortlist_has_as_good(finder, plan, pair.flipped(), y, desk)
    prove finder.covers(plan, pair, block_of(plan, x), block_of(plan, y), value_now(plan, pair))
  }
}

spec fn Finder.covers_all(self, plan: Plan, pair: Pair) -> Bool {
  every block in 0..@vacancies.shortlists.size {
    @covers_block(plan, pair, block, value_now(plan, pair))
  }
}

proof fn shortlists_are_enough(finder: Finder, plan: Plan, pair: Pair) {
  require finder.is_for(plan), pair.is_in(plan.office), finder.covers_all(plan, pair)
  claim is_well_placed(plan, pair.p, pair.q)

  prove every x in 0..plan.occupant.size {
    every y in 0..plan.occupant.size {
      if is_choice(plan, pair, x, y) {
        all_walking(plan.office, plan.desk_of.with_item_at(pair.p, x).with_item_at(pair.q, y))
          >= all_walking(plan.office, plan.desk_of)
      }
    }
  } by {
    no_choice_is_better(finder, plan, pair, x, y)
    saving_from_values(plan, pair, x, y)
  }
}

// A pair is only tried from its first person, and not at all if either is fixed.
proof fn row_is_tried(plan: Plan, pairs: [Pair], row: Visits) {
  require are_all_pairs(plan.office, pairs),
    every pair in pairs { is_well_placed(plan, pair.p, pair.q) }
  require plan.office.visits.has(row), row.trips > 0
  claim is_well_placed(plan, row.from, row.to)

  (p, q) = (Size(min(row.from, row.to)), Size(max(row.from, row.to)))
  office.weighted_by_rows(plan.office, p, other => Int(other == q))
  prove trips_with(plan.office.colleagues_of(p), q) > 0
  prove any c in plan.office.colleagues_of(p) { c.person == q }
  prove is_well_placed(plan, p, q)
  prove every x: Size {
    every y: Size {
      plan.desk_of.with_item_at(p, x).with_item_at(q, y)
        == plan.desk_of.with_item_at(q, y).with_item_at(p, x)
    }
  }
}

proof fn all_are_tried(plan: Plan, pairs: [Pair]) {
  require are_all_pairs(plan.office, pairs),
    every pair in pairs { is_well_placed(plan, pair.p, pair.q) }
  claim every row in plan.office.visits {
    if row.trips > 0 { is_well_placed(plan, row.from, row.to) }
  } by {
    row_is_tried(plan, pairs, row)
  }
}
