import random
import ./access
import ./plain
import ./samples {
  Intake, Mix, coarse_building, corridor, is_legal, people_at, plain_desks, random_building,
  random_office, visits,
}
import ./walking

// Scores a swap by adding up all the walking before and after it.
fn plain_swap(plan: Plan, a: Size, b: Size) -> Swap? {
  after = plain.swapped(plan.desk_of, a, b)
  if not is_legal(plan.office, after.size, after) { return none }
  Swap {
    a,
    b,
    saving: walking.total(plan.office, plan.desk_of) - walking.total(plan.office, after),
  }
}

fn expect_plain_answers(edit savings: Savings, plan: Plan, bans: Bans, record: Int) {
  var swaps = List<Swap>()
  for p, person in plan.office.people {
    first = person.desk else continue
    if plan.desk_of[p] == first { continue }
    if plain_swap(plan, plan.desk_of[p], first) is some(swap) { swaps.push(swap) }
  }

  for a in 0..plan.occupant.size {
    for b in 0..a {
      swap = plain_swap(plan, a, b) else continue
      expect savings.costs.saving(a, b) == swap.saving
      if swap.saving != 0 and plan.extra_movers(a, b) >= 0 { swaps.push(swap) }
    }
  }

  swaps.retain(swap => swap.saving > record or bans.end(plan, swap.a, swap.b) is none)
  for extra in -2..=2 {
    expected =
      swaps.filter(swap => plan.extra_movers(swap.a, swap.b) == extra).min_by(swap => -swap.saving)
    var untouched = copy savings
    expect untouched.best(plan, bans, extra, Int.min_value(), record).map(in_order)
      == expected.map(in_order)
    if expected is some(swap) {
      expect savings.best(plan, bans, extra, swap.saving + 1, record) is none
    }

    expect savings.best(plan, bans, extra, Int.min_value(), record).map(in_order)
      == expected.map(in_order)
  }
}

fn in_order(swap: Swap) -> Swap {
  Swap { ..swap, a: max(swap.a, swap.b), b: min(swap.a, swap.b) }
}

fn expect_plain_answers_through(office: Office, swaps: [(Size, Size)]) {
  var plan = access.first_plan(office, office.people.size)
  var savings = Savings(office, plan), bans = Bans()
  expect_plain_answers(edit savings, plan, bans, 0)
  for (a, b) in swaps {
    if a == b or not plan.can_trade(a, b) { continue }
    bans.step += 1
    bans.add(plan, a, b, 1 + a % 3)
    expect plan.swap(a, b)
    savings.follow_swap(plan, a, b)
    expect_plain_answers(edit savings, plan, bans, 20 * (b % 3))
  }
}

test "every saving equals a plain recalculation, through any swaps" (
  seed: Int,
  size: u8,
  swaps: List<(u8, u8)>,
  intake: Intake,
  closes_desks: Bool,
) {
  count = 1 + size % 20
  desk_pairs = swaps.first_items(8).map(((a, b)) => (Size(a % count), Size(b % count)))
  expect_plain_answers_through(random_office(seed, count, Mix { intake, closes_desks }), desk_pairs)
  expect_plain_answers_through(
    random_building(seed, count, Mix { intake, closes_desks }),
    desk_pairs,
  )
}

test "savings are exact at the largest numbers that an office allows" {
  // The first two people each walk the whole corridor to a colleague, as often as anyone may.
  (trips, spacing) = each((200_000_000, 1), (1, 200_000_000))
  all_visits = [visits(0, 3, i32(trips)), visits(1, 2, i32(trips))]
  office = corridor(people_at([0, 5, 1, 4]), plain_desks(6), all_visits, spacing)
  expect_plain_answers_through(office, [(0, 5), (1, 0), (4, 5), (0, 5), (2, 0), (1, 4), (3, 5)])
}

test "savings stay exact in an office so large that a swap shifts few of them" {
  set_time_limit(120s)
  seed = each(0..6)
  var rng = random.new(seed)
  swaps = List.filled_by(12, _ => (Size(rng.below(80)), Size(rng.below(80))))
  expect_plain_answers_through(each(random_office(seed, 80), random_building(seed, 80)), swaps)
}

test "where there are too many ties to compare, the swap that's found is still one of the best" {
  set_time_limit(120s)
  office = coarse_building(each(0..6), 400)
  var plan = access.first_plan(office, office.people.size), savings = Savings(office, plan)
  for step in 0..12 {
    extra = 2 - step % 3
    var most: Int? = none
    for a in 0..plan.occupant.size {
      for b in 0..a {
        if plan.extra_movers(a, b) != extra or not plan.can_trade(a, b) { continue }
        saving = walking.saved_by_swap(plan, a, b)
        if saving != 0 { most = max(saving, most else saving) }
      }
    }

    found = savings.best(plan, Bans(), extra, Int.min_value(), 0)
    expect found?.saving == most
    swap = found else continue
    expect walking.saved_by_swap(plan, swap.a, swap.b) == swap.saving
    expect plan.extra_movers(swap.a, swap.b) == extra and plan.swap(swap.a, swap.b)
    savings.follow_swap(plan, swap.a, swap.b)
  }
}
