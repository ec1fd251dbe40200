import random
import ./office { Office }
import ./samples { corridor, is_legal, people_at, plain_desks, random_office, visits }
import ./walking

// Scores a swap by adding up all the walking before and after it.
fn plain_swap(plan: Plan, a: Size, b: Size) -> Swap? {
  after = plan.desk_of.map(desk => Size(if desk == a { b } else if desk == b { a } else { desk }))
  if not is_legal(plan.office, after.size, after) { return none }
  Swap {
    a,
    b,
    saving: walking.total(plan.office, plan.desk_of) - walking.total(plan.office, after),
  }
}

fn expect_plain_answers(savings: Savings, plan: Plan) {
  var swaps = List<Swap>()
  for a, row in savings.rows {
    expect row.peaks == find_peaks(row.cells, savings.settled[..a])
    for b in 0..a {
      plain = plain_swap(plan, a, b)
      expect savings.get(a, b) == plain
      if plain is some(swap) and swap.saving != 0 { swaps.push(swap) }
    }
  }

  for count in 0..=2 {
    rivals = swaps.filter(s => Int(plan.is_settled(s.a)) + Int(plan.is_settled(s.b)) == count)
    expect savings.best(count, _ => true) == rivals.min_by(s => -s.saving)
    expect savings.best(count, s => s.b % 2 == 0)
      == rivals.filter(s => s.b % 2 == 0).min_by(s => -s.saving)
  }
}

fn expect_plain_answers_through(office: Office, swaps: [(Size, Size)]) {
  var plan = Plan.of(office, office.people.size, office.first_desks()) else panic("it's legal")
  var savings = Savings(plan)
  expect_plain_answers(savings, plan)
  for (a, b) in swaps {
    if a == b or not plan.swap(a, b) { continue }
    savings.follow_swap(plan, a, b)
    expect_plain_answers(savings, plan)
  }
}

test "every saving equals a plain recalculation, through any swaps" (
  seed: Int,
  size: u8,
  swaps: List<(u8, u8)>,
) {
  count = 1 + size % 20
  desk_pairs = swaps.first_items(8).map(((a, b)) => (Size(a % count), Size(b % count)))
  expect_plain_answers_through(random_office(seed, count), desk_pairs)
}

test "savings are exact at the largest numbers that an office allows" {
  // The first two people each walk the whole corridor to a colleague, as often as anyone may.
  (trips, gap) = each((200_000_000, 1), (1, 200_000_000))
  all_visits = [visits(0, 3, i32(trips)), visits(1, 2, i32(trips))]
  office = corridor(people_at([0, 5, 1, 4]), plain_desks(6), all_visits, gap)
  expect_plain_answers_through(office, [(0, 5), (1, 0), (4, 5), (0, 5), (2, 0), (1, 4), (3, 5)])
}

test "savings stay exact in an office so large that a swap shifts few of them" {
  set_time_limit(120s)
  seed = each(0..6)
  var rng = random.new(seed)
  swaps = List.filled_by(12, _ => (Size(rng.below(80)), Size(rng.below(80))))
  expect_plain_answers_through(random_office(seed, 80), swaps)
}
