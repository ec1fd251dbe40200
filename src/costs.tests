import random
import ./plain
import ./samples { random_building }
import ./walking

fn expect_plain_answers(costs: Costs, plan: Plan) {
  for a, seat in costs.seats {
    for b, other in costs.seats[..a] {
      expect costs.saving(a, b) == walking.saved_by_swap(plan, a, b)
      expect costs.tile(seat.person, other.hub / lanes)[other.hub % lanes]
        == costs.at_hub(seat.person, other.hub)
    }
  }

  for person in 0..plan.desk_of.size {
    for desk, length in walks(plan.office, plan.desk_of, costs.product.hub_of, person) {
      expect length == plain.walk_from(plan.office, plan.desk_of, person, desk)
    }
  }
}

fn expect_plain_answers_through_swaps(seed: Int, desk_count: Size) {
  office = random_building(seed, desk_count)
  first_desks = office.first_desks() else panic("nobody is new")
  var plan = Plan.of(office, desk_count, first_desks) else panic("it's legal")
  var costs = Costs(office, plan), rng = random.new(seed)
  expect_plain_answers(costs, plan)
  for _ in 0..10 {
    (a, b) = (rng.below(desk_count), rng.below(desk_count))
    if a == b or not plan.swap(a, b) { continue }
    costs.follow_swap(plan, a, b)
    expect_plain_answers(costs, plan)
  }
}

test "the product and every saving are the plain ones, and stay so through swaps" (
  seed: Int,
  size: u8,
) {
  expect_plain_answers_through_swaps(seed, 2 + size % 40)
}

test "and so they are for someone with many colleagues" {
  set_time_limit(120s)
  expect [0, 1, 2, 3, 4, 5].any(
    seed => random_building(seed, 80).colleagues(0).size > many_colleagues
  )
  expect_plain_answers_through_swaps(each(0..6), 80)
}
