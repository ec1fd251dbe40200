import ./access
import ./office { Office, Visits }
import ./plain
import ./samples {
  Intake, Mix, all_seatings, corridor, is_legal, people_at, plain_desks, random_building,
  random_office, visits,
}

fn search(
  office: Office,
  limit: Size,
  patience: Patience = default_patience,
  seed: Int = 1,
) -> Improvement {
  improve(access.first_plan(office, limit), patience, seed)
}

test "the plan keeps the rules, saves what was predicted, and no one swap betters it" (
  seed: Int,
  size: u8,
  most_moves: u8,
  intake: Intake,
  closes_desks: Bool,
) {
  (count, limit) = (size % 16, most_moves % 16)
  office = random_office(seed, count, Mix { intake, closes_desks })
  best = search(office, limit, 20, seed)
  walked = walking.total(office, best.plan.desk_of)
  expect is_legal(office, limit, best.plan.desk_of)
  expect best.saving == walking.total(office, access.first_plan(office, limit).desk_of) - walked
  for a in 0..count {
    for b in 0..a {
      var next = copy best.plan
      if next.swap(a, b) { expect walking.total(office, next.desk_of) >= walked }
    }
  }
}

fn expect_plain_plan(office: Office, limit: Size, patience: Patience, seed: Int) {
  expect search(office, limit, patience, seed).plan.desk_of
    == plain.search(office, limit, access.first_plan(office, limit).desk_of, patience, seed)
}

test "the plan is the one that scoring every swap at every step gives" (
  seed: Int,
  size: u8,
  most_moves: u8,
  intake: Intake,
  closes_desks: Bool,
) {
  (count, limit) = (size % 14, most_moves % 14)
  expect_plain_plan(random_office(seed, count, Mix { intake, closes_desks }), limit, 40, seed)
  expect_plain_plan(random_building(seed, count, Mix { intake, closes_desks }), limit, 40, seed)
}

test "a banned swap that makes the best plan yet is taken as soon as it's scored" {
  expect_plain_plan(random_building(0, 8), 5, 40, 0)
}

test "the plan is the plain one in larger buildings" {
  set_time_limit(120s)
  seed = each(0..8)
  expect_plain_plan(random_building(seed, 90), 4 + 5 * seed, 40, seed)
}

test "finds the best plan there is, in small offices" {
  set_time_limit(120s)
  office = random_office(each(0..40), 6)
  seatings = all_seatings(office)
  for limit in [1, 2, 3, 6] {
    legal = seatings.filter(seating => is_legal(office, limit, seating))
    least = legal.map(seating => walking.total(office, seating)).min()
    expect walking.total(office, search(office, limit).plan.desk_of) == least
  }
}

test "a pair changes ends of the corridor, though either one alone would walk further" {
  // People 0 and 1 work mostly with each other, and also with person 2, who's fixed at the far end.
  var people = people_at([0, 1, 9])
  people[2].is_fixed = true
  office = corridor(people, plain_desks(10), [visits(0, 1, 9), visits(0, 2, 1), visits(1, 2, 2)])
  expect search(office, 2).plan.desk_of == [7, 8, 9]
}

test "the plan is the plain one when everyone works with everyone" {
  set_time_limit(120s)
  seed = each(0..2)
  var rng = random.new(seed), all_visits = List<Visits>()
  for from in 0..75 {
    for to in 0..from { all_visits.push(visits(from, to, i32(rng.below(9)))) }
  }

  var desks = List.filled_by(80, desk => Size(desk))
  rng.shuffle(edit desks)
  expect_plain_plan(corridor(people_at(desks[..75]), plain_desks(80), all_visits), 12, 15, seed)
}
