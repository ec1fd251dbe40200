import ./access
import ./plain
import ./samples {
  Intake, Mix, coarse_building, corridor, is_legal, paired_building, people_at, plain_desks, visits,
}
import ./walking

// Moves each pair in turn, and compares its saving with that from trying every two empty desks.
fn expect_best_desks(office: Office) {
  var plan = access.first_plan(office, office.people.size)
  costs = Costs(office, plan)
  var finder = Finder { hope_table: HopeTable(costs), costs, vacancies: Vacancies(office, plan) }
  for p, person in office.people {
    for Colleague { person: q, trips } in office.colleagues(p) {
      if person.is_fixed or office.people[q].is_fixed { continue }
      least = walking.total(office, plan.desk_of) - plain.pair_saving(office, plan.desk_of, p, q)
      pair = Pair { p, q, trips }
      if finder.best_desks(plan, pair) is some((x, y)) { finder.move(edit plan, pair, x, y) }
      expect walking.total(office, plan.desk_of) == least
    }
  }
}

test "a pair goes to the best two empty desks" (
  seed: Int,
  size: u8,
  intake: Intake,
  closes_desks: Bool,
) {
  expect_best_desks(paired_building(seed, size % 50, Mix { intake, closes_desks }))
}

test "a pair finds the best desks in larger buildings, and in crowded places" {
  set_time_limit(120s)
  seed = each(0..3)
  expect_best_desks(each(paired_building(seed, 120), coarse_building(seed, 200)))
}

test "a pair finds the best desks on a corridor of over 16 blocks" {
  far_apart = people_at([0, 1, 140, 141, 298, 299])
  chain = [visits(0, 1, 9), visits(1, 2, 1), visits(2, 3, 9), visits(3, 4, 2), visits(4, 5, 9)]
  expect_best_desks(corridor(far_apart, plain_desks(300), chain))
}

test "a pair's saving is exact at the largest numbers that an office allows" {
  (trips, spacing) = each((50_000_000, 1), (1, 50_000_000))
  all_visits = [visits(0, 1, i32(3 * trips)), visits(0, 2, i32(trips)), visits(1, 2, i32(trips))]
  seats = each([Size(0), 5, 1], [Size(0), 1, 5])
  expect_best_desks(corridor(people_at(seats), plain_desks(6), all_visits, spacing))
}

test "pairs only move while two moves are left" {
  // Two pairs each work with a fixed person at the far end of the corridor.
  var people = people_at([0, 1, 2, 3, 19])
  people[4].is_fixed = true
  all_visits = [visits(0, 1, 9), visits(2, 3, 9), visits(1, 4, 2), visits(3, 4, 1)]
  office = corridor(people, plain_desks(20), all_visits)
  (limit, moved) = each((1, 0), (2, 2), (3, 2), (4, 4), (9, 4))
  var plan = access.first_plan(office, limit)
  expect move_together(office, edit plan) == (moved > 0)
  expect plan.moved == moved and is_legal(office, limit, plan.desk_of)
}
