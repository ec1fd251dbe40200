import random
import ./distances { Distances }
import ./floor_plan { Walkway }
import ./office { Trips, Visits }
import ./plain
import ./samples {
  Intake, Mix, all_seatings, corridor, is_legal, paired_building, people_at, plain_desks,
  random_office, random_walkways, visits,
}

// Fails if a group could stay put, or someone could swap back, with no more walking.
fn expect_no_idle_moves(office: Office, plan: Plan) {
  first = List.filled_by(plan.desk_of.size, p => office.people[p].desk else plan.desk_of[p])
  var rivals = moves.groups(plan).map(group => {
    // Whoever that turns out gets the desk that it frees.
    left = group.people.map(p => first[p])
    freed = group.people.map(p => plan.desk_of[p]).filter(desk => not left.has(desk))
    List.filled_by(first.size, p => {
      if group.people.has(p) {
        first[p]
      } else if left.has(plan.desk_of[p]) {
        freed[0]
      } else {
        plan.desk_of[p]
      }
    })
  })

  for p, now in plan.desk_of {
    if now == first[p] { continue }
    rivals.push(plan.desk_of.map(d => if d == now {
      first[p]
    } else if d == first[p] {
      now
    } else {
      d
    }))
  }

  for rival in rivals.filter(rival => is_legal(office, plan.limit, rival)) {
    expect walking.total(office, rival) > walking.total(office, plan.desk_of)
  }
}

// Fails if a newcomer would do better at an empty desk, or by a trade with another.
fn expect_newcomers_well_seated(office: Office, plan: Plan) {
  walked = walking.total(office, plan.desk_of)
  for p, person in office.people {
    if person.desk is not none { continue }
    for desk in 0..office.desks.size {
      if plan.desk_of.find(desk) is some(q) and office.people[q].desk is not none { continue }
      rival = plain.swapped(plan.desk_of, plan.desk_of[p], desk)
      if is_legal(office, plan.limit, rival) { expect walking.total(office, rival) >= walked }
    }
  }
}

// Fails if two moves are left, and two colleagues would do better at empty desks.
fn expect_no_stranded_pair(office: Office, plan: Plan) {
  if plan.limit - plan.moved < 2 { return }
  for p in 0..office.people.size {
    for c in office.colleagues(p) {
      expect plain.pair_saving(office, plan.desk_of, p, c.person) == 0
    }
  }
}

test "with moves to spare, no two colleagues would do better at empty desks" (
  seed: Int,
  size: u8,
  most_moves: u8,
  intake: Intake,
  closes_desks: Bool,
) {
  office = paired_building(seed, size % 60, Mix { intake, closes_desks })
  plan = new_plan(office, most_moves % 32, 5, seed)
  expect is_legal(office, most_moves % 32, plan.desk_of)
  expect_no_stranded_pair(office, plan)
  expect_no_idle_moves(office, plan)
  expect_newcomers_well_seated(office, plan)
}

test "a new plan keeps the rules, and nobody moves for nothing" (
  seed: Int,
  size: u8,
  most_moves: u8,
  meets_needs: Bool,
  intake: Intake,
  closes_desks: Bool,
) {
  office = random_office(seed, size % 24, Mix { meets_needs, intake, closes_desks })
  limit = most_moves % 24
  plan = new_plan(office, limit, 30, seed) catch _ {
    expect not meets_needs  // access.tests checks when that's right.
    return
  }

  expect is_legal(office, limit, plan.desk_of)
  expect_no_idle_moves(office, plan)
  expect_newcomers_well_seated(office, plan)
  expect_no_stranded_pair(office, plan)
  if meets_needs {
    start = access.first_plan(office, limit)
    expect start.moved == 0
    expect walking.total(office, plan.desk_of) <= walking.total(office, start.desk_of)
  }
}

test "if a need takes one swap in a full office, and that's the limit, it's the best swap" (
  seed: Int,
  is_new: Bool,
) {
  var rng = random.new(seed), people = people_at([0, 1, 2, 3, 4]), desks = plain_desks(5)
  people[0].needs = ["step-free"]
  if is_new { people[0].desk = none }
  limit = if is_new { 1 } else { 2 }
  for desk in 1..5 {
    if desk == 1 or rng.chance(0.7) { desks[desk].features = ["step-free"] }
  }

  var rows = List<Visits>()
  for from in 0..5 {
    for to in 0..from {
      rows.push(visits(from, to, Trips(rng.below(2) * rng.below(20))))
    }
  }

  // The walks are short enough that rounding the prices can't make two swaps tie.
  (place_count, ways) = random_walkways(edit rng, 5)
  walkways = ways.map(way => Walkway { ..way, length: way.length % 500 })
  office = Office(people, desks, Distances(5, place_count, walkways), [rows])
  legal = all_seatings(office).filter(seating => is_legal(office, limit, seating))
  expect walking.total(office, new_plan(office, limit, 30, seed).desk_of)
    == legal.map(seating => walking.total(office, seating)).min()
}

test "idle moves are taken back from any plan" (seed: Int, intake: Intake, closes_desks: Bool) {
  office = random_office(seed, 10, Mix { intake, closes_desks })
  var plan = access.first_plan(office, 10), rng = random.new(seed)
  for _ in 0..20 { _ = plan.swap(rng.below(5), 5 + rng.below(5)) }
  trimmed = without_idle_moves(plan)
  expect_no_idle_moves(office, trimmed)
  expect walking.total(office, trimmed.desk_of) <= walking.total(office, plan.desk_of)
}

test "a ring that saves nothing is dropped, though undoing it a swap at a time would cost" {
  // Two pairs of neighbours trade places, with no change in anyone's walking.
  office = corridor(people_at([0, 1, 4, 5]), plain_desks(6), [visits(0, 1, 1), visits(2, 3, 1)])
  expect without_idle_moves(try Plan.of(office, 4, [4, 5, 1, 0])).moved == 0
}

test "a chain that ends with a newcomer is dropped, and they get the desk that it began with" {
  // Two neighbours have moved up together. Neither can swap back alone, for walking or for a need.
  var people = people_at([0, 1, 2])
  people[2].desk = none
  people[1].needs = ["quiet"]
  var desks = plain_desks(5)
  for desk in [1, 2] { desks[desk].features = ["quiet"] }
  office = corridor(people, desks, [visits(0, 1, 1)])
  expect without_idle_moves(try Plan.of(office, 2, [1, 2, 0])).desk_of == [0, 1, 2]
}

test "a newcomer takes a better desk that's freed when an idle move is taken back" {
  (size, seed) = each((8, 9843), (12, 822), (12, 4488), (20, 614))
  office = random_office(seed, size, Mix { intake: :a_few })
  plan = new_plan(office, size, 5, 1)
  expect_newcomers_well_seated(office, plan)
  expect_no_idle_moves(office, plan)
}
