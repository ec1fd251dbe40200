import ./samples { Mix, corridor, is_legal, people_at, plain_desks, random_office }

test "a plan that breaks any rule is refused" {
  var people = people_at([0, 1, 2]), desks = plain_desks(5)
  people[0].is_fixed = true
  people[1].needs = ["quiet"]
  desks[1].features = ["quiet"]
  desks[3].features = ["quiet"]
  office = corridor(people, desks, [])

  expect Plan.of(office, 2, [0, 3, 1])?.moved == 2
  expect Plan.of(office, 1, [0, 3, 1]) is none  // Too many move.
  expect Plan.of(office, 3, [4, 1, 2]) is none  // The fixed person moves.
  expect Plan.of(office, 3, [0, 4, 2]) is none  // A need isn't met.
  expect Plan.of(office, 3, [0, 1, 1]) is none  // A desk is shared.
  expect Plan.of(office, 3, [0, 1, 5]) is none  // There's no such desk.
  expect Plan.of(office, 3, [0, 1]) is none     // Someone has no desk.
}

test "nobody may stay at a closed desk, or go to one" {
  var desks = plain_desks(4)
  desks[1].is_closed = true
  office = corridor(people_at([0, 1]), desks, [])
  expect Plan.of(office, 2, [0, 1]) is none and Plan.of(office, 2, [1, 2]) is none
  var plan = try Plan.of(office, 2, [0, 2])
  expect not plan.swap(2, 1) and not plan.swap(1, 0) and plan.swap(2, 3)
}

test "seating a newcomer isn't a move, but making way for one is" {
  var people = people_at([0, 1])
  people[1].desk = none
  office = corridor(people, plain_desks(3), [])
  var plan = try Plan.of(office, 0, [0, 1])
  expect plan.swap(1, 2) and plan.desk_of == [0, 2] and plan.moved == 0
  expect not plan.swap(0, 2)
  expect Plan.of(office, 1, [2, 0])?.moved == 1
}

type Spot = Size where it < 7

test "a swap is made exactly when the new plan keeps the rules" (
  seed: Int,
  limit: Spot,
  swaps: List<(Spot, Spot)>,
  closes_desks: Bool,
) {
  office = random_office(seed, 7, Mix { closes_desks })
  var plan = try Plan.of(office, limit, try office.first_desks())
  for (a, b) in swaps {
    if a == b { continue }
    before = plan.desk_of
    after = before.map(desk => Size(if desk == a { b } else if desk == b { a } else { desk }))
    is_allowed = is_legal(office, limit, after)
    expect plan.swap(a, b) == is_allowed
    expect plan.desk_of == if is_allowed { after } else { before }
  }
}
