import ./samples { Intake, Mix, corridor, people_at, plain_desks, random_building, visits }

test "staff stay put, and each newcomer has an empty desk" (seed: Int, size: u8, intake: Intake) {
  office = random_building(seed, size % 30, Mix { meets_needs: false, intake })
  desk_of = pencil_in(office)
  expect Set.of(desk_of).size == office.people.size
  for p, person in office.people { expect person.desk is none or person.desk == desk_of[p] }
}

test "a new team gathers around the colleague that one of them works with" {
  var people = people_at([5, 0, 0, 0])
  for p in 1..4 { people[p].desk = none }
  office = corridor(people, plain_desks(6), [visits(3, 0, 1), visits(1, 3, 5), visits(2, 1, 5)])
  expect pencil_in(office) == [5, 3, 2, 4]
}

test "a suitable desk comes before a near one" {
  var people = people_at([0, 0]), desks = plain_desks(4)
  people[1].desk = none
  people[1].needs = ["quiet"]
  for desk in [2, 3] { desks[desk].features = ["quiet"] }
  expect pencil_in(corridor(people, desks, [visits(0, 1, 1)])) == [0, 2]
}

test "a closed desk is passed over, even if no open one is suitable" {
  var people = people_at([0, 0]), desks = plain_desks(3)
  people[1].desk = none
  if each(false, true) { people[1].needs = ["quiet"] }
  desks[1].is_closed = true
  expect pencil_in(corridor(people, desks, [visits(0, 1, 1)])) == [0, 2]
}
