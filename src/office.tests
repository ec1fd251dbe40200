import ./samples { corridor, people_at, plain_desks, visits }

test "the trips between two people add up, whoever reports them" {
  all_visits = [visits(0, 2, 3), visits(0, 1, 0), visits(2, 0, 4), visits(0, 2, 1)]
  office = corridor(people_at([0, 1, 2]), plain_desks(3), all_visits)
  expect List.filled_by(3, person => office.colleagues(person).list())
    == [[Colleague { person: 2, trips: 8 }], [], [Colleague { person: 0, trips: 8 }]]
}

test "everyone has the trips that the rows add up to" (rows: List<(u8, u8, u8)>) {
  all_visits =
    rows.filter(row => row.0 % 5 != row.1 % 5).map(row => visits(row.0 % 5, row.1 % 5, row.2 % 4))
  office = corridor(people_at([0, 1, 2, 3, 4]), plain_desks(5), all_visits)
  for p in 0..5 {
    expected = List.filled_by(5, q => Colleague {
      person: u32(q),
      trips: i32(
        all_visits
          .filter(v => (v.from == p and v.to == q) or (v.from == q and v.to == p))
          .sum(v => v.trips)
      ),
    })

    expect office.colleagues(p).sorted_by(c => c.person) == expected.filter(c => c.trips > 0)
    expect office.all_trips[p] == expected.sum(c => c.trips)
  }
}

test "nobody's trips times the longest walk may pass the limit" {
  people = people_at([0, 1, 2])
  most = [visits(0, 1, 49_999_999), visits(2, 1, 1)]
  expect corridor(people, plain_desks(3), most).colleagues(1).size == 2
  expect corridor(people, plain_desks(3), most[..] + [visits(1, 2, 1)]) fails TooManyTrips {
    person: 1,
    name: "P1",
  }
}

test "a desk has to meet every need, and a fixed person has only their own" {
  var people = people_at([0, 1]), desks = plain_desks(3)
  people[0].needs = ["quiet", "step-free"]
  people[1].is_fixed = true
  desks[1].features = ["quiet"]
  desks[2].features = ["step-free", "standing", "quiet"]
  office = corridor(people, desks, [])
  expect [0, 1, 2].map(desk => office.may_sit(0, desk)) == [false, false, true]
  expect [0, 1, 2].map(desk => office.may_sit(1, desk)) == [false, true, false]
}

test "an office can't have more people than desks" {
  var people = people_at([0, 1, 2])
  people[0].desk = none
  people[2].desk = none
  expect corridor(people, plain_desks(3), []) succeeds
  expect corridor(people, plain_desks(2), []) fails NoPlan(
    :too_few_desks(people: 3, open_desks: 2, has_closed_desks: false)
  )
}

test "a closed desk doesn't count, whether or not someone sits there" {
  var desks = plain_desks(3)
  desks[2].is_closed = true
  people = people_at([0, each(1, 2)])
  expect corridor(people, desks, []) succeeds

  desks[0].is_closed = true
  expect corridor(people, desks, []) fails NoPlan(
    :too_few_desks(people: 2, open_desks: 1, has_closed_desks: true)
  )
}
