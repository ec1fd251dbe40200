import ./samples { all_seatings, corridor, people_at, plain_desks }

test "a line moves up behind an empty desk, and one of a ring waits" {
  office = corridor(people_at([0, 1, 2, 3, 4, 5]), plain_desks(7), [])
  plan = try Plan.of(office, 6, [1, 2, 0, 3, 5, 6])
  expect steps(plan) == [:move(5), :move(4), :step_aside(0), :move(2), :move(1), :move_in(0)]
}

test "newcomers start last, once the desks that they take have been cleared" {
  var people = people_at([0, 1, 2, 3])
  for p in [0, 2] { people[p].desk = none }
  plan = try Plan.of(corridor(people, plain_desks(5), []), 2, [1, 3, 0, 4])
  expect steps(plan) == [:move(3), :move(1), :start(0), :start(2)]
}

test "carrying out the steps gives the plan, for every plan of a small office" {
  first_desks: [Size; 6] = [4, 0, 5, 1, 3, 2]
  office = corridor(people_at(first_desks.first_items(each(0..=6))), plain_desks(6), [])
  for seating in all_seatings(office) {
    var sitting_at: List<Size?> = office.people.map(person => person.desk)
    var arrivals = 0
    plan = try Plan.of(office, 6, seating)
    for step in steps(plan) {
      match step {
        :leave(_) | :start(_) => panic("nobody is leaving or new")
        :step_aside(person) => {
          expect sitting_at[person] == office.people[person].desk and not sitting_at.has(none)
          sitting_at[person] = none
        }
        :move(person) | :move_in(person) => {
          expect sitting_at[person]
            == if step is :move(_) { office.people[person].desk } else { none }
          expect not sitting_at.has(seating[person])
          sitting_at[person] = seating[person]
          arrivals += 1
        }
      }
    }

    expect sitting_at == seating.map(desk => Size.of(desk))
    expect arrivals == plan.moved
  }
}
