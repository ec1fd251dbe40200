import ./samples { corridor, people_at, plain_desks }

test "a swap can't be undone until its ban has run out" {
  office = corridor(people_at([0, 1]), plain_desks(3), [])
  var plan = try Plan.of(office, 2, [0, 1])
  var bans = Bans()
  bans.add(plan, 0, 2, 5)
  expect plan.swap(0, 2)
  bans.step = 5
  expect bans.end(plan, 0, 2) == 5 and bans.end(plan, 0, 1) is none
  bans.step = 6
  expect bans.end(plan, 0, 2) is none
}
