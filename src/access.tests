import ./plain
import ./samples {
  Intake, Mix, all_seatings, corridor, is_legal, people_at, plain_desks, random_building,
  random_office, visits,
}

test "a plan is found whenever there's one, with the fewest moves there can be" (
  seed: Int,
  most_moves: u8,
  intake: Intake,
  closes_desks: Bool,
) {
  office = random_office(seed, 6, Mix { meets_needs: false, intake, closes_desks })
  limit = most_moves % 7
  seatings = all_seatings(office)
  fewest = [0, 1, 2, 3, 4, 5, 6].find_where(moves => seatings.any(s => is_legal(office, moves, s)))
  plan = first_plan(office, limit) catch e {
    match e {
      :too_few_moves(needed, _) => expect needed > limit and fewest == needed
      :too_few_desks(_, _, _) => panic("an office has enough open desks")
      else => expect fewest is none
    }

    return
  }

  expect is_legal(office, limit, plan.desk_of) and fewest == plan.moved
}

test "the desks are those that the whole table of prices gives, even in a tie" (
  seed: Int,
  size: u8,
  intake: Intake,
  closes_desks: Bool,
) {
  for office in [
    random_office(seed, size % 20, Mix { meets_needs: false, intake, closes_desks }),
    random_building(seed, size % 50, Mix { meets_needs: false, intake, closes_desks }),
  ] {
    pencilled = newcomers.pencil_in(office)
    expect fewest_moves(office, pencilled) == plain.fewest_moves(office, pencilled)
  }
}

test "one person's need can set off a chain of moves" {
  var people = people_at([0, 1, 2]), desks = plain_desks(4)
  people[0].needs = ["step-free"]
  people[1].needs = ["quiet"]
  desks[1].features = ["step-free", "quiet"]
  desks[2].features = ["quiet"]
  office = corridor(people, desks, [visits(1, 2, 1)])
  expect first_plan(office, 3).desk_of == [1, 2, 0]
  expect first_plan(office, 2) fails :too_few_moves(3, clears_closed_desks: false)
}

test "of two desks that would do, the one nearer to colleagues is chosen" {
  var people = people_at([2, each(0, 4)]), desks = plain_desks(5)
  people[0].needs = ["quiet"]
  for desk in [1, 3] { desks[desk].features = ["quiet"] }
  nearer = if people[1].desk == 0 { 1 } else { 3 }
  expect first_plan(corridor(people, desks, [visits(0, 1, 1)]), 1).desk_of[0] == nearer
}

test "needs that can't be met are reported" {
  var people = people_at([0, 1]), desks = plain_desks(3)
  people[1].needs = ["quiet"]
  expect first_plan(corridor(people, desks, []), 2) fails :no_desk_suits("P1", _)

  desks[0].features = ["quiet"]
  people[0].is_fixed = true
  expect first_plan(corridor(people, desks, []), 2) fails :too_few_suitable_desks(_)

  people[0].is_fixed = false
  people[1].is_fixed = true
  expect first_plan(corridor(people, desks, []), 2) fails :fixed_at_unsuitable_desk("P1", "D1", _)
}

test "clearing a closed desk is a move, which a fixed person can't make" {
  var people = people_at([0, 1]), desks = plain_desks(4)
  for desk in [1, 2] { desks[desk].is_closed = true }
  expect first_plan(corridor(people, desks, [visits(0, 1, 1)]), 1).desk_of == [0, 3]
  expect first_plan(corridor(people, desks, []), 0) fails :too_few_moves(
    1,
    clears_closed_desks: true,
  )

  people[1].is_fixed = true
  expect first_plan(corridor(people, desks, []), 2) fails :fixed_at_closed_desk("P1", "D1")
}
