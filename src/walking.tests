import random
import ./samples { corridor, people_at, plain_desks, random_office, visits }

test "each trip is walked once" {
  all_visits = [visits(0, 1, 2), visits(1, 0, 3), visits(2, 1, 7)]
  office = corridor(people_at([0, 3, 1]), plain_desks(4), all_visits)
  expect total(office, [0, 3, 1]) == 5 * 30 + 7 * 20
  after: List<Size> = [0, 2, 1]
  expect saved(office, [0, 3, 1], proof_only(after), [1], p => after[p]) == 5 * 10 + 7 * 10
}

test "a saving is the difference between two totals" (seed: Int, size: u8) {
  office = random_office(seed, size % 12)
  var rng = random.new(seed)
  before = try office.first_desks()
  var after = copy before
  rng.shuffle(edit after[..rng.below(before.size + 1)])
  expect saved_between(office, before, after) == total(office, before) - total(office, after)
}
