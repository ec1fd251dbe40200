import ./plain
import ./plan { Plan }
import ./samples { random_building }

fn plain_product(office: Office, desk_of: [Size]) -> List<List<i32>> {
  List.filled_by(
    desk_of.size,
    p => List.filled_by(office.desks.size, desk => i32(plain.walk_from(office, desk_of, p, desk))),
  )
}

test "the product is the plain one, and stays so through swaps" (
  seed: Int,
  size: u8,
  swaps: List<(u8, u8)>,
) {
  count = 2 + size % 40
  office = random_building(seed, count)
  var plan = try Plan.of(office, count, office.first_desks())
  var costs = product(office, plan.desk_of)
  expect costs == plain_product(office, plan.desk_of)

  for (first, second) in swaps.first_items(10) {
    (a, b) = (first % count, second % count)
    change = Change.of_swap(office, a, b, plan.occupant[a], plan.occupant[b])
    if a == b or not plan.swap(a, b) { continue }
    update(edit costs, change)
    expect costs == plain_product(office, plan.desk_of)
  }
}
