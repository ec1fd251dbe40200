import ./plan { Plan }
import ./samples { random_office }

fn plain_product(office: Office, desk_of: [Size]) -> List<List<i32>> {
  office.colleagues.map(colleagues => office.distances.map(from_desk => {
    i32(colleagues.sum(colleague => Int(colleague.trips) * from_desk[desk_of[colleague.person]]))
  }))
}

test "the product is the plain one, and stays so through swaps" (
  seed: Int,
  size: u8,
  swaps: List<(u8, u8)>,
) {
  count = 2 + size % 40
  office = random_office(seed, count)
  var plan = try Plan.of(office, count, office.first_desks())
  var costs = product(office, plan.desk_of)
  expect costs == plain_product(office, plan.desk_of)

  for (first, second) in swaps.first_items(10) {
    (a, b) = (first % count, second % count)
    change = Change.of_swap(office, a, b, plan.occupant[a], plan.occupant[b])
    if a == b or not plan.swap(a, b) { continue }
    update(edit costs, change)
    expect costs == plain_product(office, plan.desk_of)
  }
}
