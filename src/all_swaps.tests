import random
import ./samples { random_building }
import ./walking

test "each desk's peaks are those of a plain recalculation of its swaps" (seed: Int, size: u8) {
  desk_count = 1 + size % 70
  office = random_building(seed, desk_count)
  var plan = try Plan.of(office, desk_count, try office.first_desks()), rng = random.new(seed)
  for _ in 0..desk_count / 4 {
    (a, b) = (rng.below(desk_count), rng.below(desk_count))
    if a != b { _ = plan.swap(a, b) }
  }

  costs = Costs(office, plan)
  for a, found in peaks(plan, costs, Packs(costs)) {
    var expected: PeaksByStanding = [no_saving; 2]
    for b, other in costs.seats {
      if costs.seats[a].standing is :fixed or other.standing is :fixed { continue }
      if other.hub / lanes > costs.seats[a].hub / lanes or a == b { continue }
      saving = i32(walking.saved_by_swap(plan, a, b))
      edit peak = expected[Int(plan.is_settled(b))]
      if saving != 0 { peak = max(peak, saving) }
    }

    expect found == expected
  }
}
