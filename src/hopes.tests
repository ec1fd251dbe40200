import random
import ./samples { random_building }
import ./walking

// Lists the rivals that it's shown.
type Witness { wanted: Int, seen: List<Size> = [] }

Witness is Judge {
  spec fn is_for(self, _plan: Plan, _desk: Size) -> Bool { true }
  spec fn has_seen(self, rival: Size) -> Bool { @seen.has(rival) }

  spec fn carries_on(self, earlier: Witness) -> Bool {
    @wanted == earlier.wanted and earlier.seen.is_prefix_of(@seen)
  }

  fn least(self) -> Int { @wanted }
  fn see(edit self, _costs: Costs, _desk: Size, rival: Size, _gains: i32) { @seen.push(rival) }
}

fn expect_bounds_to_hold(edit hopes: Hopes, plan: Plan, costs: Costs) {
  afresh = Hopes(costs, Packs(costs))
  for a, seat in costs.seats {
    if seat.standing is :fixed { continue }
    for n in 0..hopes.table.nearest.width {
      expect hopes.table.tile(a, n) == afresh.table.tile(a, n)
    }

    for b, other in costs.seats {
      if a == b or other.standing is :fixed { continue }
      saving = i32(walking.saved_by_swap(plan, a, b))
      expect saving <= hopes.table.get(a, other.hub / lanes) + hopes.table.get(b, seat.hub / lanes)
      if seat.trips == 0 and other.trips == 0 { continue }
      expect saving <= hopes.bound(a, seat, other.standing)

      var witness = Witness { wanted: saving }, scan = Scan()
      hopes.each_rival(edit scan, costs, a, other.standing, edit witness)
      hopes.tighten(edit scan)
      expect witness.seen.all(rival => costs.seats[rival].standing == other.standing)

      // Some swaps within one place are left out, since they make no difference.
      is_left_out = plan.office.distances.between(a, b) == seat.spur + other.spur
        and (seat.spur == other.spur or seat.trips == other.trips)
      expect witness.seen.count(rival => rival == b) == Int(not is_left_out)
      expect saving == 0 or not is_left_out
    }
  }
}

test "no swap saves more than its bound, and one that changes involves a desk that's noted" (
  seed: Int,
  size: u8,
) {
  desk_count = 2 + size % 50
  office = random_building(seed, desk_count)
  var plan = try Plan.of(office, desk_count, try office.first_desks())
  var costs = Costs(office, plan), hopes = Hopes(costs, Packs(costs)), rng = random.new(seed)
  for _ in 0..5 {
    (a, b) = (Size(rng.below(desk_count)), Size(rng.below(desk_count)))
    earlier = copy plan
    if a == b or not plan.swap(a, b) { continue }
    before = [(a, costs.seats[a]), (b, costs.seats[b])]
    costs.follow_swap(plan, a, b)
    var is_quiet = costs.seats.map(seat => seat.standing is not :fixed)
    for desk in hopes.follow_swap(plan, costs, before) { is_quiet[desk] = false }
    expect_bounds_to_hold(edit hopes, plan, costs)
    for c in 0..desk_count {
      for d in 0..c {
        if is_quiet[c] and is_quiet[d] {
          expect walking.saved_by_swap(plan, c, d) == walking.saved_by_swap(earlier, c, d)
        }
      }
    }
  }
}
