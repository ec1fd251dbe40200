import graph
import random

test "the desks are those that the library chooses from the whole table" (
  seed: Int,
  size: u8,
  spare: u8,
) {
  var rng = random.new(seed)
  (person_count, least_move, spread) = (size % 40, 1 + rng.below(12), 1 + rng.below(8))
  desk_count = person_count + spare % 4
  homes: List<Size?> = List.filled_by(person_count, _ => {
    if rng.chance(0.7) { Size.of(rng.below(desk_count)) } else { none }
  })

  prices = homes.map(home => List.filled_by(desk_count, desk => {
    if home == desk {
      0
    } else if rng.chance(0.2) {
      u32.max_value()
    } else {
      u32(least_move + rng.below(spread))
    }
  }))

  found = cheapest(homes, desk_count, least_move, homes.map(_ => List<u32>()), p => prices[p])
  expect found.map(desk => u32.of(desk))
    == graph.min_cost_assignment(person_count, desk_count, prices.flatten())
}

test "nobody's prices are asked for if everyone can stay at home" {
  expect cheapest([2, 0], 3, 1, [[], []], _ => panic("it isn't needed")) == [2, 0]
}
