// Gives each person a desk of their own, so that the prices add up to as little as possible.
//
// This is Jonker and Volgenant's method: people are added one at a time, each by the cheapest chain
// of moves that ends at a free desk. It breaks ties as `graph.min_cost_assignment` does, but looks
// at few prices, because most people can stay at home for nothing and any move costs a lot.

// A person's desk in `homes`, if they have one, costs them nothing. `prices(person)` lists what
// each desk costs them, and any but their home has to be at least `least_move`.
pub fn cheapest(
  homes: [Size?],
  desk_count: Size,
  least_move: Int,
  take known_prices: List<List<u32>>,  // By person. One that's empty is filled in if it's needed.
  prices: fn(Size) -> List<u32>,
) -> List<Size> {
  require homes.size == known_prices.size, homes.size <= desk_count, least_move > 0

  var seating = Seating(homes.size, desk_count)
  for person, home in homes {
    if home is some(desk) and seating.desks[desk].owner is none {
      seating.finish_with(desk, 0)
      seating.give(desk, person)
      continue
    }

    var chains = Chains {}
    seating.visit(edit chains, person, 0, home)
    loop {
      // Someone's other desks only matter once the chains are about as dear as moving them.
      nearest = seating.nearest(chains)
      if chains.waiting.peek() is some((base, number))
          and base + least_move <= seating.total_at(nearest) {
        chains.waiting.pop((a, b) => a < b)
        mover = chains.visits[number]
        if known_prices[mover].is_empty() { known_prices[mover] = prices(mover) }
        seating.offer_all(edit chains, number, base, known_prices[mover])
        continue
      }

      desk = nearest else panic("there are at least as many desks as people")
      seating.finish_with(desk, chains.finished_count)
      chains.finished_count += 1
      owner = seating.desks[desk].owner else {
        seating.move_along(chains, desk)
        break
      }

      seating.visit(edit chains, owner, seating.desks[desk].total, homes[owner])
    }
  }

  seating.desk_of
}

const unreached = Int.max_value()

// Chains are priced with each person's `allowance` taken off, and each desk's `surcharge` added.
// Those are the method's dual values, which keep every step of a chain from being negative.
type Seating {
  desk_of: List<Size>,
  allowances: List<Int>,
  desks: List<Desk>,
  order: List<u32>,  // Of the desks. It settles ties, and a search's finished desks come first.
}

type Desk {
  owner: u32? = none,
  position: u32,  // In `order`.
  surcharge: Int = 0,
  total: Int = unreached,  // Of the cheapest chain that this search has found to it.
  visit: u32 = 0,          // The last step of that chain.
}

// One search for the cheapest chain. A *visit* is a person whom a chain would put out of their
// desk, and its *base* is that chain's total less their allowance.
type Chains {
  visits: List<Size> = [],
  // The base and number of visits whose prices aren't used yet.
  waiting: Heap<(Int, Size)> = Heap(),
  reached: List<Size> = [],
  finished_count: Size = 0,
  to_beat: Int = unreached,  // The cheapest total at a free desk.
}

fn Seating.new(person_count: Size, desk_count: Size) -> Seating {
  Seating {
    desk_of: List.filled(person_count, 0),
    allowances: List.filled(person_count, 0),
    desks: List.filled_by(desk_count, desk => Desk { position: u32(desk) }),
    order: List.filled_by(desk_count, desk => u32(desk)),
  }
}

fn Seating.give(edit self, desk: Size, person: Size) {
  (@desks[desk].owner, @desk_of[person]) = (u32(person), desk)
}

fn Seating.finish_with(edit self, desk: Size, finished_count: Size) {
  position = replace(edit @desks[desk].position, u32(finished_count))
  @desks[@order[finished_count]].position = position
  @order.swap(position, finished_count)
}

fn Seating.visit(edit self, edit chains: Chains, person: Size, total: Int, home: Size?) {
  (base, number) = (total - @allowances[person], chains.visits.size)
  chains.visits.push(person)
  chains.waiting.push((base, number), (a, b) => a < b)
  if home is some(desk) { @offer(edit chains, number, desk, base) }
}

fn Seating.offer_all(edit self, edit chains: Chains, visit: Size, base: Int, prices: [u32]) {
  // Surcharges are never negative, so most desks are ruled out by their price alone.
  for desk, price in prices {
    if base + price <= chains.to_beat { @offer(edit chains, visit, desk, base + price) }
  }
}

// Of two chains with the same total, the one through the earlier visit is kept.
fn Seating.offer(edit self, edit chains: Chains, visit: Size, desk: Size, price: Int) {
  edit found = @desks[desk]
  total = price + found.surcharge
  if total > chains.to_beat or found.position < chains.finished_count { return }
  if (total, visit) >= (found.total, found.visit) { return }
  if found.total == unreached { chains.reached.push(desk) }
  (found.total, found.visit) = (total, u32(visit))
  if found.owner is none { chains.to_beat = total }
}

// Returns the unfinished desk with the cheapest chain. A tie goes to the last free desk in `order`,
// or else to the first desk.
fn Seating.nearest(self, chains: Chains) -> Size? {
  var best: Size? = none, best_key = (unreached, 0)
  for desk in chains.reached {
    Desk { total, position, owner, .. } = @desks[desk]
    if total > best_key.0 or position < chains.finished_count { continue }
    key = (total, if owner is none { -1 - Int(position) } else { Int(position) })
    if key < best_key { (best, best_key) = (desk, key) }
  }

  best
}

fn Seating.total_at(self, desk: Size?) -> Int {
  if desk is some(reached) { @desks[reached].total } else { unreached }
}

// Makes the moves in the chain that ends at this free desk, and gets ready for the next search.
fn Seating.move_along(edit self, chains: Chains, end: Size) {
  total = @desks[end].total
  @allowances[chains.visits[0]] += total
  for desk in @order[..chains.finished_count] {
    owner = @desks[desk].owner else continue
    @allowances[owner] += total - @desks[desk].total
    @desks[desk].surcharge += total - @desks[desk].total
  }

  var desk = end
  loop {
    visit = @desks[desk].visit
    left = @desk_of[chains.visits[visit]]
    @give(desk, chains.visits[visit])
    if visit == 0 { break }
    desk = left
  }

  for reached in chains.reached { @desks[reached].total = unreached }
}
