// Gives each person a desk of their own, so that the prices add up to as little as possible.
//
// This is Jonker and Volgenant's method: people are added one at a time, each by the cheapest chain
// of moves that ends at a free desk. It breaks ties as `graph.min_cost_assignment` does, but looks
// at few prices, because most people can stay at home for nothing and any move costs a lot.
import ./tiles { Lanes, lanes }

// A person's desk in `homes`, if they have one, costs them nothing. `prices(person)` lists what
// each desk costs them, and any but their home has to be at least `least_move`.
pub fn cheapest(
  homes: [Size?],
  desk_count: Size,
  least_move: Int,
  take known_prices: List<List<u32>>,  // By person. One that's empty is filled in if it's needed.
  prices: fn(Size) -> List<u32>,
) -> List<Size> {
  require homes.size == known_prices.size, homes.size <= desk_count, least_move > 0

  var seating = Seating(homes.size, desk_count)
  for person, home in homes {
    if home is some(desk) and seating.owners[desk] is none {
      seating.put_at(desk, 0)
      seating.give(desk, person)
      continue
    }

    var chains = Chains {}
    seating.visit(edit chains, person, 0, home)
    loop {
      // Someone's other desks only matter once the chains are about as dear as moving them.
      nearest = seating.nearest(edit chains)
      if chains.waiting.peek() is some((base, visit))
          and base + least_move <= (nearest?.total else unreached) {
        chains.waiting.pop((a, b) => a < b)
        mover = chains.visits[visit]
        if known_prices[mover].is_empty() { known_prices[mover] = prices(mover) }
        seating.offer_all(edit chains, visit, base, known_prices[mover])
        continue
      }

      Offer { desk, total, .. } = nearest else panic("there are at least as many desks as people")
      seating.finish(edit chains, desk)
      owner = seating.owners[desk] else {
        seating.move_along(chains, desk)
        break
      }

      seating.visit(edit chains, owner, total, homes[owner])
    }
  }

  seating.desk_of
}

const unreached = Int.max_value()

// Chains are priced with each person's allowance taken off, and each desk's surcharge added. Those
// are the method's dual values, which keep every step of a chain from being negative.
type Seating {
  desk_of: List<Size>,
  allowances: List<Int>,
  order: List<u32>,  // Of the desks. It settles ties, and a search's finished desks come first.

  // The rest are by desk.
  owners: List<u32?>,
  positions: List<u32>,  // In `order`.
  surcharges: List<Int>,
  totals: List<Int>,       // Of the cheapest chain that this search has found to it.
  last_visits: List<u32>,  // Of that chain.
}

// One search for the cheapest chain. A *visit* is a person whom a chain would put out of their
// desk, and its *base* is that chain's total less their allowance.
type Chains {
  visits: List<Size> = [],
  // The base and number of visits whose prices aren't used yet.
  waiting: Heap<(Int, u32)> = Heap(),
  offers: Heap<Offer> = Heap(),  // It keeps those that have been replaced, too.
  reached: List<Size> = [],
  finished_count: Size = 0,
  to_beat: Int = unreached,  // The cheapest total at a free desk.
}

// The cheapest chain to a desk. A tie goes to the last free desk in `order`, or else to the first.
type Offer { total: Int, tie_break: Int, desk: Size }

fn is_cheaper(a: Offer, b: Offer) -> Bool { (a.total, a.tie_break) < (b.total, b.tie_break) }

fn Seating.new(person_count: Size, desk_count: Size) -> Seating {
  order = List.filled_by(desk_count, desk => u32(desk))
  Seating {
    desk_of: List.filled(person_count, 0),
    allowances: List.filled(person_count, 0),
    order,
    owners: List<u32?>.filled(desk_count, none),
    positions: order,
    surcharges: List.filled(desk_count, 0),
    totals: List.filled(desk_count, unreached),
    last_visits: List.filled(desk_count, 0),
  }
}

fn Seating.give(edit self, desk: Size, person: Size) {
  (@owners[desk], @desk_of[person]) = (u32(person), desk)
}

fn Seating.put_at(edit self, desk: Size, position: Size) {
  was_at = replace(edit @positions[desk], u32(position))
  @positions[@order[position]] = was_at
  @order.swap(was_at, position)
}

// Takes a desk's chain to be the cheapest there is to it.
fn Seating.finish(edit self, edit chains: Chains, desk: Size) {
  displaced = @order[chains.finished_count]
  @put_at(desk, chains.finished_count)
  chains.finished_count += 1
  if @totals[displaced] != unreached { chains.offers.push(@offer_for(displaced), is_cheaper) }
}

fn Seating.visit(edit self, edit chains: Chains, person: Size, total: Int, home: Size?) {
  (base, visit) = (total - @allowances[person], u32(chains.visits.size))
  chains.visits.push(person)
  chains.waiting.push((base, visit), (a, b) => a < b)
  if home is some(desk) and @improve(edit chains, visit, desk, base) {
    chains.offers.push(@offer_for(desk), is_cheaper)
  }
}

simd fn Seating.offer_all(edit self, edit chains: Chains, visit: u32, base: Int, prices: [u32]) {
  var improved = List<Size>()
  whole = prices.size / lanes * lanes
  for first in 0..whole by lanes {
    (some_prices, surcharges) = (prices[first..first + lanes], @surcharges[first..first + lanes])
    (totals, last_visits) = (@totals[first..first + lanes], @last_visits[first..first + lanes])
    to_beat = chains.to_beat
    var worth_a_look = Lanes.of(k => {
      total = base +% Int(some_prices[k]) +% surcharges[k]
      (total <= to_beat) & is_better(total, visit, totals[k], last_visits[k])
    })

    while worth_a_look.take_first() is some(k) {
      if @improve(edit chains, visit, first + k, base + prices[first + k]) {
        improved.push(first + k)
      }
    }
  }

  for desk in whole..prices.size {
    if @improve(edit chains, visit, desk, base + prices[desk]) { improved.push(desk) }
  }

  for desk in improved {
    if @totals[desk] <= chains.to_beat { chains.offers.push(@offer_for(desk), is_cheaper) }
  }
}

// Of two chains with the same total, the one through the earlier visit is kept.
inline fn is_better(total: Int, visit: u32, known_total: Int, known_visit: u32) -> Bool {
  (total < known_total) | ((total == known_total) & (visit < known_visit))
}

// Returns true if that's the best chain to the desk so far, and could be part of the cheapest.
inline fn Seating.improve(
  edit self,
  edit chains: Chains,
  visit: u32,
  desk: Size,
  price: Int,
) -> Bool {
  total = price + @surcharges[desk]
  if total > chains.to_beat or @positions[desk] < chains.finished_count { return false }
  if not is_better(total, visit, @totals[desk], @last_visits[desk]) { return false }
  if @totals[desk] == unreached { chains.reached.push(desk) }
  (@totals[desk], @last_visits[desk]) = (total, visit)
  if @owners[desk] is none { chains.to_beat = total }
  true
}

fn Seating.offer_for(self, desk: Size) -> Offer {
  position = Int(@positions[desk])
  Offer {
    total: @totals[desk],
    tie_break: if @owners[desk] is none { -1 - position } else { position },
    desk,
  }
}

// Returns the cheapest offer for a desk that isn't finished.
fn Seating.nearest(self, edit chains: Chains) -> Offer? {
  loop {
    offer = copy try chains.offers.peek()
    if @positions[offer.desk] >= chains.finished_count and offer == @offer_for(offer.desk) {
      return offer
    }

    chains.offers.pop(is_cheaper)
  }
}

// Makes the moves in the chain that ends at this free desk, and gets ready for the next search.
fn Seating.move_along(edit self, chains: Chains, end: Size) {
  total = @totals[end]
  @allowances[chains.visits[0]] += total
  for desk in @order[..chains.finished_count] {
    owner = @owners[desk] else continue
    @allowances[owner] += total - @totals[desk]
    @surcharges[desk] += total - @totals[desk]
  }

  var desk = end
  loop {
    visit = @last_visits[desk]
    left = @desk_of[chains.visits[visit]]
    @give(desk, chains.visits[visit])
    if visit == 0 { break }
    desk = left
  }

  for reached in chains.reached { @totals[reached] = unreached }
}
