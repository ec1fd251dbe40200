// Slow models of three of the planner's stages, written for clarity alone: who makes way for needs
// and closed desks, the tabu search, and a pair's best desks. There's none of pencilling newcomers
// in, taking back idle moves, or the rounds that join the stages.
import graph
import random
import ./office { Office }

// Gives everyone a desk, from the whole table of prices that access.stet describes.
pub fn fewest_moves(office: Office, pencilled: [Size]) -> List<Size> {
  product = List.filled_by(pencilled.size, p => {
    List.filled_by(office.desks.size, desk => walk_from(office, pencilled, p, desk))
  })

  largest = max(1, product.flatten().max() else 0)
  move_price = Int(u32.max_value()) / (pencilled.size + 1)
  walking_price = move_price / (pencilled.size + 1)
  var prices = List<u32>()
  for p, row in product {
    for desk, walk in row {
      // A colleague whose desk is taken goes to this person's.
      cost = walk + office.colleagues(p)
        .filter(c => pencilled[c.person] == desk)
        .sum(c => c.trips * office.distances.between(desk, pencilled[p]))
      prices.push(
        if not office.may_sit(p, desk) {
          u32.max_value()
        } else if office.people[p].desk == desk {
          0
        } else {
          u32(move_price + walking_price * (largest + cost - row[pencilled[p]]) / (2 * largest))
        }
      )
    }
  }

  graph.min_cost_assignment(pencilled.size, office.desks.size, prices)
    .map(desk => Size(desk else panic("there are enough desks")))
}

// How far a person would walk from a desk, with their colleagues at `desk_of`.
pub fn walk_from(office: Office, desk_of: [Size], person: Size, desk: Size) -> Int {
  office.colleagues(person)
    .sum(c => Int(c.trips) * office.distances.between(desk, desk_of[c.person]))
}

data Trade { a: Size, b: Size, saving: Int, extra: Int }

// Returns each person's desk in the best plan that the tabu search comes across. Every step scores
// every swap afresh. The real search has to make the same plan, unless more swaps tie than it
// compares (`most_ties` in savings.stet).
pub fn search(office: Office, limit: Size, start: [Size], patience: Int, seed: Int) -> List<Size> {
  var desk_of = copy start, saving = 0, best = copy start, best_saving = 0
  var banned_until = Map<(Size, Size), Int>(), rng = random.new(seed), step = 0, steps_in_vain = 0
  while steps_in_vain < patience {
    (step, steps_in_vain) = (step + 1, steps_in_vain + 1)
    occupant = List.filled_by(office.desks.size, desk => desk_of.find(desk))
    open = trades(office, desk_of).filter(t => {
      saving + t.saving > best_saving or [(t.a, t.b), (t.b, t.a)].all(((from, to)) => {
        person = occupant[from] else return true
        step > (banned_until.get((person, to)) else 0)
      })
    })

    var shortlist = List<Trade>()
    for extra in -2..=min(2, limit - movers(office, desk_of)) {
      if open.filter(t => t.extra == extra).max_by(t => t.saving) is some(t) { shortlist.push(t) }
    }

    top = shortlist.max_by(t => if t.extra == 2 { t.saving } else { 2 * t.saving }) else continue
    trade = if top.saving > 0 { top } else { rng.choice(shortlist) else panic("it has `top`") }
    until = step + 10 + rng.below(10)
    for desk in [trade.a, trade.b] {
      if occupant[desk] is some(p) { banned_until[(p, desk)] = until }
    }

    desk_of = swapped(desk_of, trade.a, trade.b)
    saving += trade.saving
    if (saving, -movers(office, desk_of)) > (best_saving, -movers(office, best)) {
      (best, best_saving, steps_in_vain) = (desk_of, saving, 0)
    }
  }

  best
}

// Lists the swaps that the search may take. Of two that save the same, it prefers the earlier.
fn trades(office: Office, desk_of: [Size]) -> List<Trade> {
  occupant = List.filled_by(office.desks.size, desk => desk_of.find(desk))
  var found = List<Trade>()
  for p, person in office.people {
    first = person.desk else continue
    if desk_of[p] == first { continue }
    if trade(office, desk_of, occupant, desk_of[p], first) is some(t) { found.push(t) }
  }

  for a in 0..occupant.size {
    for b in 0..a {
      t = trade(office, desk_of, occupant, a, b) else continue
      if t.extra >= 0 and t.saving != 0 { found.push(t) }
    }
  }

  found
}

fn trade(office: Office, desk_of: [Size], occupant: [Int?], a: Size, b: Size) -> Trade? {
  var saving = 0, extra = 0
  for (from, to) in [(a, b), (b, a)] {
    p = occupant[from] else continue
    if not office.may_sit(p, to) { return none }
    if office.people[p].desk is some(first) { extra += Int(to != first) - Int(from != first) }
    for c in office.colleagues(p) {
      desk = desk_of[c.person]
      if desk == to { continue }  // The two stay as far apart as they were.
      saving += Int(c.trips)
        * (office.distances.between(from, desk) - office.distances.between(to, desk))
    }
  }

  Trade { a, b, saving, extra }
}

// The most that two people could save by both going to empty desks, or 0 if that's more.
pub fn pair_saving(office: Office, desk_of: [Size], p: Size, q: Size) -> Int {
  empty =
    List.filled_by(office.desks.size, desk => Size(desk)).filter(desk => not desk_of.has(desk))
  var rival = copy desk_of, least = pair_walking(office, desk_of, p, q)
  for x in empty.filter(desk => office.may_sit(p, desk)) {
    for y in empty.filter(desk => desk != x and office.may_sit(q, desk)) {
      (rival[p], rival[q]) = (x, y)
      least = min(least, pair_walking(office, rival, p, q))
    }
  }

  pair_walking(office, desk_of, p, q) - least
}

fn pair_walking(office: Office, desk_of: [Size], p: Size, q: Size) -> Int {
  shared = office.colleagues(p).filter(c => c.person == q).sum(c => Int(c.trips))
  walk_from(office, desk_of, p, desk_of[p])
    + walk_from(office, desk_of, q, desk_of[q])
    - shared * office.distances.between(desk_of[p], desk_of[q])
}

fn movers(office: Office, desk_of: [Size]) -> Int {
  List
    .filled_by(desk_of.size, p => Int(office.people[p].desk is some(first) and desk_of[p] != first))
    .sum()
}

pub fn swapped(desk_of: [Size], a: Size, b: Size) -> List<Size> {
  desk_of.map(desk => Size(if desk == a { b } else if desk == b { a } else { desk }))
}
