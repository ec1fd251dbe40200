// A seating plan that keeps the rules. The search only proposes swaps, and this module decides.
import ./office { Office }

pub type Plan {
  pub readonly office: read Office,
  pub readonly limit: Size,
  pub readonly desk_of: List<Size>,
  pub readonly occupant: List<Size?>,
  pub readonly moved: Size,
}
  claim keeps_rules(@office, @limit, @desk_of)
  claim @moved == movers(@office, @desk_of)
  claim @occupant.size == @office.desks.size
  claim every person, desk in @desk_of { @occupant[desk] == person }
  claim every desk, sitter in @occupant {
    if sitter is some(person) { person < @desk_of.size and @desk_of[person] == desk }
  }

// The spec's rules, for a plan in which person p sits at `desk_of[p]`.
pub spec fn keeps_rules(office: Office, limit: Int, desk_of: [Size]) -> Bool {
  desk_of.size == office.people.size
    and (every desk in desk_of { desk < office.desks.size })
    and (every p, a in desk_of {
      every q, b in desk_of { p == q or a != b }
    })
    and (every p, who in office.people {
      if who.is_fixed { desk_of[p] == who.desk }
    })
    and suits_everyone(office, desk_of)
    and movers(office, desk_of) <= limit
}

// Everyone's desk is open, and meets their needs.
pub spec fn suits_everyone(office: Office, desk_of: [Size]) -> Bool {
  desk_of.size == office.people.size and every p, who in office.people {
    desk_of[p] < office.desks.size
      and not office.desks[desk_of[p]].is_closed
      and every need in who.needs { office.desks[desk_of[p]].features.has(need) }
  }
}

pub spec fn movers(office: Office, desk_of: [Size]) -> Int {
  range_list(0, office.people.size).count(p => has_moved(office, desk_of, p))
}

// A newcomer had no desk, so they haven't.
pub spec fn has_moved(office: Office, desk_of: [Size], p: Int) -> Bool {
  office.people.get(p)?.desk is some(first) and desk_of.get(p) != first
}

// Returns the plan in which person p sits at `desk_of[p]`, or none if that breaks a rule.
pub fn Plan.of(office: Office, limit: Size, desk_of: [Size]) -> Plan? {
  claim (result is not none) == keeps_rules(office, limit, desk_of)
  claim if result is some(plan) {
    identical(plan.office, office) and plan.limit == limit and plan.desk_of == desk_of
  }

  if desk_of.size != office.people.size { return none }
  var occupant = List<Size?>.filled(office.desks.size, none), moved: Size = 0
  for person, desk in desk_of {
    if desk >= occupant.size or occupant[desk] is not none { return none }
    if not office.may_sit(person, desk) { return none }
    occupant[desk] = person
    if office.people[person].is_moved_at(desk) { moved += 1 }
  }

  if moved > limit { return none }
  Plan { office, limit, desk_of, occupant, moved }
}

// Whether the desk's occupant is still where they started.
pub fn Plan.is_settled(self, desk: Size) -> Bool {
  @occupant[desk] is some(person) and @office.people[person].desk == desk
}

// Whether the occupants of two desks may each have the other's. Either desk may be empty.
pub fn Plan.can_trade(self, a: Size, b: Size) -> Bool { @can_go(a, b) and @can_go(b, a) }

fn Plan.can_go(self, from: Size, to: Size) -> Bool {
  person = @occupant[from] else return true
  @office.may_sit(person, to)
}

// How many more people would have moved after a swap, from -2 to 2.
pub fn Plan.extra_movers(self, a: Size, b: Size) -> Int { @extra_mover(a, b) + @extra_mover(b, a) }

fn Plan.extra_mover(self, from: Size, to: Size) -> Int {
  person = @occupant[from] else return 0
  first_desk = @office.people[person].desk else return 0
  Int(to != first_desk) - Int(from != first_desk)
}

// Swaps the occupants of two desks. If that would break a rule, it changes nothing and returns
// false.
pub fn Plan.swap(edit self, a: Size, b: Size) -> Bool {
  require a < @occupant.size, b < @occupant.size, a != b
  claim identical(@office, old @office), @limit == old @limit
  claim result == keeps_rules(@office, @limit, swapped(old @desk_of, a, b))
  claim @desk_of == if result { swapped(old @desk_of, a, b) } else { old @desk_of }

  moved = @moved + @extra_movers(a, b)

  // The count is followed through the swap one person at a time.
  spec halfway = if @occupant[a] is some(person) {
    @desk_of.with_item_at(person, b)
  } else {
    @desk_of[..]
  }

  spec after = if @occupant[b] is some(person) { halfway.with_item_at(person, a) } else { halfway }
  proof if @occupant[a] is some(person) { one_move(@office, @desk_of, person, b) }
  proof if @occupant[b] is some(person) { one_move(@office, halfway, person, a) }
  prove after == swapped(@desk_of, a, b)

  if moved > @limit or not @can_trade(a, b) { return false }
  if @occupant[a] is some(person) { @desk_of[person] = b }
  if @occupant[b] is some(person) { @desk_of[person] = a }
  @occupant.swap(a, b)
  @moved = moved
  true
}

pub spec fn swapped(desk_of: [Size], a: Size, b: Size) -> [Size] {
  desk_of.map(desk => if desk == a { b } else if desk == b { a } else { desk })
}

pub spec fn is_swap(before: Plan, after: Plan, a: Size, b: Size) -> Bool {
  identical(after.office, before.office)
    and a != b
    and max(a, b) < before.occupant.size
    and after.desk_of == swapped(before.desk_of, a, b)
}

pub proof fn one_move(office: Office, desk_of: [Size], person: Size, to: Size) {
  require desk_of.size == office.people.size, person < desk_of.size
  claim movers(office, desk_of.with_item_at(person, to)) - movers(office, desk_of)
    == Int(office.people[person].is_moved_at(to)) - Int(has_moved(office, desk_of, person))
}
