// Finds a first plan that meets everyone's access needs and clears the closed desks, by moving as
// few people as possible.
import parallel
import ./assignment
import ./costs
import ./newcomers
import ./no_plan { NoPlan }
import ./office { Office, Person }
import ./plan { Plan, suits_everyone }

pub fn first_plan(office: Office, limit: Size) -> Plan {
  claim if succeeds { identical(result.office, office) and result.limit == limit }
  claim if office.first_desks() is some(first_desks) and suits_everyone(office, first_desks) {
    succeeds and result.desk_of == first_desks
  }

  pencilled_desks = newcomers.pencil_in(office)
  if Plan.of(office, limit, pencilled_desks) is some(plan) { return plan }

  for person, desk in pencilled_desks {
    if not office.may_sit(person, desk) and not has_any_desk(office, person) {
      fail why_no_desk(office, office.people[person])
    }
  }

  desk_of = fewest_moves(office, pencilled_desks)
  var moved: Size = 0
  for person, desk in desk_of {
    if not office.may_sit(person, desk) {
      fail NoPlan.too_few_suitable_desks(office.people[person].name)
    }

    if office.people[person].is_moved_at(desk) { moved += 1 }
  }

  if moved > limit { fail NoPlan.too_few_moves(moved, office.has_displaced()) }
  Plan.of(office, limit, desk_of) else panic("an assignment gives each person their own desk")
}

fn has_any_desk(office: Office, person: Size) -> Bool {
  for desk in 0..office.desks.size {
    if office.may_sit(person, desk) { return true }
  }

  false
}

// The person may sit at no desk at all.
fn why_no_desk(office: Office, person: Person) -> NoPlan {
  if person.is_fixed {
    desk = office.desks[person.desk else panic("a newcomer isn't fixed")]
    if desk.is_closed { return :fixed_at_closed_desk(person.name, desk.name) }
    return :fixed_at_unsuitable_desk(person.name, desk.name, person.needs)
  }

  if office.desks.any(desk => desk.meets(person.needs)) {
    return :only_closed_desks_suit(person.name, person.needs)
  }

  :no_desk_suits(person.name, person.needs)
}

// Gives everyone a desk, so that as few as possible have one that they may not, and then so that as
// few as possible move. It breaks ties by a rough measure of walking, because if these moves use up
// the limit, the search can't choose other people to move. A newcomer pays for a move at every
// desk, so that has no say in who moves.
fn fewest_moves(office: Office, pencilled_desks: [Size]) -> List<Size> {
  tariff = Tariff(office, pencilled_desks)
  homes: List<Size?> = List.filled_by(office.people.size, p => {
    desk = try office.people[p].desk
    if office.may_sit(p, desk) { desk } else { none }
  })

  // Whoever has to move is sure to need their prices.
  known = parallel.filled_by(homes.size, p => if homes[p] is none {
    tariff.prices(p)
  } else {
    List<u32>()
  })

  assignment.cheapest(homes, office.desks.size, tariff.move_price, known, p => tariff.prices(p))
}

// Each price outweighs everyone's share of the one below it, and they all fit in a u32.
const unmet_price = u32.max_value()

type Tariff {
  office: read Office,
  pencilled_desks: List<Size>,  // From `newcomers.pencil_in`.
  pencilled_hubs: List<u32>,
  move_price: Int,
  walking_price: Int,
  most_walking: Int,  // The furthest that anyone would walk in all, from any desk.
}
  claim costs.are_hubs(@office, @pencilled_desks, @pencilled_hubs)

fn Tariff.new(office: Office, take pencilled_desks: List<Size>) -> Tariff {
  require pencilled_desks.size == office.people.size

  count = office.people.size + 1
  move_price = Int(unmet_price) / count
  pencilled_hubs = costs.hubs(office, pencilled_desks)
  most_walking = max(1, most_walking_from_any_desk(office, pencilled_desks, pencilled_hubs))
  Tariff {
    office,
    pencilled_desks,
    pencilled_hubs,
    move_price,
    walking_price: move_price / count,
    most_walking,
  }
}

// Tries people in order of the most that they could walk, until nobody who's left could walk more.
fn most_walking_from_any_desk(office: Office, desk_of: [Size], hub_of: [u32]) -> Int {
  proved require costs.are_hubs(office, desk_of, hub_of)

  furthest = hub_of.map(hub => office.distances.furthest[hub])
  var bounds = Heap.of(
    List.filled_by(desk_of.size, person => {
      (office.colleagues(person).sum(c => Int(c.trips) * furthest[c.person]), Size(person))
    }),
    (a, b) => a.0 > b.0,
  )

  var most = 0
  while bounds.pop((a, b) => a.0 > b.0) is some((bound, person)) and bound > most {
    most = max(most, Int(costs.walks(office, desk_of, hub_of, person).max() else 0))
  }

  most
}

fn Tariff.prices(self, person: Size) -> List<u32> {
  var walks = costs.walks(@office, @pencilled_desks, @pencilled_hubs, person)
  start = @pencilled_desks[person]

  // Taking a colleague's desk doesn't end the walks to them. If the two swap, they're as far apart
  // as before, so the prices of a swap's two moves add up to its true change in walking.
  for colleague in @office.colleagues(person) {
    desk = @pencilled_desks[colleague.person]
    walks[desk] += i32(colleague.trips * @office.distances.between(start, desk))
  }

  List.filled_by(walks.size, desk => {
    if not @office.may_sit(person, desk) { return unmet_price }
    if @office.people[person].desk == desk { return 0 }
    extra_walking = Int(walks[desk]) - walks[start]
    u32(@move_price + @walking_price * (@most_walking + extra_walking) / (2 * @most_walking))
  })
}
