// Finds a first plan that meets everyone's access needs, by moving as few people as possible.
import graph
import ./costs
import ./office { Office }
import ./plan { Plan }

pub type Unmet =
  | no_desk(person: Size)        // No desk that this person may have meets their needs.
  | too_few_desks(person: Size)  // Those that do are all needed by others.
  | too_few_moves(needed: Size)

pub fn first_plan(office: Office, limit: Size) -> Plan {
  claim if succeeds { identical(result.office, office) and result.limit == limit }

  first_desks = office.first_desks()
  if Plan.of(office, limit, first_desks) is some(plan) { return plan }

  for person in 0..office.people.size {
    if not has_any_desk(office, person) { fail Unmet.no_desk(person) }
  }

  desk_of = fewest_moves(office)
  var moved: Size = 0
  for person, desk in desk_of {
    if not office.may_sit(person, desk) { fail Unmet.too_few_desks(person) }
    if desk != first_desks[person] { moved += 1 }
  }

  if moved > limit { fail Unmet.too_few_moves(moved) }
  Plan.of(office, limit, desk_of) else panic("an assignment gives each person their own desk")
}

fn has_any_desk(office: Office, person: Size) -> Bool {
  for desk in 0..office.desks.size {
    if office.may_sit(person, desk) { return true }
  }

  false
}

// Gives everyone a desk, so that as few as possible have one that they may not, and then so that as
// few as possible move. It breaks ties by a rough measure of walking, because if these moves use up
// the limit, the search has little room to choose others.
fn fewest_moves(office: Office) -> List<Size> {
  // Each price outweighs everyone's share of the one below it, and they all fit in a u32.
  count = office.people.size + 1
  unmet_price = Int(u32.max_value())
  move_price = unmet_price / count
  walking_price = move_price / count

  product = costs.product(office, office.first_desks())
  var largest = 1
  for row in product { largest = max(largest, Int(row.max() else 0)) }

  var prices = List<u32>()
  for p, person in office.people {
    for desk, cost in product[p] {
      extra_walking = Int(cost) - product[p][person.desk]
      price = if not office.may_sit(p, desk) {
        unmet_price
      } else if desk == person.desk {
        0
      } else {
        move_price + walking_price * (largest + extra_walking) / (2 * largest)
      }

      prices.push(u32(price))
    }
  }

  graph.min_cost_assignment(office.people.size, office.desks.size, prices)
    .map(desk => Size(desk else panic("there are at least as many desks as people")))
}
