// Puts a plan's moves in an order in which they can be carried out, one person at a time.
import ./plan { Plan }

// People whose moves depend on each other. Each takes the desk of the one before. The first takes
// an empty desk, or in a ring, the desk of the last.
pub data Group { people: List<Size>, is_ring: Bool }

pub type Step =
  | move(person: Size)        // From their first desk to their new one.
  | step_aside(person: Size)  // Clears their first desk, and waits for the new one to be free.
  | move_in(person: Size)     // Ends that wait.

pub fn Step.person(self) -> Size {
  match self {
    :move(person) | :step_aside(person) | :move_in(person) => person
  }
}

// Everyone who moves is in exactly one group, and no two groups share a desk.
pub fn groups(plan: Plan) -> List<Group> {
  people = plan.office.people[..]
  var was_taken = List.filled(plan.occupant.size, false)
  for person in people { was_taken[person.desk] = true }

  var found = List<Group>()
  var is_waiting = List.filled_by(people.size, p => plan.desk_of[p] != people[p].desk)
  for first, desk in plan.desk_of {
    if not was_taken[desk] {
      found.push(Group { people: line_behind(plan, first, edit is_waiting), is_ring: false })
    }
  }

  // Whoever isn't in line behind an empty desk is in a ring.
  for first in 0..people.size {
    if is_waiting[first] {
      found.push(Group { people: line_behind(plan, first, edit is_waiting), is_ring: true })
    }
  }

  found
}

// Returns `first`, whoever takes their desk, whoever takes that person's desk, and so on.
fn line_behind(plan: Plan, first: Size, edit is_waiting: [Bool]) -> List<Size> {
  var line = List<Size>(), next: Size? = first
  while next is some(person) and is_waiting[person] {
    is_waiting[person] = false
    line.push(person)
    next = plan.occupant[plan.office.people[person].desk]
  }

  line
}

pub fn steps(plan: Plan) -> List<Step> {
  var order = List<Step>()
  for Group { people, is_ring } in groups(plan) {
    order.push(if is_ring { :step_aside(people[0]) } else { :move(people[0]) })
    for person in people[1..] { order.push(:move(person)) }
    if is_ring { order.push(:move_in(people[0])) }
  }

  order
}
