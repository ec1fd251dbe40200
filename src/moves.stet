// Puts a plan's moves in an order in which they can be carried out, one person at a time.
part proofs/moves

import ./plan { Plan }

// People whose moves depend on each other. Each takes the desk of the one before. The first takes
// an empty desk, or in a ring, the desk of the last. Newcomers are in no group.
pub data Group { people: List<Size>, is_ring: Bool }

pub type Step =
  | leave(leaver: Size)       // Clears their desk for good.
  | move(person: Size)        // From their first desk to their new one.
  | step_aside(person: Size)  // Clears their first desk, and waits for the new one to be free.
  | move_in(person: Size)     // Ends that wait.
  | start(person: Size)       // Seats a newcomer.

pub fn Step.person(self) -> Size? {
  match self {
    :leave(_) => none
    :move(person) | :step_aside(person) | :move_in(person) | :start(person) => person
  }
}

pub spec fn is_staff(plan: Plan, p: Int) -> Bool {
  0 <= p < plan.office.people.size and plan.office.people[p].desk is not none
}

// Whether person q's new desk is the one that p started at, and neither is a newcomer.
pub spec fn follows(plan: Plan, q: Int, p: Int) -> Bool {
  is_staff(plan, q) and is_staff(plan, p) and plan.desk_of[q] == plan.office.people[p].desk
}

pub spec fn is_mover(plan: Plan, p: Int) -> Bool { is_staff(plan, p) and not follows(plan, p, p) }

// Different people who move, each to the desk of the one before.
pub spec fn is_line(plan: Plan, people: [Size]) -> Bool {
  (every p in people { is_mover(plan, p) })
    and (every i, p in people {
      every j, q in people { i == j or p != q }
    })
    and every i in 1..people.size { follows(plan, people[i], people[i - 1]) }
}

// A ring, or a whole chain: one that starts at a desk that was empty, and leaves one empty or to a
// newcomer.
pub spec fn is_group(plan: Plan, people: [Size], is_ring: Bool) -> Bool {
  people.size > 0
    and is_line(plan, people)
    and if is_ring {
      follows(plan, people[0], people[people.size - 1])
    } else {
      every p in 0..plan.desk_of.size {
        not follows(plan, people[0], p) and not follows(plan, p, people[people.size - 1])
      }
    }
}

pub spec fn are_separate_groups(plan: Plan, found: [Group]) -> Bool {
  (every group in found { is_group(plan, group.people, group.is_ring) })
    and every j in 0..found.size {
      every i in 0..j {
        every p in found[i].people { not found[j].people.has(p) }
      }
    }
}

pub spec fn is_in_any(found: [Group], p: Int) -> Bool {
  any group in found { group.people.has(p) }
}

// Everyone who moves is in exactly one group.
pub fn groups(plan: Plan) -> List<Group> {
  claim are_separate_groups(plan, result)
  claim every p in 0..plan.desk_of.size { is_in_any(result, p) == is_mover(plan, p) }

  people = plan.office.people[..]
  var was_taken = List.filled(plan.occupant.size, false)
  for person in people {
    if person.desk is some(desk) { was_taken[desk] = true }
  }

  prove every desk, is_taken in was_taken {
    is_taken == any person in people { person.desk == desk }
  }

  var grouping = Grouping {
    plan,
    found: [],
    is_waiting: List.filled_by(people.size, p => people[p].is_moved_at(plan.desk_of[p])),
  }

  for first, desk in plan.desk_of {
    invariant every p, to in plan.desk_of {
      was_taken[to] or grouping.is_waiting[p] == (p >= first and is_staff(plan, p))
    }

    if not was_taken[desk] and not people[first].is_new() { grouping.add(first, is_ring: false) }
  }

  // Whoever isn't in line behind an empty desk is in a ring.
  for first in 0..people.size {
    invariant every p, waits in grouping.is_waiting {
      if waits { p >= first and was_taken[plan.desk_of[p]] }
    }

    if grouping.is_waiting[first] { grouping.add(first, is_ring: true) }
  }

  grouping.found
}

// The groups so far, and the people who are still waiting for one.
type Grouping { plan: read Plan, found: List<Group>, is_waiting: List<Bool> }
  claim are_separate_groups(@plan, @found), wait_together(@plan, @is_waiting)
  claim every p, waits in @is_waiting { waits == (is_mover(@plan, p) and not is_in_any(@found, p)) }

// Adds the group that begins with `first`.
fn Grouping.add(edit self, first: Size, is_ring: Bool) {
  proved require first < @is_waiting.size and @is_waiting[first]
  proved require can_begin(@plan, @is_waiting, first, is_ring)
  claim identical(@plan, old @plan), not @is_waiting[first]
  claim every p, waits in @is_waiting {
    waits == (old @is_waiting)[p] or (not waits and (p == first or follows_someone(@plan, p)))
  }

  spec waiting = @is_waiting
  people = line_behind(@plan, first, edit @is_waiting)
  proof line_is_group(@plan, waiting, people, is_ring)
  proof group_is_closed(@plan, people, is_ring)
  @found.push(Group { people, is_ring })
}

// Returns `first`, whoever takes their desk, whoever takes that person's desk, and so on.
fn line_behind(plan: Plan, first: Size, edit is_waiting: [Bool]) -> List<Size> {
  proved require wait_together(plan, is_waiting) and first < is_waiting.size and is_waiting[first]
  claim is_whole_line(plan, old is_waiting, result) and result[0] == first
  claim every p, waits in is_waiting { waits == ((old is_waiting)[p] and not result.has(p)) }

  var line = List<Size>(), next: Size? = first
  while next is some(person) and is_waiting[person] {
    invariant every p, waits in is_waiting { waits == ((old is_waiting)[p] and not line.has(p)) }
    invariant if line.size == 0 {
      next == first
    } else {
      line[0] == first
        and plan.office.people[line[line.size - 1]].desk is some(desk)
        and next == plan.occupant[desk]
    }

    is_waiting[person] = false
    line.push(person)
    next = plan.occupant[plan.office.people[person].desk else panic("only staff move")]
  }

  line
}

// Where a person is once these steps have been carried out. It's none while they wait, and until a
// newcomer starts.
pub spec fn desk_after(plan: Plan, done: [Step], person: Int) -> Size? {
  last = done.last() else return plan.office.people.get(person)?.desk
  if last.person() != person { return desk_after(plan, done[..done.size - 1], person) }
  if last is :step_aside(_) { none } else { plan.desk_of.get(person) }
}

// The first steps are those of the leavers, in their order.
pub spec fn have_all_left(plan: Plan, done: [Step]) -> Bool {
  done.size >= plan.office.leavers.size
    and every n in 0..plan.office.leavers.size { done[n] is :leave(leaver) and leaver == n }
}

// It's the next leaver's turn, or they've all left. Then the person is where the step says, and
// their new desk is free, or else nobody is waiting yet.
pub spec fn can_come_next(plan: Plan, done: [Step], step: Step) -> Bool {
  p = step.person()
    else return step is :leave(leaver) and leaver == done.size < plan.office.leavers.size

  from = if step is :move_in(_) { none } else { plan.office.people.get(p)?.desk }
  to = if step is :step_aside(_) { none } else { plan.desk_of.get(p) }
  have_all_left(plan, done)
    and p < plan.desk_of.size
    and (if step is :start(_) { not is_staff(plan, p) } else { is_mover(plan, p) })
    and desk_after(plan, done, p) == from
    and every q in 0..plan.desk_of.size {
      desk_after(plan, done, q) != to or (to is none and not is_staff(plan, q))
    }
}

pub spec fn can_be_carried_out(plan: Plan, order: [Step]) -> Bool {
  last = order.last() else return true
  done = order[..order.size - 1]
  can_be_carried_out(plan, done) and can_come_next(plan, done, last)
}

pub fn steps(plan: Plan) -> List<Step> {
  // Nobody is sent to a desk that's still taken, and everyone ends at their desk in the plan.
  claim can_be_carried_out(plan, result), have_all_left(plan, result)
  claim every p, desk in plan.desk_of { desk_after(plan, result, p) == desk }

  found = groups(plan)
  var order = List<Step>()
  for leaver in 0..plan.office.leavers.size { order.push(:leave(leaver)) }
  for n, group in found {
    invariant can_be_carried_out(plan, order), have_all_left(plan, order)
    invariant every p in 0..plan.desk_of.size {
      desk_after(plan, order, p) == desk_if_moved(plan, p, is_in_any(found[..n], p))
    }

    add_steps(plan, group, edit order)
  }

  for p, person in plan.office.people {
    invariant can_be_carried_out(plan, order), have_all_left(plan, order)
    invariant every q in 0..plan.desk_of.size {
      desk_after(plan, order, q) == desk_if_moved(plan, q, q < p or is_staff(plan, q))
    }

    if person.is_new() { order.push(:start(p)) }
  }

  order
}

fn add_steps(plan: Plan, group: Group, edit order: List<Step>) {
  proved require is_ready(plan, order, group)
  claim can_be_carried_out(plan, order), have_all_left(plan, order)
  claim every p, desk in plan.desk_of {
    desk_after(plan, order, p)
      == if group.people.has(p) { desk } else { desk_after(plan, old order, p) }
  }

  Group { people, is_ring } = group
  order.push(if is_ring { :step_aside(people[0]) } else { :move(people[0]) })
  for at in 1..people.size {
    // Everyone ahead in the line has left, so the next one's new desk is free.
    invariant is_under_way(plan, old order, group, at, order)

    proof next_step(plan, old order, group, at, order)
    order.push(:move(people[at]))
  }

  if is_ring {
    proof last_step(plan, old order, group, order)
    order.push(:move_in(people[0]))
  }
}
