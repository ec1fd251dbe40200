part of moves

// Only people who move wait, and whoever takes the desk of one who waits does too, and no one else.
spec fn wait_together(plan: Plan, is_waiting: [Bool]) -> Bool {
  is_waiting.size == plan.desk_of.size
    and (every p, waits in is_waiting { not waits or is_mover(plan, p) })
    and every p in 0..is_waiting.size {
      every q in 0..is_waiting.size {
        if follows(plan, q, p) { is_waiting[p] == is_waiting[q] }
      }
    }
}

spec fn follows_someone(plan: Plan, q: Int) -> Bool {
  any p in 0..plan.desk_of.size { follows(plan, q, p) }
}

// A chain begins at a desk that was empty, and the rings come once there are no more chains.
spec fn can_begin(plan: Plan, is_waiting: [Bool], first: Int, is_ring: Bool) -> Bool {
  if is_ring {
    every q, waits in is_waiting { not waits or follows_someone(plan, q) }
  } else {
    not follows_someone(plan, first)
  }
}

// A line of people who were waiting, which nobody else could join at the end.
spec fn is_whole_line(plan: Plan, is_waiting: [Bool], line: [Size]) -> Bool {
  line.size > 0
    and is_line(plan, line)
    and (every p in line { p < is_waiting.size and is_waiting[p] })
    and every q in 0..plan.desk_of.size {
      if follows(plan, q, line[line.size - 1]) { line.has(q) }
    }
}

proof fn line_is_group(plan: Plan, is_waiting: [Bool], line: [Size], is_ring: Bool) {
  require wait_together(plan, is_waiting), is_whole_line(plan, is_waiting, line)
  require can_begin(plan, is_waiting, line[0], is_ring)
  claim is_group(plan, line, is_ring)

  if is_ring { is_followed(plan, is_waiting, line[line.size - 1]) }
}

// If those who wait only take each other's desks, they take all of them.
proof fn is_followed(plan: Plan, is_waiting: [Bool], last: Size) {
  require wait_together(plan, is_waiting), last < is_waiting.size, is_waiting[last]
  require every q, waits in is_waiting { not waits or follows_someone(plan, q) }
  claim any q in 0..plan.desk_of.size { follows(plan, q, last) }

  waiting = range_list(0, is_waiting.size).filter(p => is_waiting[p])
  desks = waiting.map(p => plan.office.people[p].desk)
  prove every p in waiting { desks.has(plan.office.people[p].desk) }
  pigeonhole(waiting, q => plan.desk_of.get(q), desks)
}

// A group's members take each other's desks, and nobody else's.
pub proof fn group_is_closed(plan: Plan, people: [Size], is_ring: Bool) {
  require is_group(plan, people, is_ring)
  claim every p in 0..plan.desk_of.size {
    every q in 0..plan.desk_of.size {
      if follows(plan, q, p) { people.has(p) == people.has(q) }
    }
  }
}

spec fn desk_if_moved(plan: Plan, p: Int, has_moved: Bool) -> Size? {
  if has_moved { plan.desk_of.get(p) } else { plan.office.people.get(p)?.desk }
}

// After the steps so far, nobody is waiting, and none of the group has moved.
spec fn is_ready(plan: Plan, done: [Step], group: Group) -> Bool {
  is_group(plan, group.people, group.is_ring)
    and can_be_carried_out(plan, done)
    and have_all_left(plan, done)
    and every p, desk in plan.desk_of {
      desk_after(plan, done, p) == plan.office.people[p].desk
        or (desk_after(plan, done, p) == desk and is_staff(plan, p) and not group.people.has(p))
    }
}

// Since the `earlier` steps, the first `count` of the group have each taken one.
spec fn is_under_way(plan: Plan, earlier: [Step], group: Group, count: Int, done: [Step]) -> Bool {
  1 <= count <= group.people.size
    and can_be_carried_out(plan, done)
    and have_all_left(plan, done)
    and (every p in 0..plan.desk_of.size {
      group.people.has(p) or desk_after(plan, done, p) == desk_after(plan, earlier, p)
    })
    and every at, p in group.people {
      desk_after(plan, done, p)
        == if at == 0 and group.is_ring { none } else { desk_if_moved(plan, p, at < count) }
    }
}

proof fn one_more_step(plan: Plan, done: [Step], step: Step) {
  require can_be_carried_out(plan, done), can_come_next(plan, done, step)
  claim can_be_carried_out(plan, done + [step])
  claim every p in 0..plan.desk_of.size {
    desk_after(plan, done + [step], p)
      == if step.person() != p {
        desk_after(plan, done, p)
      } else if step is :step_aside(_) {
        none
      } else {
        plan.desk_of.get(p)
      }
  }
}

proof fn next_step(plan: Plan, earlier: [Step], group: Group, count: Int, done: [Step]) {
  require is_ready(plan, earlier, group), is_under_way(plan, earlier, group, count, done)
  require count < group.people.size
  claim is_under_way(plan, earlier, group, count + 1, done + [Step.move(group.people[count])])

  prove follows(plan, group.people[count], group.people[count - 1])

  one_more_step(plan, done, :move(group.people[count]))
}

proof fn last_step(plan: Plan, earlier: [Step], group: Group, done: [Step]) {
  require is_ready(plan, earlier, group), group.is_ring
  require is_under_way(plan, earlier, group, group.people.size, done)
  claim can_come_next(plan, done, :move_in(group.people[0]))
}
