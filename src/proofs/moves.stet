part of moves

// Only people who move wait, and whoever takes the desk of one who waits does too, and no one else.
spec fn wait_together(plan: Plan, is_waiting: [Bool]) -> Bool {
  is_waiting.size == plan.desk_of.size
    and (every p, waits in is_waiting { not waits or is_mover(plan, p) })
    and every p in 0..is_waiting.size {
      every q in 0..is_waiting.size {
        if follows(plan, q, p) { is_waiting[p] == is_waiting[q] }
      }
    }
}

spec fn follows_someone(plan: Plan, q: Int) -> Bool {
  any p in 0..plan.desk_of.size { follows(plan, q, p) }
}

// A chain begins at a desk that was empty, and the rings come once there are no more chains.
spec fn can_begin(plan: Plan, is_waiting: [Bool], first: Int, is_ring: Bool) -> Bool {
  if is_ring {
    every q, waits in is_waiting { not waits or follows_someone(plan, q) }
  } else {
    not follows_someone(plan, first)
  }
}

// A line of people who were waiting, which nobody else could join at the end.
spec fn is_whole_line(plan: Plan, is_waiting: [Bool], line: [Size]) -> Bool {
  line.size > 0
    and is_line(plan, line)
    and (every p in line { p < is_waiting.size and is_waiting[p] })
    and every q in 0..plan.desk_of.size {
      if follows(plan, q, line[line.size - 1]) { line.has(q) }
    }
}

proof fn line_is_group(plan: Plan, is_waiting: [Bool], line: [Size], is_ring: Bool) {
  require wait_together(plan, is_waiting), is_whole_line(plan, is_waiting, line)
  require can_begin(plan, is_waiting, line[0], is_ring)
  claim is_group(plan, line, is_ring)

  prove every q in 0..plan.desk_of.size {
    if follows(plan, q, line[line.size - 1]) { q == line[0] }
  }

  if is_ring { is_followed(plan, is_waiting, line[line.size - 1]) }
}

// If those who wait only take each other's desks, they take all of them.
proof fn is_followed(plan: Plan, is_waiting: [Bool], last: Size) {
  require wait_together(plan, is_waiting), last < is_waiting.size, is_waiting[last]
  require every q, waits in is_waiting { not waits or follows_someone(plan, q) }
  claim any q in 0..plan.desk_of.size { follows(plan, q, last) }

  waiting = range_list(0, is_waiting.size).filter(p => is_waiting[p])
  prove every p in 0..is_waiting.size { waiting.has(p) == is_waiting[p] }
  desks = waiting.map(p => plan.office.people[p].desk)
  prove every p in waiting { desks.has(plan.office.people[p].desk) }
  pigeonhole(waiting, q => plan.desk_of[q], desks)
  prove desks.has(plan.office.people[last].desk)
}

// A group's members take each other's desks, and nobody else's.
pub proof fn group_is_closed(plan: Plan, people: [Size], is_ring: Bool) {
  require is_group(plan, people, is_ring)
  claim every p in 0..plan.desk_of.size {
    every q in 0..plan.desk_of.size {
      if follows(plan, q, p) { people.has(p) == people.has(q) }
    }
  } by {
    neighbours_share_group(plan, people, is_ring, q, p)
  }
}

proof fn neighbours_share_group(plan: Plan, people: [Size], is_ring: Bool, q: Int, p: Int) {
  require is_group(plan, people, is_ring), follows(plan, q, p)
  claim people.has(p) == people.has(q)

  if people.find(p) is some(at) {
    prove q == people[if at + 1 < people.size { at + 1 } else { 0 }]
  }

  if people.find(q) is some(at) {
    prove p == people[if at > 0 { at - 1 } else { people.size - 1 }]
  }
}
