// Why a round that takes back nothing has tried every idle move.
part of planner

// Some moves have been taken back without adding walking, or else nothing has changed.
spec fn is_trimmed(before: Plan, after: Plan) -> Bool {
  identical(after.office, before.office)
    and after.limit == before.limit
    and all_walking(before.office, after.desk_of) <= all_walking(before.office, before.desk_of)
    and (after.moved < before.moved or identical(after, before))
}

spec fn is_no_better_back(plan: Plan, p: Int) -> Bool {
  first = plan.office.people.get(p)?.desk else return true
  plan.desk_of[p] == first or is_worse(plan, swapped(plan.desk_of, plan.desk_of[p], first))
}

proof fn fewer_move(plan: Plan, other: [Size], back: Int) {
  spec people = plan.office.people

  require other.size == people.size, 0 <= back < people.size
  require every p, person in people { plan.desk_of[p] != person.desk or other[p] == person.desk }
  require other[back] == people[back].desk and plan.desk_of[back] != people[back].desk

  claim movers(plan.office, other) < plan.moved
}

proof fn fewer_move_without(plan: Plan, group: [Size]) {
  spec rival = without(plan, group)
  claim rival == plan.desk_of or movers(plan.office, rival) < plan.moved
}

// Only a need or a closed desk can keep a whole group from staying put.
proof fn group_can_stay(plan: Plan, group: Group) {
  require is_group(plan, group.people, group.is_ring)

  spec rival = without(plan, group.people)
  claim movers(plan.office, rival) < plan.moved
  claim if suits_everyone(plan.office, rival) { keeps_rules(plan.office, plan.limit, rival) }

  moves.group_is_closed(plan, group.people, group.is_ring)
  fewer_move(plan, rival, group.people[0])
  prove every p, a in rival {
    every q, b in rival { p == q or a != b }
  }
}

proof fn can_go_back_if_suited(plan: Plan, p: Int) {
  require moves.is_mover(plan, p)

  spec rival = swapped(plan.desk_of, plan.desk_of[p], plan.office.people[p].desk else 0)
  claim movers(plan.office, rival) < plan.moved
  claim if suits_everyone(plan.office, rival) { keeps_rules(plan.office, plan.limit, rival) }
}

proof fn group_is_found(plan: Plan, groups: [Group], group: Group) {
  require moves.are_separate_groups(plan, groups), is_group(plan, group.people, group.is_ring)
  require every p in 0..plan.desk_of.size { moves.is_in_any(groups, p) == moves.is_mover(plan, p) }
  claim any found in groups { without(plan, found.people) == without(plan, group.people) }

  member = group.people[0]
  if groups.first_where(found => found.people.has(member)) is some(found) {
    has_all_if_one(plan, found, group, member)
    has_all_if_one(plan, group, found, member)
    prove without(plan, found.people) == without(plan, group.people)
  }
}

proof fn has_all_if_one(plan: Plan, group: Group, other: Group, member: Size) {
  require is_group(plan, group.people, group.is_ring), is_group(plan, other.people, other.is_ring)
  require group.people.has(member), other.people.has(member)
  claim every p in other.people { group.people.has(p) }

  moves.group_is_closed(plan, group.people, group.is_ring)
  prove every at in 0..other.people.size {
    group.people.has(other.people[at]) == group.people.has(other.people[0])
  }
}

// Only a need or a closed desk can rule out a newcomer's swap with another, or with an empty desk.
proof fn newcomer_can_swap(plan: Plan, a: Size, b: Size) {
  require a != b, max(a, b) < plan.occupant.size, has_newcomer(plan, a)
  require plan.occupant[b] is none or has_newcomer(plan, b)

  spec rival = swapped(plan.desk_of, a, b)
  claim if suits_everyone(plan.office, rival) { keeps_rules(plan.office, plan.limit, rival) }

  // No staff change desks, so the limit has no say.
  prove movers(plan.office, rival) == plan.moved
}

proof fn newcomers_swap_freely(plan: Plan) {
  require no_swap_beats(plan.office, plan.limit, plan.desk_of, 0) or not plan.office.has_newcomers()
  claim seats_newcomers_well(plan)

  prove every a in 0..plan.occupant.size {
    every b in 0..plan.occupant.size {
      rival = swapped(plan.desk_of, a, b)
      if a != b
          and has_newcomer(plan, a)
          and (plan.occupant[b] is none or has_newcomer(plan, b))
          and suits_everyone(plan.office, rival) {
        walking.true_saving(plan.office, plan.desk_of, a, b) <= 0
      }
    }
  } by {
    newcomer_can_swap(plan, a, b)
  }
}
