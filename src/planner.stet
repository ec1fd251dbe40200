// Makes a new plan from start to finish.
part proofs/planner

import ./access
import ./moves { Group, follows, is_group, is_staff }
import ./office { Office }
import ./pairs { strands_no_pair }
import ./plan { Plan, has_moved, keeps_rules, suits_everyone, movers, swapped }
import ./search { Patience, no_swap_beats }
import ./walking { all_walking }

// Nobody moves for nothing: leaving out any chain or ring, or swapping anyone back, would be worse.
pub spec fn has_no_idle_moves(plan: Plan) -> Bool {
  (every group: Group {
    if is_group(plan, group.people, group.is_ring) { is_worse(plan, without(plan, group.people)) }
  })
    and every p, person in plan.office.people {
      if person.desk is some(first) and plan.desk_of[p] != first {
        is_worse(plan, swapped(plan.desk_of, plan.desk_of[p], first))
      }
    }
}

// No newcomer could lower the walking in all by taking a suitable desk that's empty, or by a trade
// with another newcomer that meets both their needs.
pub spec fn seats_newcomers_well(plan: Plan) -> Bool {
  every a in 0..plan.occupant.size {
    every b in 0..plan.occupant.size {
      rival = swapped(plan.desk_of, a, b)
      if a != b and has_newcomer(plan, a) and (plan.occupant[b] is none or has_newcomer(plan, b)) {
        all_walking(plan.office, rival) >= all_walking(plan.office, plan.desk_of)
          or not suits_everyone(plan.office, rival)
      }
    }
  }
}

spec fn has_newcomer(plan: Plan, desk: Int) -> Bool {
  plan.occupant.get(desk) is some(some(p)) and not is_staff(plan, p)
}

spec fn is_worse(plan: Plan, other: [Size]) -> Bool {
  all_walking(plan.office, other) > all_walking(plan.office, plan.desk_of)
    or not suits_everyone(plan.office, other)
}

// Everyone's desks, if these people stayed where they started.
spec fn without(plan: Plan, group: [Size]) -> [Size] {
  opaque

  claim result.size == plan.desk_of.size
  claim every p, desk in result { desk == desk_without(plan, group, p) }

  range_list(0, plan.desk_of.size).map(p => desk_without(plan, group, p))
}

// If a chain ends with a newcomer, they get the free desk that it began with.
spec fn desk_without(plan: Plan, group: [Size], p: Int) -> Size {
  desk = plan.desk_of.get(p) else 0
  if group.has(p) { return plan.office.people.get(p)?.desk else desk }
  if not is_staff(plan, p) and plan.office.people.get(group.last() else -1)?.desk == desk {
    return plan.desk_of.get(group[0]) else desk
  }

  desk
}

// The first search has had the user's patience for getting out of dead ends. A later one only has
// to take the swaps that have opened up since, so it stops at the first step that finds none.
const later_patience = 1

pub fn new_plan(office: Office, limit: Size, patience: Patience, seed: Int) -> Plan {
  claim if succeeds { identical(result.office, office) and result.limit == limit }
  claim if succeeds { keeps_rules(office, limit, result.desk_of) }
  claim if succeeds { has_no_idle_moves(result) and seats_newcomers_well(result) }
  claim if succeeds { strands_no_pair(result) }

  // If nobody is new and every desk suits its occupant, there's a plan, and it never adds walking.
  claim if office.first_desks() is some(first_desks) and suits_everyone(office, first_desks) {
    succeeds and all_walking(office, result.desk_of) <= all_walking(office, first_desks)
  }

  var plan = improved(access.first_plan(office, limit), patience, seed)
  loop {
    moved = plan.moved
    plan = without_idle_moves(plan)

    // Taking a move back can leave a newcomer with a better desk to go to, and moving a pair can do
    // that for anyone.
    may_help_newcomers = plan.moved < moved and office.has_newcomers()
    has_moved_pairs = pairs.move_together(office, edit plan)
    needs_another_search = may_help_newcomers or has_moved_pairs
    if not needs_another_search {
      proof newcomers_swap_freely(plan)
      return plan
    }

    // Each round ends with less walking, or else with as much and fewer moves.
    plan = improved(plan, later_patience, seed)
  }
}

fn improved(take start: Plan, patience: Patience, seed: Int) -> Plan {
  claim identical(result.office, old start.office), result.limit == old start.limit
  claim no_swap_beats(result.office, result.limit, result.desk_of, 0)
  claim all_walking(result.office, result.desk_of) <= all_walking(result.office, old start.desk_of)

  search.Improvement { plan, saving } = search.improve(start, patience, seed)
  if walking.saved_between(start.office, start.desk_of, plan.desk_of) != saving {
    panic("the predicted savings add up to a plain recalculation")
  }

  plan
}

// Takes back moves that don't save walking, meet a need or clear a closed desk. The search can
// leave some behind, since it passes through bad swaps on the way to good ones.
fn without_idle_moves(take plan: Plan) -> Plan {
  claim is_trimmed(old plan, result), has_no_idle_moves(result)

  loop {
    moved = plan.moved
    take_back_groups(edit plan)
    swap_people_back(edit plan)
    if plan.moved == moved { return plan }
  }
}

fn take_back_groups(edit plan: Plan) {
  claim is_trimmed(old plan, plan)
  claim if plan.moved == old plan.moved {
    every group: Group {
      if is_group(plan, group.people, group.is_ring) { is_worse(plan, without(plan, group.people)) }
    }
  }

  groups = moves.groups(plan)
  var trial = copy plan.desk_of
  for n, group in groups {
    invariant is_trimmed(old plan, plan), trial == plan.desk_of
    invariant plan.moved < old plan.moved
      or every done in groups[..n] { is_worse(old plan, without(old plan, done.people)) }

    proof group_can_stay(old plan, group)
    take_back_unless_worse(edit plan, group.people, edit trial)
  }

  prove every group: Group {
    if is_group(old plan, group.people, group.is_ring) {
      any found in groups {
        without(old plan, found.people) == without(old plan, group.people)
      }
    }
  } by {
    group_is_found(old plan, groups, group)
  }
}

// `trial` is a copy of the plan's desks to try things on, so that each group needn't make its own.
fn take_back_unless_worse(edit plan: Plan, group: [Size], edit trial: [Size]) {
  proved require trial == plan.desk_of
  spec rival = without(old plan, group)
  claim trial == plan.desk_of, is_trimmed(old plan, plan)
  claim if keeps_rules(plan.office, plan.limit, rival) and not is_worse(old plan, rival) {
    plan.desk_of == rival
  }

  people = plan.office.people[..]
  var going_back = List<Size>()
  for n, person in group {
    invariant every p, desk in trial {
      desk == if group[..n].has(p) { rival[p] } else { plan.desk_of[p] }
    }

    first_desk = people[person].desk else panic("only staff move")
    if trial[person] != first_desk { going_back.push(person) }
    trial[person] = first_desk
  }

  // A newcomer who would be turned out gets the free desk that the chain began with.
  if newcomer_at_end(plan, group) is some(newcomer) {
    going_back.push(newcomer)
    trial[newcomer] = plan.desk_of[group[0]]
  }

  prove trial == rival
  proof fewer_move_without(plan, group)
  saving =
    walking.saved(plan.office, plan.desk_of, proof_only(trial), going_back, person => trial[person])
  if saving >= 0 and Plan.of(plan.office, plan.limit, trial) is some(other) {
    plan = other
    return
  }

  for n, person in going_back {
    invariant every p, desk in trial { desk == plan.desk_of[p] or going_back[n..].has(p) }

    trial[person] = plan.desk_of[person]
  }
}

// Returns the newcomer, if any, who has the desk that the last of the group left. Only a chain can
// have one, since in a ring that desk goes to the first of the group.
fn newcomer_at_end(plan: Plan, group: [Size]) -> Size? {
  people = plan.office.people[..]
  last = group.last() else panic("a group isn't empty")
  vacated = people[last].desk else panic("only staff move")
  occupant = try plan.occupant[vacated]
  if people[occupant].is_new() { occupant } else { none }
}

fn swap_people_back(edit plan: Plan) {
  claim is_trimmed(old plan, plan)
  claim plan.moved < old plan.moved
    or every p in 0..plan.desk_of.size { is_no_better_back(plan, p) }

  office = plan.office
  for p, person in office.people {
    invariant is_trimmed(old plan, plan)
    invariant plan.moved < old plan.moved
      or every done in 0..p { is_no_better_back(old plan, done) }

    (desk, some(first_desk)) = (plan.desk_of[p], person.desk) else continue
    if desk != first_desk and walking.saved_by_swap(plan, desk, first_desk) >= 0 {
      proof can_go_back_if_suited(plan, p)
      _ = plan.swap(desk, first_desk)
    }
  }
}
