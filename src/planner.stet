// Makes a new plan from start to finish.
import ./access
import ./moves
import ./office { Office }
import ./plan { Plan, keeps_rules }
import ./search { Patience }
import ./walking

pub fn new_plan(office: Office, limit: Size, patience: Patience, seed: Int) -> Plan {
  claim if succeeds { keeps_rules(office, limit, result.desk_of) }

  start = access.first_plan(office, limit)
  search.Improvement { plan, saving } = search.improve(start, patience, seed)
  if walking.saved_between(office, start.desk_of, plan.desk_of) != saving {
    panic("the predicted savings add up to a plain recalculation")
  }

  without_idle_moves(plan)
}

// Takes back moves that neither save walking nor meet a need. The search can leave some behind,
// since it passes through bad swaps on the way to good ones.
fn without_idle_moves(take plan: Plan) -> Plan {
  claim identical(result.office, old plan.office), result.limit == old plan.limit

  office = plan.office
  loop {
    moved = plan.moved
    var is_in_group = List.filled(plan.desk_of.size, false)
    for group in moves.groups(plan) {
      for person in group.people { is_in_group[person] = true }
      take_back_unless_worse(edit plan, group.people, is_in_group)
      for person in group.people { is_in_group[person] = false }
    }

    for p, person in office.people {
      desk = plan.desk_of[p]
      if desk != person.desk and walking.saved_by_swap(plan, desk, person.desk) >= 0 {
        _ = plan.swap(desk, person.desk)
      }
    }

    if plan.moved == moved { return plan }
  }
}

fn take_back_unless_worse(edit plan: Plan, group: [Size], is_in_group: [Bool]) {
  people = plan.office.people[..]
  saving = walking.saved(plan.office, plan.desk_of, group, person => {
    if is_in_group[person] { people[person].desk } else { plan.desk_of[person] }
  })

  if saving < 0 { return }
  var desk_of = copy plan.desk_of
  for person in group { desk_of[person] = people[person].desk }
  if Plan.of(plan.office, plan.limit, desk_of) is some(other) { plan = other }
}
