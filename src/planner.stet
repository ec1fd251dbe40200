// Makes a new plan from start to finish.
import ./access
import ./moves
import ./office { Office }
import ./plan { Plan, keeps_rules }
import ./search { Patience }
import ./walking

pub fn new_plan(office: Office, limit: Size, patience: Patience, seed: Int) -> Plan {
  claim if succeeds { keeps_rules(office, limit, result.desk_of) }

  start = access.first_plan(office, limit)
  search.Improvement { plan, saving } = search.improve(start, patience, seed)
  if walking.saved_between(office, start.desk_of, plan.desk_of) != saving {
    panic("the predicted savings add up to a plain recalculation")
  }

  without_idle_moves(plan)
}

// Takes back moves that neither save walking nor meet a need. The search can leave some behind,
// since it passes through bad swaps on the way to good ones.
fn without_idle_moves(take plan: Plan) -> Plan {
  claim identical(result.office, old plan.office), result.limit == old plan.limit

  office = plan.office
  loop {
    moved = plan.moved
    var trial = copy plan.desk_of
    for group in moves.groups(plan) { take_back_unless_worse(edit plan, group.people, edit trial) }

    for p, person in office.people {
      desk = plan.desk_of[p]
      if desk != person.desk and walking.saved_by_swap(plan, desk, person.desk) >= 0 {
        _ = plan.swap(desk, person.desk)
      }
    }

    if plan.moved == moved { return plan }
  }
}

// `trial` is a copy of the plan's desks to try things on, so that each group needn't make its own.
fn take_back_unless_worse(edit plan: Plan, group: [Size], edit trial: [Size]) {
  proved require trial == plan.desk_of
  claim trial == plan.desk_of, identical(plan.office, old plan.office), plan.limit == old plan.limit

  people = plan.office.people[..]
  var movers = List<Size>()
  for person in group {
    invariant walking.are_movers(plan.office, plan.desk_of, trial, movers)
    invariant every p in movers { trial[p] == people[p].desk }

    if replace(edit trial[person], people[person].desk) != people[person].desk {
      movers.push(person)
    }
  }

  saving =
    walking.saved(plan.office, plan.desk_of, proof_only(trial), movers, person => trial[person])
  if saving >= 0 and Plan.of(plan.office, plan.limit, trial) is some(other) {
    plan = other
    return
  }

  for n, person in movers {
    invariant every p, desk in trial { desk == plan.desk_of[p] or movers[n..].has(p) }

    trial[person] = plan.desk_of[person]
  }
}
