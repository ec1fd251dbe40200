// Makes a new plan from start to finish.
import ./access
import ./moves
import ./office { Office }
import ./plan { Plan, keeps_rules }
import ./search { Patience }
import ./walking

pub fn new_plan(office: Office, limit: Size, patience: Patience, seed: Int) -> Plan {
  claim if succeeds { keeps_rules(office, limit, result.desk_of) }

  start = access.first_plan(office, limit)
  walked = walking.total(office, start.desk_of)
  search.Improvement { plan, saving } = search.improve(start, patience, seed)
  if walked - walking.total(office, plan.desk_of) != saving {
    panic("the predicted savings add up to a plain recalculation")
  }

  without_idle_moves(plan)
}

// Takes back moves that neither save walking nor meet a need. The search can leave some behind,
// since it passes through bad swaps on the way to good ones.
fn without_idle_moves(take plan: Plan) -> Plan {
  claim identical(result.office, old plan.office), result.limit == old plan.limit

  office = plan.office
  loop {
    moved = plan.moved
    for group in moves.groups(plan) {
      var desk_of = copy plan.desk_of
      for person in group.people { desk_of[person] = office.people[person].desk }
      adopt_unless_worse(edit plan, desk_of)
    }

    for p, person in office.people {
      if plan.desk_of[p] == person.desk { continue }
      var desk_of = copy plan.desk_of
      if plan.occupant[person.desk] is some(other) { desk_of[other] = desk_of[p] }
      desk_of[p] = person.desk
      adopt_unless_worse(edit plan, desk_of)
    }

    if plan.moved == moved { return plan }
  }
}

fn adopt_unless_worse(edit plan: Plan, desk_of: [Size]) {
  if walking.saved(plan.office, plan.desk_of, desk_of) < 0 { return }
  if Plan.of(plan.office, plan.limit, desk_of) is some(other) { plan = other }
}
