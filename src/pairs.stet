// Two colleagues going to empty desks together.
import ./plan { Plan, keeps_rules }
import ./walking { all_walking }

// If two moves are left, no two colleagues could lower the walking in all by both going to desks
// that are empty, unless that would break a rule.
pub spec fn strands_no_pair(plan: Plan) -> Bool {
  plan.limit - plan.moved < 2 or every row in plan.office.visits {
    row.trips == 0 or is_well_placed(plan, row.from, row.to)
  }
}

spec fn is_well_placed(plan: Plan, p: Size, q: Size) -> Bool {
  max(p, q) < plan.desk_of.size and every x in 0..plan.occupant.size {
    every y in 0..plan.occupant.size {
      rival = plan.desk_of.with_item_at(p, x).with_item_at(q, y)
      if plan.occupant[x] is none and plan.occupant[y] is none {
        all_walking(plan.office, rival) >= all_walking(plan.office, plan.desk_of)
          or not keeps_rules(plan.office, plan.limit, rival)
      }
    }
  }
}
