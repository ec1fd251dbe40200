// Words a plan, or the reason that there's none, for the person who runs the command.
import parallel
import unicode
import ./access { Unmet }
import ./moves
import ./office { Office }
import ./plan { Plan }
import ./reading { Metres }
import ./walking

pub fn describe(plan: Plan) -> Text {
  (totals, (desks, order)) =
    parallel.both_complete(() => summary(plan), () => (seating(plan), order_of_moves(plan)))
  "New plan\n{desks}\nOrder of moves\n{order}\n{totals}"
}

fn seating(plan: Plan) -> Text {
  desks = plan.office.desks[..]
  var rows = List<List<Text>>()
  for p, person in plan.office.people {
    var row: List<Text> = [person.name, desks[plan.desk_of[p]].name]
    if plan.desk_of[p] != person.desk { row.push("was {desks[person.desk].name}") }
    if person.is_fixed { row.push("fixed") }
    rows.push(row)
  }

  unicode.format_table(rows, [])
}

fn order_of_moves(plan: Plan) -> Text {
  if plan.moved == 0 { return "Nobody moves.\n" }
  var rows = List<List<Text>>()
  for index, step in moves.steps(plan) {
    person = plan.office.people[step.person()]
    from = plan.office.desks[person.desk].name
    to = plan.office.desks[plan.desk_of[step.person()]].name
    action = match step {
      :move(_) => "moves from {from} to {to}"
      :step_aside(_) => "clears {from} and waits"
      :move_in(_) => "moves in at {to}"
    }

    rows.push(["{index + 1}.", person.name, action])
  }

  unicode.format_table(rows, [:right])
}

fn summary(plan: Plan) -> Text {
  first_desks = plan.office.first_desks()
  before = walking.total(plan.office, first_desks)
  after = before - walking.saved_between(plan.office, first_desks, plan.desk_of)
  change: List<Text> = if after > before {
    ["Walking added", metres(after - before), "to meet access needs"]
  } else if after == before {
    ["Walking saved", metres(0)]
  } else {
    [
      "Walking saved",
      metres(before - after),
      "{(100.0 * F64(before - after) / F64(before)).to_fixed(1)}%",
    ]
  }

  rows: List<List<Text>> = [
    ["Walking before", metres(before)],
    ["Walking after", metres(after)],
    change,
    ["People moved", "{plan.moved}", "of at most {plan.limit}"],
  ]
  unicode.format_table(rows, [:left, :right])
}

fn metres(tenths: Int) -> Text { "{Metres.units(tenths).text().with_commas()} m" }

pub fn explain(office: Office, unmet: Unmet) -> Text {
  match unmet {
    :no_desk(p) => {
      person = office.people[p]
      needs = person.needs.join("; ")
      if person.is_fixed {
        "{person.name} is fixed at {office.desks[person.desk].name}, which doesn't meet their needs ({needs})"
      } else {
        "no desk meets {person.name}'s needs ({needs})"
      }
    }
    :too_few_desks(p) =>
      "there are too few suitable desks, and {office.people[p].name} would go without"
    :too_few_moves(needed) => "meeting everyone's access needs takes --moves {needed} or more"
  }
}
