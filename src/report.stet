// Words a plan for the person who runs the command.
import parallel
import unicode
import ./moves { Step }
import ./office { Office }
import ./plan { Plan, movers }
import ./walking { all_walking, newcomer_walking, staff_walking }

type Row = List<Text>

// The cells of the three tables that are printed for a plan.
pub type Report {
  pub readonly plan: ProofOnly<Plan>,
  steps: ProofOnly<List<Step>>,
  seating: List<Row>,
  order: List<Row>,
  summary: List<Row>,
}
  // Everyone is listed once, at their desk in the plan.
  claim @seating.size == @plan.desk_of.size, every p, row in @seating { shows_desk(@plan, p, row) }
  // The moves are worded in an order in which they can be carried out, and they end in the plan.
  claim @order.size == @steps.size, every n, row in @order { shows_step(@plan, n, @steps[n], row) }
  claim moves.can_be_carried_out(@plan, @steps), moves.have_all_left(@plan, @steps)
  claim every p, desk in @plan.desk_of { moves.desk_after(@plan, @steps, p) == desk }
  // No step sends anyone to a closed desk.
  claim every n, step in @steps {
    if step.person() is some(p) and moves.desk_after(@plan, @steps[..n + 1], p) is some(desk) {
      @plan.office.desks.get(desk)?.is_closed == false
    }
  }
  // The totals are those of the old plan and the new one.
  claim shows_totals(@plan, @summary)

spec fn shows_desk(plan: Plan, p: Int, row: Row) -> Bool {
  person = plan.office.people.get(p) else return false
  row.size >= 2
    and row[0] == person.name
    and row[1] == plan.office.desks[plan.desk_of[p]].name
    and if person.desk is not some(first) {
      row.size == 3 and row[2] == "new"
    } else if plan.desk_of[p] != first {
      row.size == 3 and row[2] == "was {plan.office.desks[first].name}"
    } else if person.is_fixed {
      row.size == 3 and row[2] == "fixed"
    } else {
      row.size == 2
    }
}

spec fn shows_step(plan: Plan, index: Int, step: Step, row: Row) -> Bool {
  Office { people, leavers, desks, .. } = plan.office
  row.size == 3 and row[0] == "{index + 1}." and match step {
    :leave(n) => leavers.get(n) is some(leaver)
      and desks.get(leaver.desk) is some(from)
      and row[1] == leaver.name
      and row[2] == "clears {from.name} and leaves"
    :move(p) => people.get(p)?.name == row[1]
      and people[p].desk is some(from)
      and row[2] == "moves from {desks[from].name} to {desks[plan.desk_of[p]].name}"
    :step_aside(p) => people.get(p)?.name == row[1]
      and people[p].desk is some(from)
      and row[2] == "clears {desks[from].name} and waits"
    :move_in(p) =>
      people.get(p)?.name == row[1] and row[2] == "moves in at {desks[plan.desk_of[p]].name}"
    :start(p) =>
      people.get(p)?.name == row[1] and row[2] == "starts at {desks[plan.desk_of[p]].name}"
  }
}

spec fn shows_totals(plan: Plan, rows: [Row]) -> Bool {
  unmoved =
    range_list(0, plan.desk_of.size).map(p => plan.office.people[p].desk else plan.desk_of[p])
  before = staff_walking(plan.office, unmoved)
  after = staff_walking(plan.office, plan.desk_of)
  has_newcomers = any person in plan.office.people { person.desk is none }
  last = if has_newcomers { 5 } else { 3 }
  rows.size == last + 1
    and shows_length(rows[0], "Walking before", before)
    and shows_length(rows[1], "Walking after", after)
    and (if after > before {
      shows_length(rows[2], "Walking added", after - before)
    } else {
      shows_length(rows[2], "Walking saved", before - after)
    })
    and (if has_newcomers {
      shows_length(rows[3], "Newcomers add", newcomer_walking(plan.office, plan.desk_of))
        and shows_length(rows[4], "Walking in all", all_walking(plan.office, plan.desk_of))
    })
    and rows[last].size == 3
    and rows[last][0] == "People moved"
    and rows[last][1] == "{movers(plan.office, plan.desk_of)}"
    and rows[last][2] == "of at most {plan.limit}"
}

spec fn shows_length(row: Row, label: Str, tenths: Int) -> Bool {
  row.size >= 2 and row[0] == label and is_in_metres(row[1], tenths)
}

spec fn is_in_metres(text: Str, tenths: Int) -> Bool {
  tenths >= 0 and text.bytes == decimal_with_commas(tenths / 10) + ".{tenths % 10} m".bytes
}

pub fn Report.new(plan: Plan) -> Report {
  claim identical(result.plan, plan)

  steps = moves.steps(plan)
  (summary, (seating, order)) = parallel.both_complete(
    () => summary_rows(plan),
    () => (seating_rows(plan), step_rows(plan, steps)),
  )
  Report { plan: proof_only(plan), steps: proof_only(steps), seating, order, summary }
}

pub fn Report.text(self) -> Text {
  spec moves_text = if @order.size == 0 {
    "Nobody moves.\n".bytes
  } else {
    unicode.format_table(@order, [:right]).bytes
  }

  claim result.bytes
    == "New plan\n".bytes
      + unicode.format_table(@seating, []).bytes
      + "\nOrder of moves\n".bytes
      + moves_text
      + "\n".bytes
      + unicode.format_table(@summary, [:left, :right]).bytes

  seating = unicode.format_table(@seating, [])
  order: Text = if @order.is_empty() {
    "Nobody moves.\n"
  } else {
    unicode.format_table(@order, [:right])
  }

  "New plan\n{seating}\nOrder of moves\n{order}\n{unicode.format_table(@summary, [:left, :right])}"
}

fn seating_rows(plan: Plan) -> List<Row> {
  claim result.size == plan.desk_of.size, every p, row in result { shows_desk(plan, p, row) }

  desks = plan.office.desks[..]
  var rows = List<Row>()
  for p, person in plan.office.people {
    var row: Row = [person.name, desks[plan.desk_of[p]].name]
    if person.is_new() { row.push("new") }
    if person.is_moved_at(plan.desk_of[p]) { row.push("was {first_desk_name(plan.office, p)}") }
    if person.is_fixed { row.push("fixed") }
    rows.push(row)
  }

  rows
}

fn step_rows(plan: Plan, steps: [Step]) -> List<Row> {
  claim result.size == steps.size, every n, row in result { shows_step(plan, n, steps[n], row) }

  Office { people, leavers, desks, .. } = plan.office
  var rows = List<Row>()
  for index, step in steps {
    (name, action) = match step {
      :leave(n) => (leavers[n].name, "clears {desks[leavers[n].desk].name} and leaves")
      :move(p) => (
        people[p].name,
        "moves from {first_desk_name(plan.office, p)} to {desks[plan.desk_of[p]].name}",
      )
      :step_aside(p) => (people[p].name, "clears {first_desk_name(plan.office, p)} and waits")
      :move_in(p) => (people[p].name, "moves in at {desks[plan.desk_of[p]].name}")
      :start(p) => (people[p].name, "starts at {desks[plan.desk_of[p]].name}")
    }

    rows.push(["{index + 1}.", name, action])
  }

  rows
}

fn first_desk_name(office: Office, person: Size) -> Str {
  office.desks[office.people[person].desk else panic("a newcomer isn't moved or fixed")].name
}

fn summary_rows(plan: Plan) -> List<Row> {
  claim shows_totals(plan, result)

  office = plan.office
  has_newcomers = office.has_newcomers()

  // The plan with its moves undone. A newcomer may then share a desk, which does no harm, since
  // their trips are taken out of the walking before.
  unmoved = List.filled_by(office.people.size, p => office.people[p].desk else plan.desk_of[p])
  if_unmoved = walking.total(office, unmoved)
  in_all = if_unmoved - walking.saved_between(office, unmoved, plan.desk_of)
  by_newcomers = walking.of_newcomers(office, plan.desk_of)
  (before, after) = (if_unmoved - walking.of_newcomers(office, unmoved), in_all - by_newcomers)
  change: Row = if after > before {
    ["Walking added", metres(after - before), why_added(has_newcomers, office.has_displaced())]
  } else if after == before {
    ["Walking saved", metres(0)]
  } else {
    [
      "Walking saved",
      metres(before - after),
      "{(100.0 * F64(before - after) / F64(before)).to_fixed(1)}%",
    ]
  }

  var rows: List<Row> = [
    ["Walking before", metres(before)],
    ["Walking after", metres(after)],
    change,
  ]
  if has_newcomers {
    rows.push(["Newcomers add", metres(by_newcomers)])
    rows.push(["Walking in all", metres(in_all)])
  }

  rows.push(["People moved", "{plan.moved}", "of at most {plan.limit}"])
  rows
}

table why_added(has_newcomers: Bool, has_displaced: Bool) -> Str {
  false | false => "to meet access needs"
  false | true  => "for closed desks or access needs"
  true  | false => "for newcomers or access needs"
  true  | true  => "for newcomers, closed desks or access needs"
}

fn metres(tenths: Int) -> Text {
  proved require tenths >= 0
  claim is_in_metres(result, tenths)

  "{(tenths / 10).with_commas()}.{tenths % 10} m"
}
