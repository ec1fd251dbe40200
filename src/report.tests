// These tests go from the text of the files to the printed text, which takes in what the proofs
// leave out: the reading, the layout, and that a run ends without a panic. What they expect is
// worked out from the rows alone.
import random
import ./floor_plan { Length, Walkway, max_length }
import ./office { Desk, Person, Trips, Visits }
import ./planner
import ./reading { Files }
import ./samples { Mix, corridor, is_legal, random_office, random_walkways, visits }

// Floyd and Warshall's algorithm.
fn all_distances(place_count: Size, walkways: [Walkway]) -> List<List<Int>> {
  var lengths = List.filled(place_count, List.filled(place_count, 4 * max_length))
  for place in 0..place_count { lengths[place][place] = 0 }
  for Walkway { from, to, length } in walkways {
    lengths[from][to] = min(lengths[from][to], Int(length))
    lengths[to][from] = lengths[from][to]
  }

  for via in 0..place_count {
    for a in 0..place_count {
      for b in 0..place_count {
        lengths[a][b] = min(lengths[a][b], lengths[a][via] + lengths[via][b])
      }
    }
  }

  lengths
}

type Role = stays | joins | leaves

fn row_for(who: Person, role: Role) -> Text {
  desk: Text = if role is not :joins and who.desk is some(first) { "D{first}" } else { "" }
  fixed = if who.is_fixed and role is not :joins { "yes" } else { "no" }
  leaving = if role is :leaves { "yes" } else { "" }
  "{who.name},{desk},{who.needs.join(";")},{fixed},{leaving}\n"
}

fn desk_row(desk: Desk) -> Text {
  "{desk.name},{desk.features.join(";")},{if desk.is_closed { "yes" } else { "" }}\n"
}

fn files_for(sample: Office, roles: [Role], walkways: [Walkway], rows: [Visits]) -> Files {
  Files {
    desks: "desk,features,closed\n" + sample.desks.map(desk => desk_row(desk)).join(""),
    walkways: "from,to,metres\n"
      + walkways.map(way => "D{way.from},D{way.to},{way.length / 10}.{way.length % 10}\n").join(""),
    people: "person,desk,needs,fixed,leaving\n"
      + List.filled_by(roles.size, p => row_for(sample.people[p], roles[p])).join(""),
    trips: "person,colleague,trips\n"
      + rows.map(row => "P{row.from},P{row.to},{row.trips}\n").join(""),
  }
}

// Reads a word such as "P7", "D12" or "4,485.0" by its digits.
fn number_in(word: Str) -> Size {
  Size(word.bytes.filter(byte => byte.is_digit()).to_int() else panic("{word} has a number"))
}

fn with_role(roles: [Role], wanted: [Role]) -> List<Size> {
  List.filled_by(roles.size, p => Size(p)).filter(p => wanted.has(roles[p]))
}

fn expect_true_report(
  sample: Office,
  roles: [Role],
  place_count: Size,
  walkways: [Walkway],
  rows: [Visits],
  limit: Size,
) {
  office = reading.read_office(files_for(sample, roles, walkways, rows))
  text = Report(planner.new_plan(office, limit, 30, 1)).text()
  [seating, order, summary] =
    text.split_text("\n\n").list()[..] else panic("there are three tables")

  listed = with_role(roles, [:stays, :joins])
  first = sample.first_desks() else panic("only `roles` makes anyone new")
  expect seating.lines()[1..].map(line => Text(line.words().list()[0]))
    == listed.map(p => sample.people[p].name)
  var desk_of = List<Size?>.filled(roles.size, none)
  for n, line in seating.lines()[1..] {
    desk_of[listed[n]] = number_in(line.words().list()[1])
    expect line.ends_with("  new") == (roles[listed[n]] is :joins)
  }

  desk_at = desk_of.map(desk => desk else 0)  // A leaver's isn't used.
  remaining = listed.map(p => if roles[p] is :joins {
    Person { ..sample.people[p], desk: none, is_fixed: false }
  } else {
    sample.people[p]
  })

  expect is_legal(corridor(remaining, sample.desks, []), limit, listed.map(p => desk_at[p]))
  for line in order.lines()[1..].filter(line => not line.contains("clears") and line.has('D')) {
    expect not sample.desks[number_in(line.cut_last(' ').1 else "")].is_closed
  }

  expect carry_out(order.lines()[1..], roles, first) == desk_of

  lengths = all_distances(place_count, walkways)
  counted = rows.filter(row => listed.has(row.from) and listed.has(row.to))
  among_staff = counted.filter(row => roles[row.from] is :stays and roles[row.to] is :stays)
  before = among_staff.sum(row => row.trips * lengths[first[row.from]][first[row.to]])
  after = among_staff.sum(row => row.trips * lengths[desk_at[row.from]][desk_at[row.to]])
  in_all = counted.sum(row => row.trips * lengths[desk_at[row.from]][desk_at[row.to]])
  var totals: List<Int> = [before, after, (before - after).abs()]
  if roles.has(:joins) { totals.extend([in_all - after, in_all]) }
  totals.push(with_role(roles, [:stays]).count(p => first[p] != desk_at[p]))
  expect summary.lines()
      .map(line => Int(number_in(line.words().first_where(word => word[0].is_digit()) else "")))
    == totals
  expect summary.contains("Walking added") == (after > before)
  expect summary.contains("for newcomers") == (after > before and roles.has(:joins))
  is_any_displaced = with_role(roles, [:stays]).any(p => sample.desks[first[p]].is_closed)
  expect summary.contains("closed desks") == (after > before and is_any_displaced)
}

// Returns where everyone is after the printed steps.
fn carry_out(steps: [Str], roles: [Role], first: [Size]) -> List<Size?> {
  var sitting_at = first.map(desk => Size.of(desk))
  for p in with_role(roles, [:joins]) { sitting_at[p] = none }
  var leavers = List<Size>(), newcomers = List<Size>()
  for n, line in steps {
    match line.words().list()[..] {
      ["Nobody", "moves."] => expect steps.size == 1
      [_, who, "clears", from, "and", "leaves"] => {
        expect n == leavers.size
        go(edit sitting_at, who, number_in(from), none)
        leavers.push(number_in(who))
      }
      [_, who, "clears", from, "and", "waits"] => {
        expect with_role(roles, [:stays]).all(p => sitting_at[p] is not none)
        go(edit sitting_at, who, number_in(from), none)
      }
      [_, who, "moves", "in", "at", to] => go(edit sitting_at, who, none, number_in(to))
      [_, who, "moves", "from", from, "to", to] =>
        go(edit sitting_at, who, number_in(from), number_in(to))
      [_, who, "starts", "at", to] => {
        expect n >= steps.size - roles.count(role => role is :joins)
        go(edit sitting_at, who, none, number_in(to))
        newcomers.push(number_in(who))
      }
      else => panic("{line} is a step")
    }
  }

  expect leavers == with_role(roles, [:leaves]) and newcomers == with_role(roles, [:joins])
  sitting_at
}

fn go(edit sitting_at: [Size?], who: Str, from: Size?, to: Size?) {
  expect sitting_at[number_in(who)] == from and (to is none or not sitting_at.has(to))
  sitting_at[number_in(who)] = to
}

// Returns an office of which only the people and desks are used. Unless `meets_needs`, they've been
// shifted to desks that may not suit them, but there's always a plan, since they could all go back.
fn solvable_office(seed: Int, desk_count: Size, meets_needs: Bool, closes_desks: Bool) -> Office {
  office = random_office(seed, desk_count, Mix { closes_desks })
  var people = copy office.people
  for p in 1..people.size {
    if meets_needs or people[p - 1].is_fixed or people[p].is_fixed { continue }
    (people[p - 1].desk, people[p].desk) = (people[p].desk, people[p - 1].desk)
  }

  for d, desk in office.desks {
    edit person = people[d % office.people.size]
    if desk.is_closed and not meets_needs and not person.is_fixed { person.desk = d }
  }

  corridor(people, office.desks, [])
}

// A dead end is only accepted if a second row names it, so each gets a walkway to itself.
fn with_dead_ends_named_twice(
  ways: [Walkway],
  desk_count: Size,
  place_count: Size,
) -> List<Walkway> {
  var walkways = copy ways
  for place in desk_count..place_count {
    if ways.count(way => way.from == place or way.to == place) == 1 {
      walkways.push(Walkway { from: place, to: place, length: 1 })
    }
  }

  walkways
}

// What's multiplied up until the office is as large as 32 bits allow.
type Stretch = nothing | lengths | trips

test "the printed plan keeps the rules and has the true totals, right up to the 32-bit limit" (
  seed: Int,
  size: u8,
  meets_needs: Bool,
  closes_desks: Bool,
  stretch: Stretch,
) {
  desk_count = 2 + size % 24
  sample = solvable_office(seed, desk_count, meets_needs, closes_desks)
  count = sample.people.size
  var rng = random.new(seed), rows = List<Visits>(), all_trips = List.filled(count, 0)
  for _ in 0..rng.below(3 * count) {
    (from, to, trips) = (rng.below(count), rng.below(count), rng.below(10))
    if from == to { continue }
    rows.push(visits(from, to, Trips(trips)))
    for person in [from, to] { all_trips[person] += trips }
  }

  (place_count, ways) = random_walkways(edit rng, desk_count)
  longest =
    all_distances(place_count, ways)[..desk_count].flat_map(row => copy row[..desk_count]).max()
  room = max_length / (max(longest else 0, 1) * max(all_trips.max() else 0, 1))
  var walkways = with_dead_ends_named_twice(ways, desk_count, place_count)
  match stretch {
    :nothing => {}
    :lengths => for edit way in walkways { way.length = Length(min(way.length * room, max_length)) }
    :trips => for edit row in rows { row.trips = Trips(row.trips * room) }
  }

  limit = if meets_needs { rng.below(count + 1) } else { count }
  expect_true_report(sample, List.filled(count, Role.stays), place_count, walkways, rows, limit)
  roles = List.filled_by(count, _ => Role.all[rng.below(3)])
  expect_true_report(sample, roles, place_count, walkways, rows, limit)
}
