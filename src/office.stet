// The facts that a seating plan is judged by. People and desks are known by their positions in the
// office's lists.
part proofs/office, proofs/colleagues

import ./distances { Distances }
import ./floor_plan { max_length }
import ./no_plan { NoPlan }

// A closed desk is given to nobody, though someone may sit there before anyone moves.
pub data Desk { name: Text, features: List<Text> = [], is_closed: Bool = false }

pub fn Desk.meets(self, needs: [Text]) -> Bool { needs.all(need => @features.has(need)) }

// `desk` is the person's *first desk*, where they sit before anyone moves. A newcomer has none.
pub data Person { name: Text, desk: Size?, needs: List<Text> = [], is_fixed: Bool = false }

pub fn Person.is_new(self) -> Bool { @desk is none }

// Whether ending up at this desk counts as a move. Seating a newcomer doesn't.
pub fn Person.is_moved_at(self, desk: Size) -> Bool { @desk is some(first) and first != desk }

// Someone who clears their desk before anyone moves. They aren't among the office's people.
pub data Leaver { name: Text, desk: Size }

pub spec fn names_of(people: [Person], leavers: [Leaver]) -> [Text] {
  people.map(person => person.name) + leavers.map(leaver => leaver.name)
}

pub type Trips = i32 where 0 <= it <= max_length

// How often one person walks to another's desk.
pub data Visits { from: u32, to: u32, trips: Trips } where from != to

// `trips` counts the walks between the two people in both directions.
pub data Colleague { person: u32, trips: Trips }

pub type Office {
  pub readonly people: List<Person>,
  pub readonly leavers: List<Leaver>,
  pub readonly desks: List<Desk>,
  pub readonly distances: Distances,
  pub readonly visits: ProofOnly<List<Visits>>,
  pub readonly all_trips: List<Trips>,  // By person: their trips with everyone.
  all_colleagues: List<Colleague>,      // Person p's run from `starts[p]` to `starts[p + 1]`.
  starts: List<Size>,
}
  claim have_own_desks(@people, @desks.size), @people.size <= @desks.size
  claim @distances.spurs.size == @desks.size, @distances.longest <= max_length
  claim are_among(@visits, @people.size), @all_trips.size == @people.size
  claim every person, trips in @all_trips {
    colleagues = run_of(@all_colleagues, @starts, person)
    is_merged(entries(@visits, person), colleagues) and trips == trips_in(colleagues)
  }
  // This is the limit that keeps the vector code's sums within 32 bits.
  claim every trips in @all_trips { trips * @distances.longest <= max_length }

pub spec fn have_own_desks(people: [Person], desk_count: Int) -> Bool {
  (every person in people {
    if person.desk is some(desk) { desk < desk_count }
  })
    and (every p, a in people {
      every q, b in people { p == q or a.desk is none or a.desk != b.desk }
    })
}

// Someone's trips, times the longest walk between two desks, come to more than `max_length`.
pub data TooManyTrips { person: Size, name: Text }

pub fn Office.new(
  take people: List<Person>,
  take desks: List<Desk>,
  take distances: Distances,
  visits: [List<Visits>],  // In any number of batches.
  take leavers: List<Leaver> = [],
) -> Office {
  require people.all(person => person.desk is not some(desk) or desk < desks.size)
  require distances.spurs.size == desks.size, distances.longest <= max_length
  proved require have_own_desks(people, desks.size)

  // Only an office that's over the limit, or short of open desks, is refused.
  claim if fails NoPlan(_) {
    old people.size > (old desks).count(desk => not desk.is_closed)
  }

  claim if fails TooManyTrips(_) {
    any person in 0..old people.size {
      trips_in(entries(rows_of(visits), person)) * max(old distances.longest, 1) > max_length
    }
  }

  claim if succeeds {
    result.people == old people
      and result.people.size <= result.desks.count(desk => not desk.is_closed)
      and result.leavers == old leavers
      and result.desks == old desks
      and identical(result.distances, old distances)
      and result.visits == rows_of(visits)
  }

  (sums, counts) = add_up(visits, people.size)
  max_trips = max_length / max(distances.longest, 1)
  if sums.find_where(sum => sum > max_trips) is some(person) {
    fail TooManyTrips { person, name: people[person].name }
  }

  open_desks = desks.count(desk => not desk.is_closed)
  if people.size > open_desks {
    fail NoPlan.too_few_desks(people.size, open_desks, has_closed_desks: open_desks < desks.size)
  }

  var starts = run_ends(counts)
  var all_colleagues = fill_runs(visits, edit starts)
  merge_repeats(edit all_colleagues, edit starts)
  Office {
    people,
    leavers,
    desks,
    distances,
    visits: proof_only(rows_of(visits)),
    all_trips: sums.map(sum => Trips(sum)),
    all_colleagues,
    starts,
  }
}

// Returns each person's trips with everyone, and the number of rows that those come from.
fn add_up(visits: [List<Visits>], person_count: Size) -> (List<Int>, List<Size>) {
  claim result.0.size == person_count, are_totals(rows_of(visits), result.0, result.1)

  var sums = List.filled(person_count, 0), counts = List<Size>.filled(person_count, 0)
  for n, batch in visits {
    for at, row in batch {
      invariant sums.size == person_count,
        are_totals(rows_of(visits[..n]) + batch[..at], sums, counts)

      sums[row.from] += row.trips
      sums[row.to] += row.trips
      counts[row.from] += Int(row.trips > 0)
      counts[row.to] += Int(row.trips > 0)
    }
  }

  (sums, counts)
}

// Returns where each run would end, and then where they all do.
fn run_ends(counts: [Size]) -> List<Size> {
  claim result.size == counts.size + 1, never_fall(result)
  claim every person, end in result {
    end == end_before(result, person) + (counts.get(person) else 0)
  }

  var ends = List<Size>(), end: Size = 0
  for count in counts {
    end += count
    ends.push(end)
  }

  ends.push(end)
  ends
}

// Lists each row that has any trips twice, as each of its two people sees it. Each person's run is
// filled from its end, which leaves `starts` true to its name.
fn fill_runs(visits: [List<Visits>], edit starts: [Size]) -> List<Colleague> {
  proved require leave_room(rows_of(visits), starts)
  claim never_fall(starts), starts[starts.size - 1] == result.size
  claim every person in 0..starts.size - 1 {
    run_of(result, starts, person) == entries(rows_of(visits), person)
  }

  var all = List.filled(starts[starts.size - 1], Colleague { person: 0, trips: 0 })
  for n, batch in visits {
    invariant are_filled(rows_of(visits[..n]), all, starts, old starts)

    for at, row in batch {
      invariant are_filled(rows_of(visits[..n]) + batch[..at], all, starts, old starts)

      spec (all_before, starts_before) = (all, starts)
      Visits { from, to, trips } = row
      if trips > 0 {
        starts[from] -= 1
        starts[to] -= 1
        all[starts[from]] = Colleague { person: to, trips }
        all[starts[to]] = Colleague { person: from, trips }
      }

      proof one_more_filled(visits, n, at, old starts, all_before, starts_before, all, starts)
    }
  }

  all
}

// Adds up the entries for the same colleague within each run, and closes the gaps.
fn merge_repeats(edit colleagues: List<Colleague>, edit starts: [Size]) {
  proved require starts.size > 0
    and never_fall(starts)
    and starts[starts.size - 1] == colleagues.size
  claim every person in 0..starts.size - 1 {
    is_merged(run_of(old colleagues, old starts, person), run_of(colleagues, starts, person))
  }

  var latest_entry = List.filled(starts.size - 1, -1), from = replace(edit starts[0], 0)
  for person in 0..starts.size - 1 {
    invariant colleagues.size == old colleagues.size, from == (old starts)[person]
    invariant every other, start in starts {
      if other <= person { start <= starts[person] <= from } else { start == (old starts)[other] }
    }

    invariant every at in from..colleagues.size { colleagues[at] == (old colleagues)[at] }
    invariant every done in 0..person {
      is_merged(run_of(old colleagues, old starts, done), run_of(colleagues, starts, done))
    }

    to = starts[person + 1]
    starts[person + 1] = merge_run(edit colleagues, from, to, starts[person], edit latest_entry)

    from = to
  }

  colleagues.truncate(starts[starts.size - 1])
}

// Moves the run at `from..to` down to `first` as it merges it, and returns its new end.
inline fn merge_run(
  edit colleagues: [Colleague],
  from: Size,
  to: Size,
  first: Size,
  edit latest_entry: [Int],
) -> Size {
  proved require first <= from <= to <= colleagues.size, every at in latest_entry { at < first }
  claim first <= result <= to and is_merged((old colleagues)[from..to], colleagues[first..result])
  claim every at in latest_entry { at < result }
  claim every at, colleague in colleagues {
    first <= at < result or colleague == (old colleagues)[at]
  }

  var end = first
  for at in from..to {
    // What's been merged never catches up with what's still to be read.
    invariant first <= end <= at and is_merged((old colleagues)[from..at], colleagues[first..end])
    invariant every other, colleague in colleagues {
      first <= other < end or colleague == (old colleagues)[other]
    }

    invariant every person, entry in latest_entry {
      entry < first or (entry < end and colleagues[entry].person == person)
    }

    invariant every entry in first..end { latest_entry.get(colleagues[entry].person) == entry }

    colleague = colleagues[at]
    entry = latest_entry[colleague.person]
    spec merged = colleagues[first..end]
    if entry >= first {
      colleagues[entry].trips += colleague.trips
    } else {
      (latest_entry[colleague.person], colleagues[end]) = (end, colleague)
      end += 1
    }

    proof one_more_merged(
      (old colleagues)[from..at + 1],
      merged,
      colleagues[first..end],
      entry - first,
    )
  }

  end
}

// Lists each of the person's colleagues once. A pair with no trips is left out.
pub inline fn Office.colleagues(self, person: Size) -> [Colleague] {
  claim result == @colleagues_of(person)

  @all_colleagues[@starts[person]..@starts[person + 1]]
}

pub spec fn Office.colleagues_of(self, person: Int) -> [Colleague] {
  opaque

  run_of(@all_colleagues, @starts, person)
}

pub fn Office.has_newcomers(self) -> Bool { @people.any(person => person.is_new()) }

// Whether the person's desk, before anyone moves, is closed.
pub fn Office.is_displaced(self, person: Person) -> Bool {
  person.desk is some(desk) and @desks[desk].is_closed
}

pub fn Office.has_displaced(self) -> Bool { @people.any(person => @is_displaced(person)) }

// Returns everyone's first desk, or none if anyone is new.
pub fn Office.first_desks(self) -> List<Size>? {
  claim (result is none) == @has_newcomers()
  claim if result is some(desks) {
    desks.size == @people.size and every p, person in @people { desks[p] == person.desk }
  }

  var desks = List<Size>()
  desks.reserve(@people.size)
  for person in @people { desks.push(try person.desk) }
  desks
}

pub fn Office.may_sit(self, person: Size, desk: Size) -> Bool {
  (who, place) = (@people[person], @desks[desk])
  (not who.is_fixed or desk == who.desk) and not place.is_closed and place.meets(who.needs)
}
