// Why each person's list of colleagues has just the trips that the rows give them.
part of office

pub spec fn rows_of(visits: [List<Visits>]) -> [Visits] { visits.flat_map(batch => batch) }

spec fn are_among(rows: [Visits], person_count: Int) -> Bool {
  every row in rows { row.from < person_count and row.to < person_count }
}

spec fn seen_by(row: Visits, person: Int) -> [Colleague] {
  if row.trips == 0 or (row.from != person and row.to != person) { return [] }
  [Colleague { person: if row.from == person { row.to } else { row.from }, trips: row.trips }]
}

// The rows as one person sees them, the latest first.
spec fn entries(rows: [Visits], person: Int) -> [Colleague] {
  last = rows.last() else return []
  seen_by(last, person) + entries(rows[..rows.size - 1], person)
}

pub spec fn trips_in(colleagues: [Colleague]) -> Int {
  colleagues.sum(colleague => colleague.trips)
}

pub spec fn trips_with(colleagues: [Colleague], other: Int) -> Int {
  colleagues.sum(colleague => if colleague.person == other { Int(colleague.trips) } else { 0 })
}

pub spec fn has_no_repeats(colleagues: [Colleague]) -> Bool {
  every i, a in colleagues {
    every j, b in colleagues { i == j or a.person != b.person }
  }
}

spec fn is_merged(listed: [Colleague], merged: [Colleague]) -> Bool {
  opaque

  has_no_repeats(merged)
    and trips_in(merged) == trips_in(listed)
    and (every other: u32 { trips_with(merged, other) == trips_with(listed, other) })
    and every colleague in merged {
      any entry in listed { entry.person == colleague.person }
    }
}

spec fn run_of(all: [Colleague], starts: [Size], person: Int) -> [Colleague] {
  if 0 <= person < starts.size - 1 and starts[person] <= starts[person + 1] <= all.size {
    all[starts[person]..starts[person + 1]]
  } else {
    []
  }
}

spec fn are_totals(rows: [Visits], sums: [Int], counts: [Size]) -> Bool {
  sums.size == counts.size and are_among(rows, sums.size) and every person in 0..sums.size {
    sums[person] == trips_in(entries(rows, person)) and counts[person] == entries(rows, person).size
  }
}

proof fn one_more_row(visits: [List<Visits>], n: Int, at: Int) {
  require 0 <= n < visits.size and 0 <= at < visits[n].size

  spec (row, done) = (visits[n][at], rows_of(visits[..n]) + visits[n][..at])
  spec next = rows_of(visits[..n]) + visits[n][..at + 1]
  claim next == done + [row], next.is_prefix_of(rows_of(visits))
  claim every person: Int {
    entries(next, person) == seen_by(row, person) + entries(done, person)
  }
}

spec fn never_fall(ends: [Size]) -> Bool {
  every j in 0..ends.size {
    every i in 0..j { ends[i] <= ends[j] }
  }
}

spec fn end_before(ends: [Size], person: Int) -> Int { ends.get(person - 1) else 0 }

spec fn leave_room(rows: [Visits], ends: [Size]) -> Bool {
  ends.size > 0
    and never_fall(ends)
    and are_among(rows, ends.size - 1)
    and ends[ends.size - 1] == end_before(ends, ends.size - 1)
    and every person in 0..ends.size - 1 {
      ends[person] == end_before(ends, person) + entries(rows, person).size
    }
}

spec fn are_filled(rows: [Visits], all: [Colleague], starts: [Size], ends: [Size]) -> Bool {
  starts.size == ends.size > 0
    and starts[ends.size - 1] == ends[ends.size - 1] == all.size
    and every person in 0..ends.size - 1 {
      end_before(ends, person) <= starts[person] <= ends[person] <= all.size
        and all[starts[person]..ends[person]] == entries(rows, person)
    }
}

proof fn entries_grow(done: [Visits], rows: [Visits], person: Int) {
  require done.is_prefix_of(rows)
  claim entries(done, person).size <= entries(rows, person).size

  if done.size < rows.size { entries_grow(done, rows[..rows.size - 1], person) }
}

proof fn one_more_filled(
  visits: [List<Visits>],
  n: Int,
  at: Int,
  ends: [Size],
  all_before: [Colleague],
  starts_before: [Size],
  all: [Colleague],
  starts: [Size],
) {
  require 0 <= n < visits.size and 0 <= at < visits[n].size, leave_room(rows_of(visits), ends)

  spec (row, done) = (visits[n][at], rows_of(visits[..n]) + visits[n][..at])
  spec next = rows_of(visits[..n]) + visits[n][..at + 1]

  require are_filled(done, all_before, starts_before, ends), starts.size == ends.size
  require every person, start in starts {
    start == starts_before[person] - seen_by(row, person).size
  }

  require if row.trips == 0 {
    all == all_before
  } else {
    max(row.from, row.to) < starts.size
      and max(starts[row.from], starts[row.to]) < all_before.size
      and all
        == all_before
          .with_item_at(starts[row.from], Colleague { person: row.to, trips: row.trips })
          .with_item_at(starts[row.to], Colleague { person: row.from, trips: row.trips })
  }

  claim are_filled(next, all, starts, ends)

  one_more_row(visits, n, at)
  prove rows_of(visits)[done.size] == row
  entries_grow(next, rows_of(visits), row.from)
}

// The last of `listed` has been added to the entry at `at`, or to the end if that's negative.
proof fn one_more_merged(listed: [Colleague], before: [Colleague], after: [Colleague], at: Int) {
  require listed.size > 0 and is_merged(listed[..listed.size - 1], before)

  spec last = listed[listed.size - 1]

  require if at < 0 {
    after == before + [last] and every known in before { known.person != last.person }
  } else {
    at < before.size == after.size
      and after == before.with_item_at(at, after[at])
      and before[at].person == after[at].person == last.person
      and after[at].trips == before[at].trips + last.trips
  }

  claim is_merged(listed, after)
}
