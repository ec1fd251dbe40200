// What other proofs need to know about the lists of colleagues.
part of office

pub proof fn colleagues_are_others(office: Office, person: Int) {
  require 0 <= person < office.people.size

  about office.colleagues_of(person)
  claim every colleague in office.colleagues_of(person) {
    colleague.person < office.people.size and colleague.person != person
  }

  claim office.all_trips[person] == trips_in(office.colleagues_of(person))

  entries_are_others(office.visits, office.people.size, person)
}

pub proof fn colleagues_differ(office: Office, person: Int) {
  require 0 <= person < office.people.size
  claim has_no_repeats(office.colleagues_of(person))
}

// The trips with each colleague, times a length for each.
pub spec fn weighted(colleagues: [Colleague], length: fn(Int) -> Int) -> Int {
  colleagues.sum(colleague => colleague.trips * length(colleague.person))
}

// One row's share of that.
pub spec fn share_of(row: Visits, person: Int, length: fn(Int) -> Int) -> Int {
  if row.from == person {
    row.trips * length(row.to)
  } else if row.to == person {
    row.trips * length(row.from)
  } else {
    0
  }
}

pub proof fn weighted_by_rows(office: Office, person: Int, length: fn(Int) -> Int) {
  require 0 <= person < office.people.size
  claim weighted(office.colleagues_of(person), length)
    == office.visits.sum(row => share_of(row, person, length))

  (listed, merged) = (entries(office.visits, person), office.colleagues_of(person))
  entries_are_others(office.visits, office.people.size, person)
  weighted_entries(office.visits, person, length)
  count = min(office.people.size, 1 << 32)
  merging_keeps_weight(listed, merged, count, length)
  prove weighted(listed, length) == weighted_below(listed, count, length)
}

pub proof fn trips_both_ways(office: Office, p: Int, q: Int) {
  require 0 <= p < office.people.size, 0 <= q < office.people.size
  claim trips_with(office.colleagues_of(p), q) == trips_with(office.colleagues_of(q), p)

  weighted_by_rows(office, p, other => Int(other == q))
  weighted_by_rows(office, q, other => Int(other == p))
}

// If only one person has a length, only the trips with them count.
pub proof fn weighted_alone(colleagues: [Colleague], other: Int, length: Int) {
  claim colleagues.sum(c => if c.person == other { c.trips * length } else { 0 })
    == trips_with(colleagues, other) * length
}

proof fn entries_are_others(rows: [Visits], person_count: Int, person: Int) {
  require are_among(rows, person_count)
  claim every entry in entries(rows, person) {
    entry.person < person_count and entry.person != person
  }
}

proof fn weighted_entries(rows: [Visits], person: Int, length: fn(Int) -> Int) {
  claim weighted(entries(rows, person), length) == rows.sum(row => share_of(row, person, length))
}

spec fn weighted_below(colleagues: [Colleague], count: Int, length: fn(Int) -> Int) -> Int {
  colleagues.sum(c => if c.person < count { c.trips * length(c.person) } else { 0 })
}

proof fn merging_keeps_weight(
  listed: [Colleague],
  merged: [Colleague],
  count: Int,
  length: fn(Int) -> Int,
) {
  require is_merged(listed, merged), 0 <= count <= 1 << 32
  decreases count
  claim weighted_below(merged, count, length) == weighted_below(listed, count, length)

  if count > 0 {
    merging_keeps_weight(listed, merged, count - 1, length)
    one_more_weight(listed, count - 1, length)
    one_more_weight(merged, count - 1, length)
  }
}

proof fn one_more_weight(colleagues: [Colleague], count: Int, length: fn(Int) -> Int) {
  claim weighted_below(colleagues, count + 1, length)
    == weighted_below(colleagues, count, length) + trips_with(colleagues, count) * length(count)

  weighted_alone(colleagues, count, length(count))
}
