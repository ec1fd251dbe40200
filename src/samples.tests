// Offices for the other tests to use.
import random
import ./distances { Distances }
import ./floor_plan { Length, Walkway }
import ./office { Desk, Office, Person, Trips, Visits }

pub fn visits(from: Size, to: Size, trips: Trips) -> Visits {
  Visits { from: u32(from), to: u32(to), trips }
}

pub fn plain_desks(count: Size) -> List<Desk> { List.filled_by(count, d => Desk { name: "D{d}" }) }

// Person p sits at `desks[p]`.
pub fn people_at(desks: [Size]) -> List<Person> {
  List.filled_by(desks.size, p => Person { name: "P{p}", desk: desks[p] })
}

// The desks are in a row, `spacing` apart.
pub fn corridor(
  take people: List<Person>,
  take desks: List<Desk>,
  all_visits: [Visits],
  spacing: Int = 10,
) -> Office {
  count = desks.size
  walkways =
    List.filled_by(max(count - 1, 0), d => Walkway { from: d, to: d + 1, length: Length(spacing) })
  Office(people, desks, Distances(count, count, walkways), [all_visits.list()])
}

// The chance that someone who isn't fixed is a newcomer.
pub table Intake | chance: F64 {
  nobody         | 0.0
  a_few          | 0.25
  half           | 0.5
  everyone       | 1.0
}

// What a random office has, beyond some empty desks, fixed people and needs. If `meets_needs` is
// false, people may need something that their desks lack, or sit at closed ones. Otherwise any
// newcomers can be seated without a move.
pub data Mix { meets_needs: Bool = true, intake: Intake = :nobody, closes_desks: Bool = false }

// The distances are few, so ties are common.
pub fn random_office(seed: Int, desk_count: Size, mix: Mix = Mix {}) -> Office {
  var rng = random.new(seed)
  Contents { people, desks, all_visits } = random_contents(edit rng, desk_count, mix)
  spots = List.filled_by(desk_count, _ => (rng.below(12), rng.below(12)))
  var walkways = List<Walkway>()
  for from, a in spots {
    for to, b in spots[..from] {
      walkways.push(Walkway { from, to, length: Length((a.0 - b.0).abs() + (a.1 - b.1).abs()) })
    }
  }

  Office(people, desks, Distances(desk_count, desk_count, walkways), [all_visits])
}

// The same, on a floor plan from `random_walkways`. Someone may work with nearly everyone.
pub fn random_building(seed: Int, desk_count: Size, mix: Mix = Mix {}) -> Office {
  var rng = random.new(seed)
  Contents { people, desks, all_visits: some_visits } = random_contents(edit rng, desk_count, mix)
  var all_visits = some_visits
  if rng.chance(0.5) {
    for p in 1..people.size { all_visits.push(visits(p, 0, Trips(rng.below(8)))) }
  }

  (place_count, walkways) = random_walkways(edit rng, desk_count)
  Office(people, desks, Distances(desk_count, place_count, walkways), [all_visits])
}

// The same, with half the people, who mostly work in pairs.
pub fn paired_building(seed: Int, desk_count: Size, mix: Mix = Mix {}) -> Office {
  var rng = random.new(seed)
  Contents { people, desks, all_visits: some_visits } = random_contents(edit rng, desk_count, mix)
  count = people.size / 2
  var all_visits = some_visits.filter(row => max(row.from, row.to) < count)
  for p in 1..count by 2 { all_visits.push(visits(p - 1, p, Trips(rng.below(40)))) }
  (place_count, walkways) = random_walkways(edit rng, desk_count)
  Office(people[..count], desks, Distances(desk_count, place_count, walkways), [all_visits])
}

// The same, where every desk is 1 or 2 m from one of three doors, and most are at the first.
pub fn coarse_building(seed: Int, desk_count: Size) -> Office {
  var rng = random.new(seed)
  Contents { people, desks, all_visits } =
    random_contents(edit rng, desk_count, Mix { intake: :a_few })
  walkways = List.filled_by(desk_count + 2, from => if from < desk_count {
    Walkway {
      from,
      to: desk_count + max(rng.below(8) - 5, 0),
      length: Length(10 + 10 * rng.below(2)),
    }
  } else {
    Walkway { from, to: from + 1, length: 500 }
  })

  same_trips = all_visits.map(row => Visits { ..row, trips: 5 })
  Office(people, desks, Distances(desk_count, desk_count + 3, walkways), [same_trips])
}

// Returns a number of places, and walkways that join them all. Most desks are in pods, but some
// lead to others. The lengths are either so short that ties are common, or up to 10 km.
pub fn random_walkways(edit rng: random.Rng, desk_count: Size) -> (Size, List<Walkway>) {
  pod_count = 1 + rng.below(desk_count + 1)
  place_count = desk_count + pod_count
  longest = [3, 50, 100_000][rng.below(3)]
  var ends = List<(Int, Int)>()
  for pod in desk_count + 1..place_count {
    ends.push((pod, max(desk_count, pod - 1 - rng.below(3))))
  }

  for desk in 0..desk_count {
    is_behind_desk = desk > 0 and rng.chance(0.1)
    ends.push(
      (desk, if is_behind_desk { rng.below(desk) } else { desk_count + rng.below(pod_count) })
    )
  }

  for _ in 0..rng.below(pod_count) { ends.push((rng.below(place_count), rng.below(place_count))) }
  (place_count, ends.map(((from, to)) => Walkway { from, to, length: Length(rng.below(longest)) }))
}

// All that's in an office, apart from its floor plan.
data Contents { people: List<Person>, desks: List<Desk>, all_visits: List<Visits> }

fn random_contents(edit rng: random.Rng, desk_count: Size, mix: Mix) -> Contents {
  Mix { meets_needs, intake, closes_desks } = mix
  var desks = List.filled_by(desk_count, d => Desk {
    name: "D{d}",
    features: ["step-free", "standing"].filter_map(f => if rng.chance(0.6) {
      Text(f)
    } else {
      none
    }),
  })

  var order = List.filled_by(desk_count, d => Size(d))
  rng.shuffle(edit order)
  var people = people_at(order[..desk_count - rng.below(desk_count / 3 + 1)])
  for p, edit person in people {
    person.is_fixed = rng.chance(0.1)
    like = if meets_needs or person.is_fixed { order[p] } else { rng.below(desk_count) }
    person.needs = desks[like].features.filter(_ => rng.chance(0.3))
    if intake is not :nobody and not person.is_fixed and rng.chance(intake.chance) {
      person.desk = none
    }
  }

  var all_visits = List<Visits>()
  for _ in 0..people.size * rng.below(5) {
    (from, to) = (rng.below(people.size), rng.below(people.size))
    if from != to { all_visits.push(visits(from, to, Trips(rng.below(10)))) }
  }

  // Each spare desk allows one to be closed.
  if closes_desks {
    for spare in order[people.size..] {
      if rng.chance(0.3) { continue }
      desks[if meets_needs { spare } else { rng.below(desk_count) }].is_closed = true
    }
  }

  Contents { people, desks, all_visits }
}

// The spec's rules again, written without the program's help.
pub fn is_legal(office: Office, limit: Int, desk_of: [Size]) -> Bool {
  if desk_of.size != office.people.size or Set.of(desk_of).size != desk_of.size { return false }
  var moved = 0
  for p, person in office.people {
    desk = office.desks.get(desk_of[p]) else return false
    if desk.is_closed { return false }
    if not Set.of(desk.features).has_all(Set.of(person.needs)) { return false }
    if person.desk is none or desk_of[p] == person.desk { continue }
    if person.is_fixed { return false }
    moved += 1
  }

  moved <= limit
}

// Returns every way to give each person a desk of their own.
pub fn all_seatings(office: Office) -> List<List<Size>> {
  var seatings: List<List<Size>> = [[]]
  for _ in office.people {
    var longer = List<List<Size>>()
    for seating in seatings {
      for desk in 0..office.desks.size {
        if not seating.has(desk) { longer.push(seating + [Size(desk)]) }
      }
    }

    seatings = longer
  }

  seatings
}
