// The facts that a seating plan is judged by. People and desks are known by their positions in the
// office's lists.
import ./distances { Distances }
import ./floor_plan { max_length }

pub data Desk { name: Text, features: List<Text> = [] }

// `desk` is where the person sits before anyone moves.
pub data Person { name: Text, desk: Size, needs: List<Text> = [], is_fixed: Bool = false }

pub type Trips = i32 where 0 <= it <= max_length

// How often one person walks to another's desk.
pub data Visits { from: u32, to: u32, trips: Trips } where from != to

// `trips` counts the walks between the two people in both directions.
pub data Colleague { person: u32, trips: Trips }

pub type Office {
  pub readonly people: List<Person>,
  pub readonly desks: List<Desk>,
  pub readonly distances: Distances,
  pub readonly all_trips: List<Trips>,  // By person: their trips with everyone.
  all_colleagues: List<Colleague>,      // Person p's run from `starts[p]` to `starts[p + 1]`.
  starts: List<Size>,
}
  claim have_own_desks(@people, @desks.size)

pub spec fn have_own_desks(people: [Person], desk_count: Int) -> Bool {
  (every person in people { person.desk < desk_count })
    and (every p, a in people {
      every q, b in people { p == q or a.desk != b.desk }
    })
}

// Someone's trips, times the longest walk between two desks, come to more than `max_length`.
pub data TooManyTrips { person: Size, name: Text }

pub fn Office.new(
  take people: List<Person>,
  take desks: List<Desk>,
  take distances: Distances,
  visits: [List<Visits>],  // In any number of batches.
) -> Office {
  require people.all(person => person.desk < desks.size)
  require distances.spurs.size == desks.size
  proved require have_own_desks(people, desks.size)

  var sums = List.filled(people.size, 0), starts = List<Size>.filled(people.size + 1, 0)
  each_direction(visits, (person, colleague) => {
    sums[person] += colleague.trips
    starts[person] += 1
  })

  max_trips = max_length / max(distances.longest, 1)
  if sums.find_where(sum => sum > max_trips) is some(person) {
    fail TooManyTrips { person, name: people[person].name }
  }

  // Each person's run is filled from its end, which leaves `starts` true to its name.
  for person in 0..people.size { starts[person + 1] += starts[person] }
  var all_colleagues = List.filled(starts[people.size], Colleague { person: 0, trips: 0 })
  each_direction(visits, (person, colleague) => {
    starts[person] -= 1
    all_colleagues[starts[person]] = colleague
  })

  merge_repeats(edit all_colleagues, edit starts)
  Office {
    people,
    desks,
    distances,
    all_trips: sums.map(sum => Trips(sum)),
    all_colleagues,
    starts,
  }
}

// Passes on each row that has any trips twice, as each of its two people sees it.
inline fn each_direction(visits: [List<Visits>], handle: fn(u32, Colleague)) {
  for batch in visits {
    for Visits { from, to, trips } in batch {
      if trips == 0 { continue }
      handle(from, Colleague { person: to, trips })
      handle(to, Colleague { person: from, trips })
    }
  }
}

// Adds up the entries for the same colleague within each run, and closes the gaps.
fn merge_repeats(edit colleagues: List<Colleague>, edit starts: [Size]) {
  var latest_entry = List.filled(starts.size - 1, -1), count: Size = 0
  for person in 0..starts.size - 1 {
    first = count
    for at in replace(edit starts[person], first)..starts[person + 1] {
      colleague = colleagues[at]
      if latest_entry[colleague.person] >= first {
        colleagues[latest_entry[colleague.person]].trips += colleague.trips
      } else {
        (latest_entry[colleague.person], colleagues[count]) = (count, colleague)
        count += 1
      }
    }
  }

  starts[starts.size - 1] = count
  colleagues.truncate(count)
}

// Lists each of the person's colleagues once. A pair with no trips is left out.
pub inline fn Office.colleagues(self, person: Size) -> [Colleague] {
  @all_colleagues[@starts[person]..@starts[person + 1]]
}

// Returns the desk that each person has before anyone moves.
pub fn Office.first_desks(self) -> List<Size> { @people.map(person => person.desk) }

pub fn Office.may_sit(self, person: Size, desk: Size) -> Bool {
  who = @people[person]
  (not who.is_fixed or desk == who.desk) and who.needs.all(need => @desks[desk].features.has(need))
}
