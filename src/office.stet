// The facts that a seating plan is judged by. People and desks are known by their positions in the
// office's lists.
import ./distances { Distances }
import ./floor_plan { max_length }

pub data Desk { name: Text, features: List<Text> = [] }

// `desk` is where the person sits before anyone moves.
pub data Person { name: Text, desk: Size, needs: List<Text> = [], is_fixed: Bool = false }

pub type Trips = i32 where 0 <= it <= max_length

// How often one person walks to another's desk.
pub data Visits { from: Size, to: Size, trips: Trips } where from != to

// `trips` counts the walks between the two people in both directions.
pub data Colleague { person: Size, trips: Trips }

pub type Office {
  pub readonly people: List<Person>,
  pub readonly desks: List<Desk>,
  pub readonly distances: Distances,
  pub readonly colleagues: List<List<Colleague>>,
}

// Someone's trips, times the longest walk between two desks, come to more than `max_length`.
pub data TooManyTrips { person: Size }

pub fn Office.new(
  take people: List<Person>,
  take desks: List<Desk>,
  take distances: Distances,
  visits: [Visits],
) -> Office {
  require people.all(person => person.desk < desks.size)
  require distances.spurs.size == desks.size

  colleagues = colleagues_of(people.size, visits, max_length / max(distances.longest, 1))
  Office { people, desks, distances, colleagues }
}

// Lists each person's colleagues once each, in order. A pair with no trips is left out.
fn colleagues_of(person_count: Size, visits: [Visits], max_trips: Int) -> List<List<Colleague>> {
  var mentions = List.filled(person_count, List<Colleague>())
  for Visits { from, to, trips } in visits {
    if trips == 0 { continue }
    mentions[from].push(Colleague { person: to, trips })
    mentions[to].push(Colleague { person: from, trips })
  }

  for person, edit list in mentions {
    if list.sum(colleague => Int(colleague.trips)) > max_trips { fail TooManyTrips { person } }
    list.sort_by_int(colleague => colleague.person)
    list = list.chunks_by(colleague => colleague.person).map(same => Colleague {
      person: same[0].person,
      trips: Trips(same.sum(colleague => colleague.trips)),
    })
  }

  mentions
}

// Returns the desk that each person has before anyone moves.
pub fn Office.first_desks(self) -> List<Size> { @people.map(person => person.desk) }

pub fn Office.may_sit(self, person: Size, desk: Size) -> Bool {
  who = @people[person]
  (not who.is_fixed or desk == who.desk) and who.needs.all(need => @desks[desk].features.has(need))
}
