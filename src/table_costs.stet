// How far each person would walk from each desk, if everyone else stayed where they are. That's the
// product of two matrices: trips (person by person) times distances (person by desk).
//
// `Office.new` sees to it that every cost fits in an i32, so the loops use wrapping operators,
// which need no test in each lane.
import parallel
import ./office { Colleague, Office }
import ./routes { Tile, lanes }

// Returns a row for each person, with a cost for each desk.
pub fn product(office: Office, desk_of: [Size]) -> List<List<i32>> {
  parallel.filled_by(
    desk_of.size,
    person => product_row(office, desk_of, office.colleagues(person)),
  )
}

// Most pairs never work together, so a row only sums over the person's colleagues.
pub simd fn product_row(office: Office, desk_of: [Size], colleagues: [Colleague]) -> List<i32> {
  spurs = office.distances.spurs[..]
  var by_hub = List<i32>()
  for block in 0..office.distances.block_count {
    tiles = office.distances.to_block(block)
    var sums: Tile = [0; lanes]
    for Colleague { person, trips } in colleagues {
      tile = tiles[spurs[desk_of[person]].hub]
      for k in 0..lanes { sums[k] = sums[k] +% trips *% tile[k] }
    }

    by_hub.extend(sums)
  }

  all_trips = colleagues.sum(colleague => Int(colleague.trips))
  far_ends =
    colleagues.sum(colleague => Int(colleague.trips) * spurs[desk_of[colleague.person]].length)
  var row = spurs.map(spur => i32.wrap(by_hub[spur.hub] + all_trips * spur.length + far_ends))
  for Colleague { person, trips } in colleagues {
    desk = desk_of[person]
    row[desk] = row[desk] -% 2 *% trips *% spurs[desk].length  // There's no walk to the same desk.
  }

  row
}

// A swap changes the product by the outer product of these two vectors.
pub data Change {
  trips: List<i32>,    // By person: trips with whoever left desk a, less those with whoever left b.
  lengths: List<i32>,  // By desk: the distance to desk b, less the distance to a.
}

// `from_a` and `from_b` are the people who leave desks `a` and `b`.
pub fn Change.of_swap(office: Office, a: Size, b: Size, from_a: Size?, from_b: Size?) -> Change {
  var trips = List.filled(office.people.size, i32(0))
  if from_a is some(person) {
    for colleague in office.colleagues(person) { trips[colleague.person] += colleague.trips }
  }

  if from_b is some(person) {
    for colleague in office.colleagues(person) { trips[colleague.person] -= colleague.trips }
  }

  lengths = List.filled_by(
    office.desks.size,
    desk => i32(office.distances.between(b, desk) - office.distances.between(a, desk)),
  )
  Change { trips, lengths }
}

pub fn update(edit costs: [List<i32>], change: Change) {
  costs.parallel_each((person, edit row) => {
    if change.trips[person] != 0 { add_multiple(edit row, change.trips[person], change.lengths) }
  })
}

simd fn add_multiple(edit sums: [i32], factor: i32, row: [i32]) {
  require row.size == sums.size

  for i in 0..sums.size { sums[i] = sums[i] +% factor *% row[i] }
}
