// How far each person would walk from each desk, if everyone else stayed where they are. That's the
// product of two matrices: trips (person by person) times distances (person by desk).
//
// `Office.new` sees to it that every cost fits in an i32, so the loops use wrapping operators,
// which need no test in each lane.
import parallel
import ./floor_plan { Length }
import ./office { Colleague, Office }

// Returns a row for each person, with a cost for each desk.
pub fn product(office: Office, desk_of: [Size]) -> List<List<i32>> {
  parallel.map(office.colleagues, colleagues => product_row(office, desk_of, colleagues))
}

// Most pairs never work together, so a row only sums over the person's colleagues. It takes four
// at a time, to load and store the row less often.
fn product_row(office: Office, desk_of: [Size], colleagues: [Colleague]) -> List<i32> {
  var row = List.filled(office.desks.size, i32(0))
  for group in colleagues.chunks(4) {
    if group is [a, b, c, d] {
      add_four_multiples(
        edit row,
        [a.trips, b.trips, c.trips, d.trips],
        office.distances[desk_of[a.person]],
        office.distances[desk_of[b.person]],
        office.distances[desk_of[c.person]],
        office.distances[desk_of[d.person]],
      )
    } else {
      for one in group {
        add_multiple(edit row, one.trips, office.distances[desk_of[one.person]])
      }
    }
  }

  row
}

// A swap changes the product by the outer product of these two vectors.
pub data Change {
  trips: List<i32>,    // By person: trips with whoever left desk a, less those with whoever left b.
  lengths: List<i32>,  // By desk: the distance to desk b, less the distance to a.
}

// `from_a` and `from_b` are the people who leave desks `a` and `b`.
pub fn Change.of_swap(office: Office, a: Size, b: Size, from_a: Size?, from_b: Size?) -> Change {
  var trips = List.filled(office.people.size, i32(0))
  if from_a is some(person) {
    for colleague in office.colleagues[person] { trips[colleague.person] += colleague.trips }
  }

  if from_b is some(person) {
    for colleague in office.colleagues[person] { trips[colleague.person] -= colleague.trips }
  }

  (to_a, to_b) = (office.distances[a][..], office.distances[b][..])
  Change { trips, lengths: List.filled_by(to_a.size, desk => to_b[desk] - to_a[desk]) }
}

pub fn update(edit costs: [List<i32>], change: Change) {
  costs.parallel_each((person, edit row) => {
    if change.trips[person] != 0 { add_multiple(edit row, change.trips[person], change.lengths) }
  })
}

simd fn add_multiple(edit sums: [i32], factor: i32, row: [i32]) {
  require row.size == sums.size

  for i in 0..sums.size { sums[i] = sums[i] +% factor *% row[i] }
}

simd fn add_four_multiples(
  edit sums: [i32],
  factors: [i32; 4],
  a: [Length],
  b: [Length],
  c: [Length],
  d: [Length],
) {
  require a.size == sums.size, b.size == sums.size, c.size == sums.size, d.size == sums.size

  for i in 0..sums.size {
    first_two = factors[0] *% a[i] +% factors[1] *% b[i]
    sums[i] = sums[i] +% first_two +% factors[2] *% c[i] +% factors[3] *% d[i]
  }
}
