// The walking that each possible swap would save, kept up to date as swaps are made.
//
// A swap's saving comes from four entries of the product in costs.stet. After a swap, the savings
// of the two desks involved are worked out afresh, and every other changes by one multiplication
// (Taillard's rule), in a vector pass that also finds the best in each row.
import parallel
import ./costs
import ./plan { Plan }

pub data Swap { a: Size, b: Size, saving: Int }

pub type Savings {
  costs: List<List<i32>>,
  rows: List<Row>,
  settled: List<Mask>,  // By desk: whether its occupant is still where they started.
}

// Row a has the saving for swapping desk a with each desk before it.
type Row { cells: List<i32>, peaks: Peaks }

// A row's largest savings, apart from zeros, with a settled desk and with any other.
type Peaks { settled: i32 = barred, unsettled: i32 = barred }

// All ones for true, and zero for false.
type Mask = i32

// Stands for a swap that would move a fixed person, or leave a need unmet. No saving is this low,
// since each of the two people gains or loses at most `max_length`.
const barred = i32.min_value()

pub fn Savings.new(plan: Plan) -> Savings {
  product = costs.product(plan.office, plan.desk_of)
  settled = List.filled_by(plan.occupant.size, desk => settled_mask(plan, desk))
  zeros = List.filled(settled.size, i32(0))
  rows = parallel.filled_by(settled.size, a => {
    var cells = savings_with(plan, product, a, a)
    peaks = shift_row(edit cells, 0, 0, zeros[..a], zeros[..a], settled[..a])
    Row { cells, peaks }
  })

  Savings { costs: product, rows, settled }
}

// Brings the savings up to date, once `plan` has swapped desks `a` and `b`.
pub fn Savings.follow_swap(edit self, plan: Plan, a: Size, b: Size) {
  change = costs.Change.of_swap(plan.office, a, b, plan.occupant[b], plan.occupant[a])
  costs.update(edit @costs, change)
  for desk in [a, b] { @settled[desk] = settled_mask(plan, desk) }

  trips = plan.occupant.map(sitter => if sitter is some(p) { change.trips[p] } else { i32(0) })
  lengths = change.lengths[..]
  settled = @settled[..]
  with_a = savings_with(plan, @costs, a, @rows.size)
  with_b = savings_with(plan, @costs, b, @rows.size)
  @rows.parallel_each((desk, edit row) => {
    // Taillard's rule doesn't hold for the two desks, so their cells sit out the pass.
    if a < desk { row.cells[a] = barred }
    if b < desk { row.cells[b] = barred }
    if desk == a or desk == b {
      row.cells.copy_from(if desk == a { with_a[..desk] } else { with_b[..desk] })
      row.peaks = Peaks {}
      for other, saving in row.cells { row.peaks.include(saving, settled[other]) }
      return
    }

    row.peaks = shift_row(
      edit row.cells,
      trips[desk],
      lengths[desk],
      trips[..desk],
      lengths[..desk],
      settled[..desk],
    )
    if a < desk { row.set(a, with_a[desk], settled[a]) }
    if b < desk { row.set(b, with_b[desk], settled[b]) }
  })
}

// Returns none if either occupant may not have the other's desk.
pub fn Savings.get(self, a: Size, b: Size) -> Swap? {
  require a != b

  saving = @rows[max(a, b)].cells[min(a, b)]
  if saving == barred { none } else { Swap { a, b, saving } }
}

// Returns the swap that saves most, or loses least, among those that involve this many settled
// people and that `accept` passes. It leaves out swaps that make no difference to the walking.
pub fn Savings.best(self, settled_count: Int, accept: fn(Swap) -> Bool) -> Swap? {
  var best: Swap? = none, to_beat = barred
  for a, row in @rows {
    wanted = settled_count - Int(@settled[a] != 0)
    peak = match wanted {
      0 => row.peaks.unsettled
      1 => row.peaks.settled
      else => barred
    }

    if peak <= to_beat { continue }

    for b, saving in row.cells {
      if saving <= to_beat or saving == 0 or Int(@settled[b] != 0) != wanted { continue }
      swap = Swap { a, b, saving }
      if accept(swap) { (best, to_beat) = (swap, saving) }
    }
  }

  best
}

fn settled_mask(plan: Plan, desk: Size) -> Mask {
  if plan.is_settled(desk) { -1 } else { 0 }
}

// Returns the saving for swapping desk `a` with each of the first `count` desks.
fn savings_with(plan: Plan, product: [List<i32>], a: Size, count: Size) -> List<i32> {
  var savings = List.filled_by(count, b => {
    if not plan.can_trade(a, b) { return barred }
    gain(plan, product, a, b) + gain(plan, product, b, a)
  })

  // Each gain supposes that the other person stays, so that the two end up together. In fact they
  // stay as far apart as they were.
  if plan.occupant[a] is some(person) {
    for colleague in plan.office.colleagues[person] {
      b = plan.desk_of[colleague.person]
      if b < count and savings[b] != barred {
        savings[b] -= 2 * colleague.trips * plan.office.distances[a][b]
      }
    }
  }

  savings
}

// How much less the occupant of `from` would walk at `to`, if nobody else moved.
fn gain(plan: Plan, product: [List<i32>], from: Size, to: Size) -> i32 {
  person = plan.occupant[from] else return 0
  product[person][from] - product[person][to]
}

fn Row.set(edit self, desk: Size, saving: i32, settled: Mask) {
  @cells[desk] = saving
  @peaks.include(saving, settled)
}

inline fn Peaks.include(edit self, saving: i32, settled: Mask) {
  score = if saving == 0 { barred } else { saving }
  @settled = max(@settled, if settled != 0 { score } else { barred })
  @unsettled = max(@unsettled, if settled != 0 { barred } else { score })
}

// Applies Taillard's rule to a row, and returns its peaks. A product may wrap, but the saving that
// it leads to fits in an i32, and so is exact.
simd fn shift_row(
  edit cells: [i32],
  own_trips: i32,
  own_length: i32,
  trips: [i32],
  lengths: [i32],
  settled: [Mask],
) -> Peaks {
  require trips.size == cells.size, lengths.size == cells.size, settled.size == cells.size

  var peaks = Peaks {}
  for b in 0..cells.size {
    shifted = cells[b] +% (own_trips -% trips[b]) *% (own_length -% lengths[b])
    cells[b] = if cells[b] == barred { barred } else { shifted }
    peaks.include(cells[b], settled[b])
  }

  peaks
}
