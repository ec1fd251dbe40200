// The walking that each possible swap would save, kept up to date as swaps are made.
//
// A swap's saving comes from four entries of the product in costs.stet. After a swap, the savings
// of the two desks involved are worked out afresh, and every other shifts by one multiplication
// (Taillard's rule). That shift is zero unless a colleague of the two people is involved.
import parallel
import ./table_costs as costs
import ./plan { Plan }

pub data Swap { a: Size, b: Size, saving: Int }

pub type Savings {
  costs: List<List<i32>>,
  rows: List<Row>,
  settled: List<Mask>,  // By desk: whether its occupant is still where they started.
}

// Row a has the saving for swapping desk a with each desk before it.
type Row { cells: List<i32>, peaks: Peaks }

// A row's largest savings, apart from zeros, with a settled desk and with any other.
type Peaks { settled: i32 = barred, unsettled: i32 = barred }

// The largest i32 for true and the smallest for false, so that `min` keeps a saving or bars it.
type Mask = i32
const is_set = i32.max_value()

// Changing one cell costs about as much as a vector pass over the cache line that it's in.
const cells_per_cache_line = 16

// Stands for a swap that would move a fixed person, or leave a need unmet. No saving is this low,
// since each of the two people gains or loses at most `max_length`.
const barred = i32.min_value()

pub fn Savings.new(plan: Plan) -> Savings {
  product = costs.product(plan.office, plan.desk_of)
  settled = List.filled_by(plan.occupant.size, desk => settled_mask(plan, desk))
  rows = parallel.filled_by(settled.size, a => {
    cells = savings_with(plan, product, a, a)
    Row { peaks: find_peaks(cells, settled[..a]), cells }
  })

  Savings { costs: product, rows, settled }
}

// Brings the savings up to date, once `plan` has swapped desks `a` and `b`.
pub fn Savings.follow_swap(edit self, plan: Plan, a: Size, b: Size) {
  change = costs.Change.of_swap(plan.office, a, b, plan.occupant[b], plan.occupant[a])
  costs.update(edit @costs, change)
  for desk in [a, b] { @settled[desk] = settled_mask(plan, desk) }

  shift = Shift(plan, change)
  (product, settled) = (@costs[..], @settled[..])
  (with_a, with_b) = parallel.both_complete(
    () => savings_with(plan, product, a, settled.size),
    () => savings_with(plan, product, b, settled.size),
  )

  @rows.parallel_each((desk, edit row) => {
    var is_stale = true
    if desk == a or desk == b {
      row.cells.copy_from(if desk == a { with_a[..desk] } else { with_b[..desk] })
    } else {
      is_stale = row.shift(desk, shift, settled)
    }

    // Taillard's rule doesn't hold for the two desks themselves.
    if a < desk { is_stale |= row.set(a, with_a[desk], settled[a]) }
    if b < desk { is_stale |= row.set(b, with_b[desk], settled[b]) }
    if is_stale { row.peaks = find_peaks(row.cells, settled[..desk]) }
  })
}

// Returns none if either occupant may not have the other's desk.
pub fn Savings.get(self, a: Size, b: Size) -> Swap? {
  require a != b

  saving = @rows[max(a, b)].cells[min(a, b)]
  if saving == barred { none } else { Swap { a, b, saving } }
}

// Returns the swap that saves most, or loses least, among those that involve this many settled
// people and that `accept` passes. It leaves out swaps that make no difference to the walking.
pub fn Savings.best(self, settled_count: Int, accept: fn(Swap) -> Bool) -> Swap? {
  var best: Swap? = none, to_beat = barred
  for a, row in @rows {
    wanted = settled_count - Int(@settled[a] == is_set)
    peak = match wanted {
      0 => row.peaks.unsettled
      1 => row.peaks.settled
      else => barred
    }

    if peak <= to_beat { continue }

    for b, saving in row.cells {
      if saving <= to_beat or saving == 0 or Int(@settled[b] == is_set) != wanted { continue }
      swap = Swap { a, b, saving }
      if accept(swap) { (best, to_beat) = (swap, saving) }
    }
  }

  best
}

fn settled_mask(plan: Plan, desk: Size) -> Mask {
  if plan.is_settled(desk) { is_set } else { ~is_set }
}

// Returns the saving for swapping desk `a` with each of the first `count` desks.
fn savings_with(plan: Plan, product: [List<i32>], a: Size, count: Size) -> List<i32> {
  var savings = List.filled_by(count, b => {
    if not plan.can_trade(a, b) { return barred }
    gain(plan, product, a, b) + gain(plan, product, b, a)
  })

  // Each gain supposes that the other person stays, so that the two end up together. In fact they
  // stay as far apart as they were.
  if plan.occupant[a] is some(person) {
    for colleague in plan.office.colleagues(person) {
      b = plan.desk_of[colleague.person]
      if b < count and savings[b] != barred {
        savings[b] -= i32(2 * Int(colleague.trips) * plan.office.distances.between(a, b))
      }
    }
  }

  savings
}

// How much less the occupant of `from` would walk at `to`, if nobody else moved.
fn gain(plan: Plan, product: [List<i32>], from: Size, to: Size) -> i32 {
  person = plan.occupant[from] else return 0
  product[person][from] - product[person][to]
}

// A `costs.Change` with both vectors listed by desk. `affected` is where `trips` isn't zero.
type Shift { trips: List<i32>, lengths: [i32], affected: List<Size> }

fn Shift.new(plan: Plan, change: costs.Change) -> Shift {
  from change

  trips = plan.occupant.map(sitter => if sitter is some(p) { change.trips[p] } else { i32(0) })
  var affected = List<Size>()
  for desk, count in trips {
    if count != 0 { affected.push(desk) }
  }

  Shift { trips, lengths: change.lengths, affected }
}

// Applies Taillard's rule to this desk's row. Returns true if the peaks have to be found again.
fn Row.shift(edit self, desk: Size, shift: Shift, settled: [Mask]) -> Bool {
  Shift { trips, lengths, affected } = shift
  if trips[desk] != 0 or affected.size * cells_per_cache_line > trips.size {
    shift_all(edit @cells, trips[desk], lengths[desk], trips[..desk], lengths[..desk])
    return true
  }

  others = affected[..affected.partition_point(other => other < desk)]
  for other in others { @cells.prefetch(other) }
  var is_stale = false
  for other in others {
    saving = shifted(@cells[other], -trips[other], lengths[desk] - lengths[other])
    is_stale |= @set(other, saving, settled[other])
  }

  is_stale
}

// Returns true if the cell may have held a peak, so that the peaks have to be found again.
fn Row.set(edit self, desk: Size, saving: i32, settled: Mask) -> Bool {
  had = replace(edit @cells[desk], saving)
  was_peak = had != barred and (had == @peaks.settled or had == @peaks.unsettled)
  @peaks.include(saving, settled)
  was_peak
}

inline fn Peaks.include(edit self, saving: i32, settled: Mask) {
  score = if saving == 0 { barred } else { saving }
  @settled = max(@settled, min(score, settled))
  @unsettled = max(@unsettled, min(score, ~settled))
}

simd fn find_peaks(cells: [i32], settled: [Mask]) -> Peaks {
  require settled.size == cells.size

  var peaks = Peaks {}
  for b in 0..cells.size { peaks.include(cells[b], settled[b]) }
  peaks
}

// Taillard's rule. The product may wrap, but the saving that it leads to fits, and so is exact.
inline fn shifted(saving: i32, trips: i32, length: i32) -> i32 {
  if saving == barred { barred } else { saving +% trips *% length }
}

simd fn shift_all(
  edit cells: [i32],
  own_trips: i32,
  own_length: i32,
  trips: [i32],
  lengths: [i32],
) {
  require trips.size == cells.size, lengths.size == cells.size

  for b in 0..cells.size {
    cells[b] = shifted(cells[b], own_trips -% trips[b], own_length -% lengths[b])
  }
}
