// Finds the swap that saves most, as the plan changes.
//
// Every swap is scored at the start, and each desk keeps its peak. A swap's saving only changes
// when one of its two occupants moves, or a colleague of theirs does. That desk's peak is then
// replaced by a bound from hopes.stet, and its swaps are scored again once that's the highest.
//
// So every swap is *covered*: it's held, or it doesn't beat the peak of one of its two
// desks. If the first peak of all is a swap that still saves that much, no
// other can be better.
part proofs/boards, proofs/savings

import parallel
import ./all_swaps { PeaksByStanding, no_saving }
import ./bans { Bans }
import ./costs {
  Costs, Seat, Standing, saving_fits, saving_from_gains, sitter_at, standing_at, swap_moves_sitters,
}
import ./hope_table { HopeTable }
import ./hopes { Hopes, Judge, Scan, keeps_other_savings, saving_of }
import ./office { Office }
import ./packs { Packs }
import ./peaks { PeakIndex }
import ./plan { Plan, is_swap, keeps_rules, one_move, swapped }
import ./walking { true_saving }

pub data Swap { a: Size, b: Size, saving: Int }

// Whether the predicted saving is all the walking now, less all the walking after the swap.
pub spec fn Swap.is_exact(self, plan: Plan) -> Bool {
  @a != @b and @saving == true_saving(plan.office, plan.desk_of, @a, @b)
}

// How many more people would have moved after a swap. It's negative if someone goes back to their
// first desk, and otherwise it's the number of the two desks that are settled.
pub type Extra = Int where -2 <= it <= 2

pub type Savings {
  costs: Costs,
  hopes: Hopes,
  boards: List<Board>,      // By `Extra`, from -2.
  first_owner: List<u32?>,  // By desk.
  scorers: List<Scorer>,
}
  claim identical(@hopes.table.plan, @costs.plan)
  claim are_clear(@scorers)
  claim every n, board in @boards { board.extra == n - 2 }
  claim are_first_owners(@costs.office, @first_owner)

// The plan that these are the savings of.
pub spec fn Savings.plan(self) -> Plan { @costs.plan }

// Whether every swap is covered, under these bans.
pub spec fn Savings.cover_all(self, bans: Bans) -> Bool {
  every board in @boards { board.is_ready(@costs.plan, bans) }
}

// What one thread has found by scoring some desks' swaps, until the board takes it in.
type Scorer { scan: Scan = Scan(), peaks: List<Swap> = [], held: List<Held> = [] }

// If bounds rule out little, as when everyone works with everyone, a swap can leave many desks to
// score again. This many are worth sharing out among the cores.
const many_desks = 32
const scorer_count = 8

// On a coarse floor plan, thousands of swaps can save the same. Any of them will do, so no more
// than this many desks, or this many of one desk's swaps, are compared to break a tie.
const most_ties = 64

// The swaps that have one `Extra`.
type Board {
  extra: Extra,
  peaks: PeakIndex,
  partners: List<u32>,      // By desk: the other one in its peak, or itself if that's only a bound.
  changed: List<u32> = [],  // The desks whose peaks are out of date.
  is_changed: List<Bool>,
  held: List<Held> = [],
  lowest_asked: Int = Int.max_value(),  // No search has had to look at peaks below this.
}

// A banned swap, which is kept apart so that it doesn't hide its desk's next best.
type Held { swap: Swap, last_step: Int }

// Whether a swap is one that the search would consider for this `extra`. The rules have to allow
// it, apart from the limit, and it has to take a's occupant back to their first desk or change the
// walking.
pub spec fn is_listed(plan: Plan, extra: Int, a: Size, b: Size) -> Bool {
  opaque

  a != b
    and max(a, b) < plan.occupant.size
    and may_go(plan, a, b)
    and may_go(plan, b, a)
    and extra == extra_mover(plan, a, b) + extra_mover(plan, b, a)
    and if extra < 0 { extra_mover(plan, a, b) < 0 } else { saving_of(plan, a, b) != 0 }
}

spec fn may_go(plan: Plan, from: Int, to: Int) -> Bool {
  person = plan.office.people.get(sitter_at(plan, from)) else return true
  desk = plan.office.desks.get(to) else return false
  not person.is_fixed
    and not desk.is_closed
    and every need in person.needs { desk.features.has(need) }
}

spec fn extra_mover(plan: Plan, from: Int, to: Int) -> Int {
  first_desk = plan.office.people.get(sitter_at(plan, from))?.desk else return 0
  Int(to != first_desk) - Int(from != first_desk)
}

// `office` is the plan's.
pub fn Savings.new(office: Office, plan: Plan) -> Savings {
  from office
  proved require identical(office, plan.office)
  claim identical(result.plan(), plan), every bans: Bans { result.cover_all(bans) }

  costs = Costs(office, plan)
  packs = Packs(costs)
  peaks = all_swaps.peaks(plan, costs, packs)
  boards = List.filled_by(5, n => Board(n - 2, costs, peaks))
  var first_owner = List<u32?>.filled(costs.seats.size, none)
  for p, person in office.people {
    if person.desk is some(desk) { first_owner[desk] = u32(p) }
  }

  Savings {
    hopes: Hopes(costs, packs),
    costs,
    boards,
    first_owner,
    scorers: List.filled(scorer_count, Scorer {}),
  }
}

fn Board.new(extra: Extra, costs: Costs, found: [PeaksByStanding]) -> Board {
  proved require are_all_peaks(costs.plan, found)
  claim result.extra == extra, every bans: Bans { result.is_ready(costs.plan, bans) }

  var board = Board {
    extra,
    peaks: PeakIndex(found.size),
    partners: List.filled_by(found.size, desk => u32(desk)),
    is_changed: List.filled(found.size, false),
  }

  for desk, seat in costs.seats {
    if board.partner_standing(seat) is some(standing) {
      board.peaks.set(desk, found[desk][Int(standing)])
    }

    if extra < 0 and seat.standing is :unsettled { board.note_change(desk) }
  }

  prove every bans: Bans { board.is_ready(costs.plan, bans) } by {
    first_peaks_cover_all(board, costs.plan, bans, found)
  }

  board
}

// Brings the savings up to date, once `plan` has swapped desks `a` and `b`.
pub fn Savings.follow_swap(edit self, plan: Plan, a: Size, b: Size) {
  proved require is_swap(@plan(), plan, a, b)
  claim identical(@plan(), plan)
  claim every bans: Bans {
    if (old self).cover_all(bans) { @cover_all(bans) }
  }

  spec earlier = @costs.plan
  before = [(a, @costs.seats[a]), (b, @costs.seats[b])]
  @costs.follow_swap(plan, a, b)
  changed = @hopes.follow_swap(plan, @costs, before)
  for n in 0..@boards.size {
    invariant every at, board in @boards {
      if at < n {
        board.stays_ready((old @boards)[at], earlier, plan)
      } else {
        identical(board, (old @boards)[at])
      }
    }

    @boards[n].note_changes(plan, @costs, @first_owner, a, b, changed)
    proof noting_keeps_cover((old @boards)[n], @boards[n], earlier, plan, a, b, changed)
  }
}

// Marks the peaks that the swap of desks `a` and `b` has put out of date.
inline fn Board.note_changes(
  edit self,
  plan: Plan,
  costs: Costs,
  first_owner: [u32?],
  a: Size,
  b: Size,
  changed: [Size],
) {
  proved require identical(costs.plan, plan), are_first_owners(plan.office, first_owner)
  claim @marks_more(old self), every desk in changed { @has_noted(plan, a, b, desk) }

  for desk in changed {
    if @extra < 1 and costs.seats[desk].standing is :settled and desk != a and desk != b {
      continue
    }

    @note_change(desk)

    // Whoever started at this desk would swap with its occupant to go back.
    if @extra < 0 and first_owner[desk] is some(person) { @note_change(plan.desk_of[person]) }
  }
}

inline fn Board.note_change(edit self, desk: Size) {
  claim @marks_more(old self), @is_marked(desk)

  if not replace(edit @is_changed[desk], true) { @changed.push(u32(desk)) }
}

// Returns the swap with this `extra` that saves most, or loses least, if that's at least `least`.
// It leaves out swaps that the rules don't allow, banned ones unless they save more than `record`,
// and those that make no difference to the walking unless someone goes back to their first desk.
pub simd fn Savings.best(
  edit self,
  plan: Plan,
  bans: Bans,
  extra: Extra,
  least: Int,
  record: Int,
) -> Swap? {
  proved require identical(@plan(), plan)
  claim identical(@plan(), plan)
  claim if result is some(swap) { swap.is_exact(plan) and swap.saving >= least }

  // No bound hides a better swap.
  proved require @cover_all(bans)
  claim @cover_all(bans)
  claim every a: Size {
    every b: Size {
      if is_open(plan, bans, extra, least, record, a, b) { is_no_better(plan, a, b, result) }
    }
  }

  edit board = @boards[extra + 2]
  board.catch_up(plan, bans, @costs, edit @hopes, least, edit @scorers)
  spec caught_up = board
  board.release(plan, bans)
  var best: Swap? = none
  while best is none and board.first_peak(plan, least) is some(peak) {
    invariant are_for(plan, @costs, @hopes),
      are_clear(@scorers),
      board.keeps_cover(caught_up, plan, bans)
    invariant every entry in board.held { entry.last_step >= bans.step }
    invariant if best is some(swap) {
      swap.is_exact(plan)
        and swap.saving >= least
        and every desk: Size { board.peaks.at(desk) <= swap.saving }
    }

    if board.is_current(plan, @costs, peak) and bans.end(plan, peak.a, peak.b) is none {
      best = peak
    } else {
      board.score_again(plan, bans, @costs, edit @hopes, peak.a, edit @scorers[0])
    }
  }

  board.lowest_asked = min(board.lowest_asked, best?.saving else max(least, no_saving))

  // This comes last, since scoring a desk's swaps can hold some.
  board.with_held(plan, @costs, least, record, best)
}

// Whether `Savings.best` has to take a swap into account.
pub spec fn is_open(
  plan: Plan,
  bans: Bans,
  extra: Int,
  least: Int,
  record: Int,
  a: Size,
  b: Size,
) -> Bool {
  saving = saving_of(plan, a, b)
  is_listed(plan, extra, a, b)
    and saving >= least
    and (saving > record or bans.last_step(plan, a, b) < bans.step)
}

pub spec fn is_no_better(plan: Plan, a: Size, b: Size, found: Swap?) -> Bool {
  found is some(swap) and saving_of(plan, a, b) <= swap.saving
}

// Returns the best of a swap that's been found, and the held ones that save more than `record`.
inline fn Board.with_held(
  self,
  plan: Plan,
  costs: Costs,
  least: Int,
  record: Int,
  found: Swap?,
) -> Swap? {
  proved require identical(costs.plan, plan)
  claim improves_on(plan, least, found, result)
  claim every entry in @held { @has_weighed(plan, least, record, entry.swap, result) }

  var best = found
  for Held { swap, .. } in @held {
    if swap.saving <= record or swap.saving < least { continue }
    if best is some(other) and not @beats(plan, swap, other) { continue }
    if @is_current(plan, costs, swap) { best = swap }
  }

  best
}

// Gives each changed desk a new peak. A way back is one swap, so it's scored. Any other peak gets a
// bound, unless there are enough likely ones to score on several cores.
inline fn Board.catch_up(
  edit self,
  plan: Plan,
  bans: Bans,
  costs: Costs,
  edit hopes: Hopes,
  least: Int,
  edit scorers: [Scorer],
) {
  proved require are_for(plan, costs, hopes), are_clear(scorers)
  claim are_for(plan, costs, hopes), are_clear(scorers), @extra == old @extra, @changed.size == 0
  claim if (old self).is_ready(plan, bans) { @is_ready(plan, bans) }

  if @changed.is_empty() { return }
  var desks = replace(edit @changed, [])
  for n, desk in desks {
    invariant if (old self).is_ready(plan, bans) {
      @covers_all(plan, bans, desks[n..]) and @marks_only(desks[n..])
    }

    @is_changed[desk] = false
    if @extra < 0 {
      @score_again(plan, bans, costs, edit hopes, desk, edit scorers[0])
    } else {
      @set_bound(proof_only(bans), costs, hopes, desk)
    }
  }

  if @extra >= 0 and desks.size >= many_desks {
    desks.retain(desk => @peaks.get(desk) >= max(least, @lowest_asked))
    if desks.size >= many_desks {
      @score_on_cores(plan, bans, costs, edit hopes, desks, edit scorers)
    }
  }

  desks.clear()
  @changed = desks
}

inline fn Board.score_again(
  edit self,
  plan: Plan,
  bans: Bans,
  costs: Costs,
  edit hopes: Hopes,
  desk: Size,
  edit scorer: Scorer,
) {
  proved require are_for(plan, costs, hopes), scorer.is_clear()
  claim are_for(plan, costs, hopes), scorer.is_clear()
  claim @keeps_cover(old self, plan, bans), @covers_desk(plan, bans, desk)
  claim holds_more(bans, old @held, @held)

  @score(plan, bans, costs, hopes, desk, edit scorer)
  @take_in(costs.plan, proof_only(bans), edit scorer, edit hopes)
}

fn Board.score_on_cores(
  edit self,
  plan: Plan,
  bans: Bans,
  costs: Costs,
  edit hopes: Hopes,
  desks: [u32],
  edit scorers: [Scorer],
) {
  proved require are_for(plan, costs, hopes), are_clear(scorers)
  claim are_for(plan, costs, hopes), are_clear(scorers), @keeps_cover(old self, plan, bans)

  parallel.each_index(scorers.size, n => {
    invariant every scorer in scorers { scorer.is_sound(plan, bans, @extra, hopes.table) }

    share = desks[n * desks.size / scorer_count..(n + 1) * desks.size / scorer_count]
    @score_all(plan, bans, costs, hopes, share, edit scorers[n])
  })

  for n in 0..scorers.size {
    invariant every at, scorer in scorers {
      if at < n { scorer.is_clear() } else { scorer.is_sound(plan, bans, @extra, hopes.table) }
    }

    @take_in(costs.plan, proof_only(bans), edit scorers[n], edit hopes)
  }
}

inline fn Board.score_all(
  self,
  plan: Plan,
  bans: Bans,
  costs: Costs,
  hopes: Hopes,
  desks: [u32],
  edit scorer: Scorer,
) {
  proved require are_for(plan, costs, hopes), scorer.is_sound(plan, bans, @extra, hopes.table)
  claim scorer.is_sound(plan, bans, @extra, hopes.table)

  for desk in desks { @score(plan, bans, costs, hopes, desk, edit scorer) }
}

// A tie goes to the first person who would go back, or else to the first pair of desks. A bound
// comes before any swap that saves as much.
inline fn Board.beats(self, plan: Plan, first: Swap, second: Swap) -> Bool {
  if first.saving != second.saving { return first.saving > second.saving }
  @tie_break(plan, first) < @tie_break(plan, second)
}

inline fn Board.tie_break(self, plan: Plan, swap: Swap) -> (Int, Int) {
  if swap.a == swap.b { return (-1, 0) }
  if @extra < 0 {
    (plan.occupant[swap.a] else -1, 0)
  } else {
    (max(swap.a, swap.b), min(swap.a, swap.b))
  }
}

inline fn Board.peak(self, desk: Size) -> Swap {
  Swap { a: desk, b: @partners[desk], saving: @peaks.get(desk) }
}

inline fn Board.set_peak(edit self, swap: Swap) {
  @peaks.set(swap.a, i32(swap.saving))
  @partners[swap.a] = u32(swap.b)
}

inline fn no_swap(desk: Size) -> Swap { Swap { a: desk, b: desk, saving: no_saving } }

inline fn Board.first_peak(self, plan: Plan, least: Int) -> Swap? {
  claim every desk: Size {
    @peaks.at(desk) <= if result is some(first) { first.saving } else { max(least - 1, no_saving) }
  }

  claim if result is some(first) { first.saving >= least }

  highest = @peaks.highest()
  if highest < least or highest == no_saving { return none }
  var first = no_swap(0), start: Size = 0, ties: Size = 0
  while ties < most_ties and @peaks.next_with(highest, start) is some(desk) {
    invariant (start == 0) == (ties == 0),
      first.saving == if start == 0 { no_saving } else { highest }

    if @beats(plan, @peak(desk), first) { first = @peak(desk) }
    (start, ties) = (desk + 1, ties + 1)
  }

  first
}

// Whether a swap that was once on this board still belongs there, with the same saving.
fn Board.is_current(self, plan: Plan, costs: Costs, swap: Swap) -> Bool {
  proved require identical(costs.plan, plan)
  claim if result { swap.is_exact(plan) }
  claim if is_listed(plan, @extra, swap.a, swap.b) and swap.is_exact(plan) { result }

  swap.a != swap.b
    and (@extra >= 0 or first_desk_of_occupant(plan, swap.a) == swap.b)
    and @admits(plan, swap)
    and costs.saving(swap.a, swap.b) == swap.saving
}

inline fn Board.admits(self, plan: Plan, swap: Swap) -> Bool {
  claim if is_listed(plan, @extra, swap.a, swap.b) { result }

  plan.extra_movers(swap.a, swap.b) == @extra and plan.can_trade(swap.a, swap.b)
}

fn first_desk_of_occupant(plan: Plan, desk: Size) -> Size? {
  plan.office.people[try plan.occupant[desk]].desk
}

// Hands each swap whose ban has run out back to its desk.
inline fn Board.release(edit self, plan: Plan, bans: Bans) {
  claim @keeps_cover(old self, plan, bans), every entry in @held { entry.last_step >= bans.step }

  for at in reverse 0..@held.size {
    if @held[at].last_step >= bans.step { continue }
    swap = @held.swap_remove(at).swap
    if @beats(plan, swap, @peak(swap.a)) { @set_peak(swap) }
  }
}

// Returns true if the swap belongs on this board and isn't banned. A banned one is held.
fn Board.accept(self, plan: Plan, bans: Bans, swap: Swap, edit held: List<Held>) -> Bool {
  claim holds_more(bans, old held, held)
  claim if is_listed(plan, @extra, swap.a, swap.b) and swap.is_exact(plan) {
    result or is_held(plan, bans, held, swap.a, swap.b)
  }

  if not @admits(plan, swap) { return false }
  last_step = bans.end(plan, swap.a, swap.b) else return true
  held.push(Held { swap, last_step })
  false
}

// The standing that a desk's partners have on this board, if it has any.
inline fn Board.partner_standing(self, seat: Seat) -> Standing? {
  if seat.standing is :fixed { return none }
  match @extra - Int(seat.standing) {
    0 => :unsettled
    1 => :settled
    else => none
  }
}

inline fn Board.set_bound(
  edit self,
  bans: ProofOnly<Bans>,
  costs: Costs,
  hopes: Hopes,
  desk: Size,
) {
  proved require identical(hopes.table.plan, costs.plan), @extra >= 0
  claim @keeps_cover(old self, costs.plan, bans), @covers_desk(costs.plan, bans, desk)

  seat = costs.seats[desk]
  standing = @partner_standing(seat) else return @set_peak(no_swap(desk))
  @set_peak(Swap { a: desk, b: desk, saving: hopes.bound(desk, seat, standing) })
}

// Finds a desk's best swap on this board.
inline fn Board.score(
  self,
  plan: Plan,
  bans: Bans,
  costs: Costs,
  hopes: Hopes,
  desk: Size,
  edit scorer: Scorer,
) {
  proved require are_for(plan, costs, hopes), scorer.is_sound(plan, bans, @extra, hopes.table)
  claim scorer.is_sound(plan, bans, @extra, hopes.table), scorer.peaks.last()?.a == desk

  peak = if @extra < 0 {
    @way_back(plan, bans, costs, desk, edit scorer.held)
  } else {
    @best_swap(plan, bans, costs, hopes, desk, edit scorer)
  }

  scorer.peaks.push(peak)
}

inline fn Board.take_in(
  edit self,
  plan: ProofOnly<Plan>,
  bans: ProofOnly<Bans>,
  edit scorer: Scorer,
  edit hopes: Hopes,
) {
  proved require scorer.is_sound(plan, bans, @extra, hopes.table)
  claim identical(hopes.table, old hopes.table),
    scorer.is_clear(),
    @keeps_cover(old self, plan, bans)
  claim every peak in old scorer.peaks { @covers_desk(plan, bans, peak.a) }
  claim holds_more(bans, old @held, @held)

  @held.extend(scorer.held)
  prove every peak in scorer.peaks { is_peak(plan, bans, @extra, @held, peak) }
  for peak in scorer.peaks { @set_peak(peak) }

  scorer.held.clear()
  scorer.peaks.clear()
  hopes.tighten(edit scorer.scan)
}

// Scores the one swap that takes this desk's occupant back to their first desk.
inline fn Board.way_back(
  self,
  plan: Plan,
  bans: Bans,
  costs: Costs,
  a: Size,
  edit held: List<Held>,
) -> Swap {
  proved require identical(costs.plan, plan), @extra < 0
  claim result.a == a, is_peak(plan, bans, @extra, held, result), holds_more(bans, old held, held)

  b = first_desk_of_occupant(plan, a) else return no_swap(a)
  if a == b or plan.extra_movers(a, b) != @extra { return no_swap(a) }
  swap = Swap { a, b, saving: costs.saving(a, b) }
  if @accept(plan, bans, swap, edit held) { swap } else { no_swap(a) }
}

simd fn Board.best_swap(
  self,
  plan: Plan,
  bans: Bans,
  costs: Costs,
  hopes: Hopes,
  a: Size,
  edit scorer: Scorer,
) -> Swap {
  proved require are_for(plan, costs, hopes), scorer.scan.is_for(hopes.table)
  proved require @extra >= 0
  claim scorer.scan.is_for(hopes.table),
    scorer.peaks == old scorer.peaks,
    holds_more(bans, old scorer.held, scorer.held)
  claim result.a == a, is_peak(plan, bans, @extra, scorer.held, result)

  standing = @partner_standing(costs.seats[a]) else return no_swap(a)

  // Swaps well below any that's been asked for just get a bound, which may never be looked at.
  lowest = @lowest_asked
  cutoff = if @peaks.get(a) < lowest {
    no_saving
  } else {
    i32(max(lowest - 1 - lowest.abs() / 8, no_saving))
  }

  var contest = Contest {
    board: self,
    plan,
    bans,
    best: Swap { a, b: a, saving: cutoff },
    held: [],
  }

  hopes.each_rival(edit scorer.scan, costs, a, standing, edit contest)
  scorer.held.extend(contest.held)
  contest.best
}

// One desk's best swap so far, and the banned ones that would have beaten it.
type Contest {
  board: read Board,
  plan: read Plan,
  bans: read Bans,
  best: Swap,
  held: List<Held>,
  ties: Int = 0,  // How many other swaps have saved as much as `best`.
}

Contest is Judge {
  spec fn is_for(self, plan: Plan, desk: Size) -> Bool {
    identical(@plan, plan) and @board.extra >= 0 and @best.a == desk < plan.occupant.size
  }

  spec fn has_seen(self, rival: Size) -> Bool {
    not is_listed(@plan, @board.extra, @best.a, rival)
      or saving_of(@plan, @best.a, rival) <= @best.saving
      or is_held(@plan, @bans, @held, @best.a, rival)
  }

  spec fn carries_on(self, earlier: Contest) -> Bool {
    identical(@plan, earlier.plan)
      and identical(@bans, earlier.bans)
      and @board.extra == earlier.board.extra
      and @best.a == earlier.best.a
      and @best.saving >= earlier.best.saving
      and @least() >= earlier.least()
      and holds_more(@bans, earlier.held, @held)
  }

  inline fn least(self) -> Int { @best.saving + Int(@ties >= most_ties) }

  inline fn see(edit self, costs: Costs, a: Size, b: Size, gains: i32) {
    proof saving_from_gains(@plan, a, b)
    swap = Swap { a, b, saving: gains - costs.overlap(a, b) }
    if swap.saving == @best.saving { @ties += 1 }
    if swap.saving != 0
        and @board.beats(@plan, swap, @best)
        and @board.accept(@plan, @bans, swap, edit @held) {
      if swap.saving > @best.saving { @ties = 0 }
      @best = swap
    }
  }
}
