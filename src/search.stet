// A tabu search: it takes good swaps, and gets out of dead ends by taking bad ones, which it then
// isn't allowed to undo for a while.
import random
import ./bans { Bans }
import ./office { Office }
import ./plan { Plan, is_swap, keeps_rules, swapped }
import ./savings { Savings, Swap, allowed_swap_is_listed, is_open, later_bans_keep_cover }
import ./walking { all_walking, true_saving }

// Someone who leaves a desk is kept from it for between this many steps and twice as many.
const ban_steps = 10

// The search stops once this many steps in a row have found no better plan.
pub type Patience = Int where it >= 1
pub const default_patience = 2000

// `saving` is the sum of the predicted savings of the swaps that led to the plan.
pub data Improvement { plan: Plan, saving: Int }

// No swap of two desks that keeps the rules would save more than this.
pub spec fn no_swap_beats(office: Office, limit: Int, desk_of: [Size], saving: Int) -> Bool {
  opaque

  every a in 0..office.desks.size {
    every b in 0..office.desks.size {
      if a != b and keeps_rules(office, limit, swapped(desk_of, a, b)) {
        true_saving(office, desk_of, a, b) <= saving
      }
    }
  }
}

// Returns the best plan that the search came across. The same seed gives the same plan.
pub fn improve(take start: Plan, patience: Patience, seed: Int) -> Improvement {
  claim identical(result.plan.office, old start.office), result.plan.limit == old start.limit
  claim no_swap_beats(old start.office, old start.limit, result.plan.desk_of, 0)
  claim result.saving >= 0
  claim result.saving
    == all_walking(old start.office, old start.desk_of)
      - all_walking(old start.office, result.plan.desk_of)

  office = start.office
  var plan = start, savings = Savings(office, plan), saving = 0, best = Best(plan)
  var bans = Bans(), rng = random.new(seed), steps_in_vain = 0
  while steps_in_vain < patience {
    invariant identical(savings.plan(), plan), identical(plan.office, office), best.follows(plan)
    invariant savings.cover_all(bans), plan.limit == old start.limit
    invariant (steps_in_vain == 0 and best.desk_of == plan.desk_of)
      or no_swap_beats(office, plan.limit, best.desk_of, 0)
    invariant saving == all_walking(office, old start.desk_of) - all_walking(office, plan.desk_of)
    invariant best.saving
      == all_walking(office, old start.desk_of) - all_walking(office, best.desk_of)

    steps_in_vain += 1
    bans.step += 1

    // A ban is lifted for a swap that leads to the best plan yet.
    swap = choose(plan, bans, best.saving - saving, edit savings, edit rng) else continue
    spec bans_before = bans
    bans.add(plan, swap.a, swap.b, ban_steps + rng.below(ban_steps))

    // A held swap is only covered while its ban lasts, and a new ban cuts none short.
    proof later_bans_keep_cover(savings, bans_before, bans)
    make(edit plan, swap)
    savings.follow_swap(plan, swap.a, swap.b)
    saving += swap.saving

    if best.follow_swap(plan, swap, saving) { steps_in_vain = 0 }
  }

  found = Plan.of(plan.office, plan.limit, best.desk_of) else panic("it was a plan before")
  Improvement { plan: found, saving: best.saving }
}

// The best plan so far. `behind` has the people who have been swapped since, so that catching up
// with a better plan needn't copy all of it.
type Best { desk_of: List<Size>, moved: Size, saving: Int = 0, behind: Set<Size> = Set() }
  claim @saving >= 0

fn Best.new(plan: Plan) -> Best { Best { desk_of: plan.desk_of, moved: plan.moved } }

spec fn Best.follows(self, plan: Plan) -> Bool {
  @desk_of.size == plan.desk_of.size
    and every p, desk in plan.desk_of { @behind.has(p) or @desk_of[p] == desk }
}

// Takes note of a swap that `plan` has made. Returns true if that's now the best plan.
fn Best.follow_swap(edit self, plan: Plan, swap: Swap, saving: Int) -> Bool {
  proved require @desk_of.size == plan.desk_of.size and every p, desk in plan.desk_of {
    desk == swap.a or desk == swap.b or @behind.has(p) or @desk_of[p] == desk
  }

  claim @follows(plan), result or saving <= @saving
  claim if result {
    @desk_of == plan.desk_of and @saving == saving
  } else {
    @desk_of == old @desk_of and @saving == old @saving
  }

  for desk in [swap.a, swap.b] {
    if plan.occupant[desk] is some(person) { @behind.add(person) }
  }

  if saving < @saving or (saving == @saving and plan.moved >= @moved) { return false }
  for person in @behind { @desk_of[person] = plan.desk_of[person] }
  @behind.clear()
  (@moved, @saving) = (plan.moved, saving)
  true
}

// Chooses among the best swaps for each change in the number of people moved that the limit allows.
// A banned swap only counts if it saves more than `record`.
//
// Moves are scarce, so a swap that uproots two more people has to save twice as much. If nothing
// saves walking, the choice is random. Always taking the smallest loss would only shuffle the
// people who have already moved, and never send any back to free up the limit for others.
fn choose(
  plan: Plan,
  bans: Bans,
  record: Int,
  edit savings: Savings,
  edit rng: random.Rng,
) -> Swap? {
  proved require identical(savings.plan(), plan), savings.cover_all(bans)
  claim identical(savings.plan(), plan), savings.cover_all(bans)
  claim if result is some(swap) { swap.is_exact(plan) }

  // It only settles for a loss, or for nothing, if no swap would make the best plan yet.
  claim (result is some(swap) and swap.saving > 0)
    or no_swap_beats(plan.office, plan.limit, plan.desk_of, max(record, 0))

  most_extra = min(2, plan.limit - plan.moved)

  // The likeliest winner goes first, so that the others can stop early. Fewer moves win a tie.
  var best: Swap? = none, best_score = 0, best_extra = -2
  order = [1, 2, 0, -1, -2]
  for n, extra in order {
    invariant if best is some(swap) {
      swap.is_exact(plan) and swap.saving > 0 and best_score > 0
    } else {
      best_score == 0 and best_extra == -2 and every done in 0..n {
        order[done] > most_extra or has_no_gain(plan, bans, order[done], record)
      }
    }

    if extra > most_extra { continue }
    weight = if extra == 2 { 1 } else { 2 }
    least = (best_score + Int(extra >= best_extra)).ceil_div(weight)
    swap = savings.best(plan, bans, extra, least, record) else continue
    (best, best_score, best_extra) = (swap, weight * swap.saving, extra)
  }

  if best is not none { return best }
  proof no_gain_with_any_extra(plan, bans, record)
  var swaps = List<Swap>()
  for extra in -2..=most_extra {
    if savings.best(plan, bans, extra, Int.min_value(), record) is some(swap) { swaps.push(swap) }
  }

  if swaps.is_empty() { none } else { rng.choice(swaps) }
}

spec fn has_no_gain(plan: Plan, bans: Bans, extra: Int, record: Int) -> Bool {
  every a: Size {
    every b: Size { not is_open(plan, bans, extra, 1, record, a, b) }
  }
}

proof fn no_gain_with_any_extra(plan: Plan, bans: Bans, record: Int) {
  require every extra in -2..3 {
    extra > plan.limit - plan.moved or has_no_gain(plan, bans, extra, record)
  }

  claim no_swap_beats(plan.office, plan.limit, plan.desk_of, max(record, 0))

  prove every a in 0..plan.occupant.size {
    every b in 0..plan.occupant.size {
      if a != b and keeps_rules(plan.office, plan.limit, swapped(plan.desk_of, a, b)) {
        true_saving(plan.office, plan.desk_of, a, b) <= max(record, 0)
      }
    }
  } by {
    allowed_swap_is_listed(plan, a, b)
  }
}

// Makes the swap, and checks its predicted saving against a plain recalculation.
fn make(edit plan: Plan, swap: Swap) {
  proved require swap.is_exact(plan)
  claim is_swap(old plan, plan, swap.a, swap.b), plan.limit == old plan.limit

  if walking.saved_by_swap(plan, swap.a, swap.b) != swap.saving {
    panic("a swap's predicted saving equals a plain recalculation")
  }

  if not plan.swap(swap.a, swap.b) { panic("the search only chooses swaps that keep the rules") }
}
