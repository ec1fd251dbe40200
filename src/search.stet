// A tabu search: it takes good swaps, and gets out of dead ends by taking bad ones, which it then
// isn't allowed to undo for a while.
import random
import ./plan { Plan }
import ./savings { Savings, Swap }
import ./walking

// Someone who leaves a desk is kept from it for between this many steps and twice as many.
const ban_steps = 10

// The search stops once this many steps in a row have found no better plan.
pub type Patience = Int where it >= 1
pub const default_patience = 2000

// `saving` is the sum of the predicted savings of the swaps that led to the plan.
pub data Improvement { plan: Plan, saving: Int }

// Returns the best plan that the search came across. The same seed gives the same plan.
pub fn improve(take start: Plan, patience: Patience, seed: Int) -> Improvement {
  claim identical(result.plan.office, old start.office), result.plan.limit == old start.limit
  claim result.saving >= 0

  var plan = start, savings = Savings(plan), saving = 0, best = Best(plan)
  var bans = Bans {}, rng = random.new(seed), steps_in_vain = 0
  while steps_in_vain < patience {
    steps_in_vain += 1
    bans.step += 1

    // A ban is lifted for a swap that leads to the best plan yet.
    swaps = shortlist(plan, savings, swap => {
      swap.saving > best.saving - saving or not bans.forbids(plan, swap)
    })

    swap = choose(plan, swaps, edit rng) else continue
    bans.add(plan, swap, ban_steps + rng.below(ban_steps))
    make(edit plan, swap)
    savings.follow_swap(plan, swap.a, swap.b)
    saving += swap.saving
    if best.follow_swap(plan, swap, saving) { steps_in_vain = 0 }
  }

  found = Plan.of(plan.office, plan.limit, best.desk_of) else panic("it was a plan before")
  Improvement { plan: found, saving: best.saving }
}

// The best plan so far. `behind` has the people who have been swapped since, so that catching up
// with a better plan needn't copy all of it.
type Best { desk_of: List<Size>, moved: Size, saving: Int = 0, behind: Set<Size> = Set() }
  claim @saving >= 0

fn Best.new(plan: Plan) -> Best { Best { desk_of: plan.desk_of, moved: plan.moved } }

// Takes note of a swap that `plan` has made. Returns true if that's now the best plan.
fn Best.follow_swap(edit self, plan: Plan, swap: Swap, saving: Int) -> Bool {
  for desk in [swap.a, swap.b] {
    if plan.occupant[desk] is some(person) { @behind.add(person) }
  }

  if saving < @saving or (saving == @saving and plan.moved >= @moved) { return false }
  for person in @behind { @desk_of[person] = plan.desk_of[person] }
  @behind.clear()
  (@moved, @saving) = (plan.moved, saving)
  true
}

// Returns the best swap for each change in the number of people moved that the limit allows.
fn shortlist(plan: Plan, savings: Savings, accept: fn(Swap) -> Bool) -> List<Swap> {
  var swaps = List<Swap>()

  // The number falls only when someone goes back to their first desk.
  var returns = List<Swap>()
  for person, desk in plan.desk_of {
    first_desk = plan.office.people[person].desk
    if desk == first_desk { continue }
    if savings.get(desk, first_desk) is some(swap) and accept(swap) { returns.push(swap) }
  }

  for extra in -2..=min(2, plan.limit - plan.moved) {
    best = if extra < 0 {
      returns.filter(swap => plan.extra_movers(swap.a, swap.b) == extra).max_by(swap => swap.saving)
    } else {
      savings.best(extra, swap => plan.extra_movers(swap.a, swap.b) == extra and accept(swap))
    }

    if best is some(swap) { swaps.push(swap) }
  }

  swaps
}

// Moves are scarce, so a swap that uproots two more people has to save twice as much. If nothing
// saves walking, the choice is random. Always taking the smallest loss would only shuffle the
// people who have already moved, and never send any back to free up the limit for others.
fn choose(plan: Plan, swaps: [Swap], edit rng: random.Rng) -> Swap? {
  best = try swaps.max_by(swap => {
    if plan.extra_movers(swap.a, swap.b) == 2 { swap.saving } else { 2 * swap.saving }
  })

  if best.saving > 0 { best } else { rng.choice(swaps) }
}

// Makes the swap, and checks its predicted saving against a plain recalculation.
fn make(edit plan: Plan, swap: Swap) {
  if walking.saved_by_swap(plan, swap.a, swap.b) != swap.saving {
    panic("a swap's predicted saving equals a plain recalculation")
  }

  if not plan.swap(swap.a, swap.b) { panic("the search only chooses swaps that keep the rules") }
}

// For a person and a desk that they left, the last step at which they may not go back.
type Bans { step: Int = 0, until: Map<(Size, Size), Int> = Map() }

fn Bans.add(edit self, plan: Plan, swap: Swap, steps: Int) {
  for desk in [swap.a, swap.b] {
    if plan.occupant[desk] is some(person) { @until[(person, desk)] = @step + steps }
  }
}

fn Bans.forbids(self, plan: Plan, swap: Swap) -> Bool {
  @keeps_from(plan.occupant[swap.a], swap.b) or @keeps_from(plan.occupant[swap.b], swap.a)
}

fn Bans.keeps_from(self, sitter: Size?, desk: Size) -> Bool {
  sitter is some(person) and @until.get((person, desk)) is some(last) and @step <= last
}
