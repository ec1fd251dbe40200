// Keeps people from going back to a desk that they've just left.
import ./plan { Plan }

// For a person and a desk that they left, the last step at which they may not go back.
pub type Bans { pub step: Int = 0, until: Map<(Size, Size), Int> = Map() }

pub fn Bans.new() -> Bans { Bans {} }

// The last step at which a swap is banned, or was.
pub spec fn Bans.last_step(self, plan: Plan, a: Size, b: Size) -> Int {
  max(last_kept_from(self, plan, a, b), last_kept_from(self, plan, b, a))
}

spec fn last_kept_from(bans: Bans, plan: Plan, from: Size, to: Size) -> Int {
  if from < plan.occupant.size and plan.occupant[from] is some(person) {
    bans.until.get((person, to)) else -1
  } else {
    -1
  }
}

// Whether the swap is banned at every step from now to `last`.
pub spec fn Bans.last_until(self, plan: Plan, a: Size, b: Size, last: Int) -> Bool {
  last < @step or last <= @last_step(plan, a, b)
}

// No swap's ban ends sooner than it would have.
pub spec fn Bans.outlast(self, earlier: Bans, plan: Plan) -> Bool {
  @step >= earlier.step and every a in 0..plan.occupant.size {
    every b in 0..plan.occupant.size {
      a == b or @last_until(plan, a, b, earlier.last_step(plan, a, b))
    }
  }
}

// Bans the occupants of two desks from them, for this many more steps.
pub fn Bans.add(edit self, plan: Plan, a: Size, b: Size, steps: Int) {
  claim @outlast(old self, plan)

  // At most two bans begin in a step, so by now at least half of them have run out.
  if @until.size > 8 * steps { @until.retain((_, last) => last >= @step) }
  for desk in [a, b] {
    if plan.occupant[desk] is some(person) { @until[(person, desk)] = @step + steps }
  }
}

// Returns the last step at which a swap is banned, if it's banned now.
pub fn Bans.end(self, plan: Plan, a: Size, b: Size) -> Int? {
  spec last_step = @last_step(plan, a, b)
  claim if result is some(end) { @step <= end == last_step } else { last_step < @step }

  last = max(@keeps_from(plan.occupant[a], b), @keeps_from(plan.occupant[b], a))
  if @step <= last { last } else { none }
}

fn Bans.keeps_from(self, sitter: Size?, desk: Size) -> Int {
  person = sitter else return -1
  @until.get((person, desk)) else -1
}
