// Keeps people from going back to a desk that they've just left.
import ./plan { Plan }

// For a person and a desk that they left, the last step at which they may not go back.
pub type Bans { pub step: Int = 0, until: Map<(Size, Size), Int> = Map() }

pub fn Bans.new() -> Bans { Bans {} }

// Bans the occupants of two desks from them, for this many more steps.
pub fn Bans.add(edit self, plan: Plan, a: Size, b: Size, steps: Int) {
  // At most two bans begin in a step, so by now at least half of them have run out.
  if @until.size > 8 * steps { @until.retain((_, last) => last >= @step) }
  for desk in [a, b] {
    if plan.occupant[desk] is some(person) { @until[(person, desk)] = @step + steps }
  }
}

// Returns the last step at which a swap is banned, if it's banned now.
pub fn Bans.end(self, plan: Plan, a: Size, b: Size) -> Int? {
  last = max(@keeps_from(plan.occupant[a], b), @keeps_from(plan.occupant[b], a))
  if @step <= last { last } else { none }
}

fn Bans.keeps_from(self, sitter: Size?, desk: Size) -> Int {
  person = sitter else return -1
  @until.get((person, desk)) else -1
}
