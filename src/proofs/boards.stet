// What it means for a board to cover a swap, and why scoring or bounding a desk covers its swaps.
part of savings

spec fn are_for(plan: Plan, costs: Costs, hopes: Hopes) -> Bool {
  identical(costs.plan, plan) and identical(hopes.table.plan, plan)
}

spec fn Scorer.is_clear(self) -> Bool { @scan.is_clear() and @peaks.size == 0 and @held.size == 0 }

spec fn are_clear(scorers: [Scorer]) -> Bool {
  every scorer in scorers { scorer.is_clear() }
}

// The swap is held with its saving, and is either still banned or about to be released.
spec fn is_held(plan: Plan, bans: Bans, held: [Held], a: Size, b: Size) -> Bool {
  any entry in held { entry.is_for(plan, bans, a, b) }
}

spec fn Held.is_for(self, plan: Plan, bans: Bans, a: Size, b: Size) -> Bool {
  @swap.a == a
    and @swap.b == b
    and @swap.saving == saving_of(plan, a, b)
    and bans.last_until(plan, a, b, @last_step)
}

spec fn Board.covers(self, plan: Plan, bans: Bans, a: Size, b: Size) -> Bool {
  saving_of(plan, a, b) <= @peaks.at(a) or is_held(plan, bans, @held, a, b)
}

spec fn Board.covers_desk(self, plan: Plan, bans: Bans, a: Size) -> Bool {
  every b: Size {
    if is_listed(plan, @extra, a, b) { @covers(plan, bans, a, b) }
  }
}

// The swap is covered from one of its two desks, or that desk is one of the `stale` ones. A way
// back has to be covered from the desk that's left.
spec fn Board.covers_swap(self, plan: Plan, bans: Bans, stale: [u32], a: Size, b: Size) -> Bool {
  is_among(stale, a)
    or @covers(plan, bans, a, b)
    or (@extra >= 0 and (is_among(stale, b) or @covers(plan, bans, b, a)))
}

spec fn Board.covers_all(self, plan: Plan, bans: Bans, stale: [u32]) -> Bool {
  every a: Size {
    every b: Size {
      if is_listed(plan, @extra, a, b) { @covers_swap(plan, bans, stale, a, b) }
    }
  }
}

spec fn is_among(desks: [u32], desk: Int) -> Bool {
  any other in desks { other == desk }
}

spec fn Board.marks_only(self, desks: [u32]) -> Bool {
  every desk, is_changed in @is_changed { not is_changed or is_among(desks, desk) }
}

spec fn Board.is_ready(self, plan: Plan, bans: Bans) -> Bool {
  @covers_all(plan, bans, @changed) and @marks_only(@changed)
}

// The board covers all that it did, and has the same desks marked as changed.
spec fn Board.keeps_cover(self, earlier: Board, plan: Plan, bans: Bans) -> Bool {
  @extra == earlier.extra
    and @changed == earlier.changed
    and @is_changed == earlier.is_changed
    and every a: Size {
      every b: Size {
        if is_listed(plan, @extra, a, b) and earlier.covers(plan, bans, a, b) {
          @covers(plan, bans, a, b)
        }
      }
    }
}

// Each of the swaps of desk `peak.a` is held, or saves no more than the peak.
spec fn is_peak(plan: Plan, bans: Bans, extra: Int, held: [Held], peak: Swap) -> Bool {
  every b: Size {
    if is_listed(plan, extra, peak.a, b) {
      saving_of(plan, peak.a, b) <= peak.saving or is_held(plan, bans, held, peak.a, b)
    }
  }
}

spec fn Scorer.is_sound(self, plan: Plan, bans: Bans, extra: Int, table: HopeTable) -> Bool {
  @scan.is_for(table)
    and holds_more(bans, [], @held)
    and every peak in @peaks { is_peak(plan, bans, extra, @held, peak) }
}

// Nothing has been dropped, and the bans of any swaps that have been added haven't run out.
spec fn holds_more(bans: Bans, before: [Held], after: [Held]) -> Bool {
  before.is_prefix_of(after)
    and every at in before.size..after.size { after[at].last_step >= bans.step }
}

proof fn listed_swap(plan: Plan, extra: Int, a: Size, b: Size) {
  about is_listed(plan, extra, a, b)
  spec (first, second) = (standing_at(plan, a), standing_at(plan, b))
  claim if is_listed(plan, extra, a, b) {
    a != b
      and max(a, b) < plan.occupant.size
      and first is not :fixed
      and second is not :fixed
      and saving_of(plan, a, b) > no_saving
      and saving_of(plan, a, b) == saving_of(plan, b, a)
      and if extra < 0 {
        first is :unsettled
          and second is :unsettled
          and plan.office.people.get(sitter_at(plan, a))?.desk == b
      } else {
        extra == Int(first) + Int(second)
          and saving_of(plan, a, b) != 0
          and is_listed(plan, extra, b, a)
      }
  }

  if is_listed(plan, extra, a, b) { saving_fits(plan, a, b) }
}
