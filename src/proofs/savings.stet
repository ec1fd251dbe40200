// Why every swap is covered at the start, and stays so as people move and bans come and go.
part of savings

spec fn are_first_owners(office: Office, first_owner: [u32?]) -> Bool {
  every p, person in office.people {
    if person.desk is some(desk) {
      desk < first_owner.size and first_owner[desk] is some(owner) and owner == p
    }
  }
}

spec fn are_all_peaks(plan: Plan, found: [PeaksByStanding]) -> Bool {
  found.size == plan.occupant.size and every desk, known in found {
    standing_at(plan, desk) is :fixed or all_swaps.are_peaks(plan, desk, known)
  }
}

spec fn Board.is_marked(self, desk: Size) -> Bool { desk < @is_changed.size and @is_changed[desk] }

spec fn Board.has_first_peak(self, plan: Plan, desk: Size, found: PeaksByStanding) -> Bool {
  standing = standing_at(plan, desk)
  if @extra < 0 { return standing is not :unsettled or @is_marked(desk) }
  other = @extra - Int(standing)
  if standing is not :fixed and 0 <= other <= 1 { @peaks.at(desk) == found[other] }
}

proof fn first_peaks_cover_all(board: Board, plan: Plan, bans: Bans, found: [PeaksByStanding]) {
  require are_all_peaks(plan, found), board.marks_only(board.changed)
  require every desk, known in found { board.has_first_peak(plan, desk, known) }
  claim board.is_ready(plan, bans)

  prove every a: Size {
    every b: Size {
      if is_listed(plan, board.extra, a, b) {
        board.is_marked(a)
          or (board.extra >= 0
            and saving_of(plan, a, b) <= max(board.peaks.at(a), board.peaks.at(b)))
      }
    }
  }
}

// The board is as it was, except that more desks may be marked as changed.
spec fn Board.marks_more(self, earlier: Board) -> Bool {
  @extra == earlier.extra
    and identical(@peaks, earlier.peaks)
    and @held == earlier.held
    and earlier.changed.is_prefix_of(@changed)
    and (every desk: Size {
      if earlier.is_marked(desk) { @is_marked(desk) }
    })
    and if earlier.marks_only(earlier.changed) { @marks_only(@changed) }
}

spec fn Board.has_noted(self, plan: Plan, a: Size, b: Size, desk: Size) -> Bool {
  if @extra >= 1 or standing_at(plan, desk) is not :settled or desk == a or desk == b {
    @is_marked(desk) and every p, person in plan.office.people {
      if @extra < 0 and person.desk == desk { @is_marked(plan.desk_of[p]) }
    }
  }
}

spec fn Board.stays_ready(self, was: Board, earlier: Plan, plan: Plan) -> Bool {
  @extra == was.extra and every bans: Bans {
    if was.is_ready(earlier, bans) { @is_ready(plan, bans) }
  }
}

spec fn is_noted_swap(
  was: Board,
  now: Board,
  earlier: Plan,
  plan: Plan,
  a: Size,
  b: Size,
  changed: [Size],
) -> Bool {
  is_swap(earlier, plan, a, b)
    and changed.has(a)
    and changed.has(b)
    and keeps_other_savings(earlier, plan, changed)
    and now.marks_more(was)
    and every desk in changed { now.has_noted(plan, a, b, desk) }
}

// The swap of desks `c` and `d` has the same two people, and saves as much.
spec fn is_same_swap(earlier: Plan, plan: Plan, extra: Int, c: Size, d: Size) -> Bool {
  max(c, d) < min(plan.occupant.size, earlier.occupant.size)
    and is_listed(earlier, extra, c, d)
    and plan.occupant[c] == earlier.occupant[c]
    and plan.occupant[d] == earlier.occupant[d]
    and saving_of(plan, c, d) == saving_of(earlier, c, d)
}

proof fn marked_or_same(
  was: Board,
  now: Board,
  earlier: Plan,
  plan: Plan,
  a: Size,
  b: Size,
  changed: [Size],
  c: Size,
  d: Size,
) {
  require is_noted_swap(was, now, earlier, plan, a, b, changed), is_listed(plan, now.extra, c, d)
  claim now.is_marked(c)
    or (now.extra >= 0 and now.is_marked(d))
    or is_same_swap(earlier, plan, now.extra, c, d)

  swap_moves_sitters(earlier, plan, a, b)
}

proof fn noting_keeps_cover(
  was: Board,
  now: Board,
  earlier: Plan,
  plan: Plan,
  a: Size,
  b: Size,
  changed: [Size],
) {
  require is_noted_swap(was, now, earlier, plan, a, b, changed)
  claim now.stays_ready(was, earlier, plan)

  prove every bans: Bans {
    if was.is_ready(earlier, bans) { now.is_ready(plan, bans) }
  } by {
    noting_keeps_cover_under(was, now, earlier, plan, a, b, changed, bans)
  }
}

proof fn noting_keeps_cover_under(
  was: Board,
  now: Board,
  earlier: Plan,
  plan: Plan,
  a: Size,
  b: Size,
  changed: [Size],
  bans: Bans,
) {
  require is_noted_swap(was, now, earlier, plan, a, b, changed), was.is_ready(earlier, bans)
  claim now.is_ready(plan, bans)

  prove every c: Size {
    every d: Size {
      if is_listed(plan, now.extra, c, d) { now.covers_swap(plan, bans, now.changed, c, d) }
    }
  } by {
    marked_or_same(was, now, earlier, plan, a, b, changed, c, d)
    if is_same_swap(earlier, plan, now.extra, c, d) {
      prove was.covers_swap(earlier, bans, was.changed, c, d)
    }
  }
}

pub proof fn later_bans_keep_cover(savings: Savings, earlier: Bans, bans: Bans) {
  require savings.cover_all(earlier), bans.outlast(earlier, savings.plan())
  claim savings.cover_all(bans)
}

spec fn improves_on(plan: Plan, least: Int, found: Swap?, best: Swap?) -> Bool {
  best == found
    or (best is some(swap)
      and swap.is_exact(plan)
      and swap.saving >= max(least, found?.saving else least))
}

spec fn Board.has_weighed(
  self,
  plan: Plan,
  least: Int,
  record: Int,
  swap: Swap,
  best: Swap?,
) -> Bool {
  if is_listed(plan, @extra, swap.a, swap.b)
      and swap.is_exact(plan)
      and swap.saving > record
      and swap.saving >= least {
    is_no_better(plan, swap.a, swap.b, best)
  }
}

// The boards leave out no swap that keeps the rules and makes a difference.
pub proof fn allowed_swap_is_listed(plan: Plan, a: Size, b: Size) {
  require a != b, max(a, b) < plan.occupant.size, saving_of(plan, a, b) != 0
  require keeps_rules(plan.office, plan.limit, swapped(plan.desk_of, a, b))

  spec extra = extra_mover(plan, a, b) + extra_mover(plan, b, a)
  claim -2 <= extra <= min(2, plan.limit - plan.moved),
    saving_of(plan, a, b) == saving_of(plan, b, a)
  claim is_listed(plan, extra, a, b) or is_listed(plan, extra, b, a)

  halfway = if plan.occupant[a] is some(person) {
    plan.desk_of.with_item_at(person, b)
  } else {
    plan.desk_of[..]
  }

  if plan.occupant[a] is some(person) { one_move(plan.office, plan.desk_of, person, b) }
  if plan.occupant[b] is some(person) { one_move(plan.office, halfway, person, a) }
}
