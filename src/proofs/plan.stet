// Why looking only at the uppermost container that's left in each stack gives the plan.
part of plan

spec fn is_downward(downward: [Placed]) -> Bool {
  every i, upper in downward {
    every j, lower in downward {
      if i < j {
        upper.stack < lower.stack or (upper.stack == lower.stack and upper.lifts < lower.lifts)
      }
    }
  }
}

spec fn are_among(picks: [Pick], downward: [Placed]) -> Bool {
  every pick in picks { downward.has(pick.placed) }
}

spec fn is_competing(downward: [Placed], at: Int, picks: [Pick]) -> Bool {
  0 <= at < downward.size
    and is_left(downward[at], picks)
    and not (is_below_another(downward, at) and is_left(downward[at - 1], picks))
}

spec fn depth_dug(downward: [Placed], at: Int) -> Int {
  if is_below_another(downward, at) { downward[at - 1].lifts + 1 } else { 0 }
}

spec fn Rank.is_of(self, downward: [Placed]) -> Bool {
  0 <= @at < downward.size
    and @cost == downward[@at].lifts - depth_dug(downward, @at)
    and @lifts == downward[@at].lifts
    and @arrived == downward[@at].arrived.ms()
}

// The heap has each competing container once, and no other.
spec fn holds_competitors(ranks: [Rank], downward: [Placed], picks: [Pick]) -> Bool {
  ranks.all(it => it.is_of(downward)) and every at: Int {
    ranks.count(it => it.at == at) == Int(is_competing(downward, at, picks))
  }
}

proof fn counts_from(stack: Text, lifts: Int, dug: Int, picks: [Pick]) {
  require 0 <= dug and 0 <= lifts
  require every depth in 0..lifts { is_gone(stack, depth, picks) == (depth < dug) }

  claim still_above(stack, lifts, picks) == max(lifts - dug, 0)

  if lifts > 0 { counts_from(stack, lifts - 1, dug, picks) }
}

proof fn deeper_costs_no_less(stack: Text, upper: Int, lower: Int, picks: [Pick]) {
  require 0 <= upper <= lower

  claim still_above(stack, upper, picks) <= still_above(stack, lower, picks)

  if upper < lower { deeper_costs_no_less(stack, upper, lower - 1, picks) }
}

proof fn competitor_costs_its_gap(downward: [Placed], at: Int, picks: [Pick]) {
  require is_downward(downward) and are_among(picks, downward) and is_competing(downward, at, picks)

  claim still_above(downward[at].stack, downward[at].lifts, picks)
    == downward[at].lifts - depth_dug(downward, at)

  placed = downward[at]
  counts_from(placed.stack, placed.lifts, depth_dug(downward, at), picks)
}

// A container that's left either competes, or lies under one that does.
proof fn least_beats_all(best: Rank, ranks: [Rank], downward: [Placed], at: Int, picks: [Pick]) {
  require is_downward(downward) and are_among(picks, downward)
  require holds_competitors(ranks, downward, picks)
  require every other in ranks { not other.precedes(best) }
  require 0 <= at < downward.size and is_left(downward[at], picks)

  claim ranks.size > 0 and is_no_worse(best.cost, best.lifts, best.arrived, downward[at], picks)

  if is_competing(downward, at, picks) {
    competitor_costs_its_gap(downward, at, picks)
  } else {
    least_beats_all(best, ranks, downward, at - 1, picks)
    deeper_costs_no_less(downward[at].stack, downward[at - 1].lifts, downward[at].lifts, picks)
  }
}

proof fn least_is_next(best: Rank, ranks: [Rank], downward: [Placed], picks: [Pick]) {
  require is_downward(downward) and are_among(picks, downward)
  require holds_competitors(ranks, downward, picks)
  require ranks.has(best) and every other in ranks { not other.precedes(best) }

  claim best.is_of(downward) and is_competing(downward, best.at, picks)
  claim is_next(downward[best.at], best.cost, downward, picks)

  competitor_costs_its_gap(downward, best.at, picks)
  prove every at, other in downward {
    if is_left(other, picks) {
      is_no_worse(best.cost, best.lifts, best.arrived, other, picks)
    }
  } by {
    least_beats_all(best, ranks, downward, at, picks)
  }
}

proof fn none_is_left(downward: [Placed], at: Int, picks: [Pick]) {
  require 0 <= at < downward.size and every j: Int { not is_competing(downward, j, picks) }

  claim not is_left(downward[at], picks)

  if at > 0 { none_is_left(downward, at - 1, picks) }
}

// A pick takes no other ready container with it, and hands its place to the one below.
proof fn takes_only_itself(downward: [Placed], at: Int, picks: [Pick], pick: Pick) {
  require is_downward(downward)
    and is_competing(downward, at, picks)
    and pick.placed == downward[at]

  claim every j, other in downward {
    is_left(other, picks + [pick]) == (j != at and is_left(other, picks))
  }

  claim downward.count(it => is_left(it, picks + [pick]))
    == downward.count(it => is_left(it, picks)) - 1
  claim if is_below_another(downward, at + 1) { not is_competing(downward, at + 1, picks) }
  claim every j: Int {
    is_competing(downward, j, picks + [pick])
      == ((j != at and is_competing(downward, j, picks))
        or (j == at + 1 and is_below_another(downward, j)))
  }
}

proof fn ready_ones_are_apart(yard: [Placed], kind: Kind) {
  require are_apart(yard)

  claim are_apart(ready_in(yard, kind))
}

proof fn plan_never_repeats(picks: [Pick], ready: [Placed]) {
  require is_plan(picks, ready)

  claim every pick in picks { ready.has(pick.placed) }
  claim every i, pick in picks {
    every j, other in picks {
      if i < j {
        pick.placed.stack != other.placed.stack or pick.placed.lifts != other.placed.lifts
      }
    }
  }
}

proof fn plans_never_repeat(plans: Plans, yard: [Placed]) {
  require are_apart(yard) and plans.are_for(yard)

  claim plans.never_repeat()

  prove every kind: Kind {
    every pick in plans.picks(kind) { pick.placed.kind == kind and yard.has(pick.placed) }
  } by {
    plan_never_repeats(plans.picks(kind), ready_in(yard, kind))
  }

  prove every kind: Kind {
    every i, pick in plans.picks(kind) {
      every j, other in plans.picks(kind) {
        if i < j {
          pick.placed.stack != other.placed.stack or pick.placed.lifts != other.placed.lifts
        }
      }
    }
  }
}
