// The digging plan. Each line and size has its own, which is the order in which its ready
// containers would be picked. None is saved, so each follows every change.
import ../share/containers { Kind }
import ./survey { Placed, are_apart }

part proofs/plan

// `cost` is how many containers are still above it once the plan's earlier picks have gone.
pub data Pick { placed: Placed, cost: Int }

// The earlier picks, and everything above them, count as gone. `depth` is 0 for a stack's top.
pub spec fn is_gone(stack: Text, depth: Int, earlier: [Pick]) -> Bool {
  any pick in earlier { pick.placed.stack == stack and depth <= pick.placed.lifts }
}

spec fn is_left(placed: Placed, earlier: [Pick]) -> Bool {
  not is_gone(placed.stack, placed.lifts, earlier)
}

spec fn still_above(stack: Text, lifts: Int, earlier: [Pick]) -> Int {
  range_list(0, lifts).count(depth => not is_gone(stack, depth, earlier))
}

spec fn is_no_worse(cost: Int, lifts: Int, arrived: Int, other: Placed, earlier: [Pick]) -> Bool {
  other_cost = still_above(other.stack, other.lifts, earlier)
  if cost != other_cost { return cost < other_cost }
  if lifts != other.lifts { return lifts < other.lifts }
  arrived <= other.arrived.ms()
}

spec fn is_next(placed: Placed, cost: Int, ready: [Placed], earlier: [Pick]) -> Bool {
  ready.has(placed)
    and is_left(placed, earlier)
    and cost == still_above(placed.stack, placed.lifts, earlier)
    and every other in ready {
      if is_left(other, earlier) {
        is_no_worse(cost, placed.lifts, placed.arrived.ms(), other, earlier)
      }
    }
}

spec fn follows_the_rule(picks: [Pick], ready: [Placed]) -> Bool {
  every i, pick in picks { is_next(pick.placed, pick.cost, ready, picks[..i]) }
}

// A plan goes on until every ready container has been picked.
pub spec fn is_plan(picks: [Pick], ready: [Placed]) -> Bool {
  opaque

  picks.size == ready.size and follows_the_rule(picks, ready)
}

pub spec fn ready_in(yard: [Placed], kind: Kind) -> [Placed] {
  yard.filter(it => it.mark.condition is :ready).filter(it => it.kind == kind)
}

pub type Plans { by_kind: Map<Kind, List<Pick>> }

pub spec fn Plans.are_for(self, yard: [Placed]) -> Bool {
  every kind: Kind { is_plan(@picks(kind), ready_in(yard, kind)) }
}

pub spec fn Plans.never_repeat(self) -> Bool {
  every kind: Kind {
    every other_kind: Kind {
      every i, pick in @picks(kind) {
        every j, other in @picks(other_kind) {
          if pick.placed.stack == other.placed.stack and pick.placed.lifts == other.placed.lifts {
            kind == other_kind and i == j
          }
        }
      }
    }
  }
}

pub fn Plans.new(yard: [Placed]) -> Plans {
  proved require are_apart(yard)

  claim result.are_for(yard)

  // No container is picked twice, in one plan or in two.
  claim result.never_repeat()

  groups = ready_by_kind(yard)
  var by_kind = Map<Kind, List<Pick>>()
  for kind, ready in groups {
    invariant every other: Kind {
      by_kind.has(other) == (groups.has(other) and not _rest.has(other))
    }

    invariant every other, picks in by_kind { is_plan(picks, ready_in(yard, other)) }

    proof ready_ones_are_apart(yard, kind)
    by_kind[kind] = pick_all(ready)
  }

  plans = Plans { by_kind }
  proof plans_never_repeat(plans, yard)
  plans
}

pub fn ready_by_kind(yard: [Placed]) -> Map<Kind, List<Placed>> {
  claim every kind, ready in result { identical(ready, ready_in(yard, kind)) }
  claim every kind: Kind { result.has(kind) or ready_in(yard, kind).is_empty() }

  yard.filter(it => it.mark.condition is :ready).group_by(it => it.kind)
}

pub fn Plans.picks(self, kind: Kind) -> [Pick] { @by_kind.get(kind) else [] }

// What some picks will cost in lifts, how many of them there's no container for, and how many ready
// ones they leave.
pub data Outlook { lifts: Int, short: Int, free: Int }

pub spec fn cost_of(picks: [Pick], ahead: Int, count: Int) -> Int {
  picks[min(ahead, picks.size)..min(ahead + count, picks.size)].sum(it => it.cost)
}

pub spec fn shortage(ready: Int, ahead: Int, count: Int) -> Int {
  max(count - max(ready - ahead, 0), 0)
}

// The outlook for `count` picks that come after `ahead` others.
pub fn Plans.outlook(self, kind: Kind, ahead: Int, count: Int) -> Outlook {
  require ahead >= 0 and count >= 0

  claim result.lifts == cost_of(@picks(kind), ahead, count)
  claim result.short == shortage(@picks(kind).size, ahead, count)
  claim result.free == max(@picks(kind).size - ahead - count, 0)

  picks = @picks(kind)
  (start, end) = (min(ahead, picks.size), min(ahead + count, picks.size))
  Outlook {
    lifts: picks[start..end].sum(it => it.cost),
    short: count - (end - start),
    free: picks.size - end,
  }
}

// `at` is the container's place in `downward`.
data Rank { cost: Int, lifts: Int, arrived: Int, at: Int }

fn Rank.precedes(self, other: Rank) -> Bool {
  (@cost, @lifts, @arrived, @at) < (other.cost, other.lifts, other.arrived, other.at)
}

// In any stack, the uppermost of those that are left is the cheapest. So only that one competes,
// and its cost is what lies between it and the one before.
fn pick_all(ready: [Placed]) -> List<Pick> {
  proved require are_apart(ready)

  claim is_plan(result, ready)

  downward = ready.sorted_by(it => (it.stack[..], it.lifts))
  pick_downward(downward)
}

fn uppermost(downward: [Placed]) -> List<Rank> {
  claim holds_competitors(result, downward, [])

  var ranks = List<Rank>()
  for at in 0..downward.size {
    invariant every j: Int {
      ranks.count(it => it.at == j) == Int(j < at and is_competing(downward, j, []))
    }

    if not is_below_another(downward, at) { ranks.push(rank(downward, at)) }
  }

  ranks
}

fn pick_downward(downward: [Placed]) -> List<Pick> {
  proved require is_downward(downward)

  claim is_plan(result, downward)

  var picks = List<Pick>(), competing = Heap.of(uppermost(downward), (a, b) => a.precedes(b))
  loop {
    invariant is_heap(competing.items(), (a, b) => a.precedes(b))
    invariant holds_competitors(competing.items(), downward, picks)

    // Each pick so far obeys the rule, and takes just one ready container out of the plan.
    invariant are_among(picks, downward) and follows_the_rule(picks, downward)
    invariant picks.size + downward.count(it => is_left(it, picks)) == downward.size

    spec ranks = competing.items()
    best = competing.pop((a, b) => a.precedes(b)) else break
    proof least_is_next(best, ranks, downward, picks)
    pick = Pick { placed: downward[best.at], cost: best.cost }
    proof takes_only_itself(downward, best.at, picks, pick)
    picks.push(pick)
    if is_below_another(downward, best.at + 1) {
      competing.push(rank(downward, best.at + 1), (a, b) => a.precedes(b))
    }
  }

  prove every at, placed in downward { not is_left(placed, picks) } by {
    none_is_left(downward, at, picks)
  }

  picks
}

fn is_below_another(downward: [Placed], at: Int) -> Bool {
  0 < at < downward.size and downward[at - 1].stack == downward[at].stack
}

fn rank(downward: [Placed], at: Int) -> Rank {
  claim result.at == at and result.is_of(downward)

  placed = downward[at]
  gone = if is_below_another(downward, at) { Int(downward[at - 1].lifts) + 1 } else { 0 }
  Rank { cost: Int(placed.lifts) - gone, lifts: placed.lifts, arrived: placed.arrived.ms(), at }
}
