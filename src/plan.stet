// The digging plan. Each line and size has its own, which is the order in which its ready
// containers would be picked. None is saved, so each follows every change.
import ../share/containers { Kind }
import ./survey { Placed }

// `cost` is how many containers are still above it once the plan's earlier picks have gone.
pub data Pick { placed: Placed, cost: Int }

pub type Plans { by_kind: Map<Kind, List<Pick>> }

pub fn Plans.new(yard: [Placed]) -> Plans {
  var by_kind = Map<Kind, List<Pick>>()
  for kind, ready in yard.filter(it => it.is_ready()).group_by(it => it.kind) {
    by_kind[kind] = pick_all(ready)
  }

  Plans { by_kind }
}

pub fn Plans.picks(self, kind: Kind) -> [Pick] { @by_kind.get(kind) else [] }

// What some picks will cost in lifts, how many of them there's no container for, and how many ready
// ones they leave.
pub data Outlook { lifts: Int, short: Int, free: Int }

// The outlook for `count` picks that come after `ahead` others.
pub fn Plans.outlook(self, kind: Kind, ahead: Int, count: Int) -> Outlook {
  require ahead >= 0 and count >= 0

  picks = @picks(kind)
  (start, end) = (min(ahead, picks.size), min(ahead + count, picks.size))
  Outlook {
    lifts: picks[start..end].sum(it => it.cost),
    short: count - (end - start),
    free: picks.size - end,
  }
}

// A container's cost, its digging count, its arrival, and its place in `downward`. The least is
// picked first.
type Rank = (Int, Int, Int, Int)

// In any stack, the uppermost of those that are left is the cheapest. So only that one competes,
// and its cost is what lies between it and the one before.
fn pick_all(ready: [Placed]) -> List<Pick> {
  downward = ready.sorted_by(it => (it.stack[..], it.lifts))
  var picks = List<Pick>(), competing = Heap<Rank>()
  for at in 0..downward.size {
    if not is_below_another(downward, at) { competing.push(rank(downward, at), (a, b) => a < b) }
  }

  while competing.pop((a, b) => a < b) is some((cost, _, _, at)) {
    picks.push(Pick { placed: downward[at], cost })
    if is_below_another(downward, at + 1) {
      competing.push(rank(downward, at + 1), (a, b) => a < b)
    }
  }

  picks
}

fn is_below_another(downward: [Placed], at: Int) -> Bool {
  0 < at < downward.size and downward[at - 1].stack == downward[at].stack
}

fn rank(downward: [Placed], at: Int) -> Rank {
  placed = downward[at]
  gone = if is_below_another(downward, at) { Int(downward[at - 1].lifts) + 1 } else { 0 }
  (Int(placed.lifts) - gone, placed.lifts, placed.arrived.ms(), at)
}
