import ../share/containers { Condition }
import ./depot { azul_20, norvik_20 }
import ./stack { Container, Mark, Stack }
import ./survey { survey }

type Sort = wanted | other_line | unchecked | damaged
type Minute = Int where 0 <= it <= 2
type Pile = List<(Sort, Minute)> where it.size <= 8
type Piles = List<Pile> where it.size <= 6

// Each pile goes from the ground up, and says when each container arrived. The second container in
// the first pile is called "1/2".
fn yard_of(piles: [Pile]) -> List<Placed> {
  var yard = List<Placed>()
  for index, pile in piles {
    containers = List.filled_by(pile.size, tier => {
      (sort, minute) = pile[tier]
      arrived = Moment.epoch() + 1m * minute
      condition: Condition = match sort {
        :wanted | :other_line => :ready
        :unchecked => :unchecked
        :damaged => :damaged
      }

      Container {
        number: "{index + 1}/{tier + 1}",
        kind: if sort is :other_line { azul_20 } else { norvik_20 },
        mark: Mark { condition, note: "", at: arrived },
        arrived,
      }
    })

    yard += survey("A0{index + 1}", Stack { limit: 8, containers }).containers
  }

  yard
}

fn planned(yard: [Placed], kind: Kind = norvik_20) -> List<(Text, Int)> {
  Plans(yard).picks(kind).map(it => (it.placed.number, it.cost))
}

// Carries the plan out as the ticket words it, by taking containers out of the yard.
fn dug_out(yard: [Placed], kind: Kind) -> List<(Text, Int)> {
  var standing = List<Placed>(), picks = List<(Text, Int)>()
  standing.extend(yard)
  loop {
    costed = standing
      .filter(it => it.kind == kind and it.mark.condition is :ready)
      .map(it => (it, standing.count(other => other.stack == it.stack and other.lifts < it.lifts)))
    (best, cost) =
      costed.min_by(((it, above)) => (above, it.lifts, it.arrived.ms())) else return picks
    picks.push((best.number, cost))
    standing.retain(it => it.stack != best.stack or it.lifts > best.lifts)
  }
}

test "a plan is what digging the yard out by hand gives" (piles: Piles) {
  yard = yard_of(piles)
  for kind in [norvik_20, azul_20] { expect planned(yard, kind) == dug_out(yard, kind) }
}

test "what an earlier pick has uncovered is free, and what was above it isn't moved twice" {
  yard = yard_of([
    [(:wanted, 0), (:wanted, 0), (:damaged, 0), (:unchecked, 0)],
    [(:wanted, 0), (:other_line, 0), (:wanted, 0)],
  ])
  expect planned(yard) == [("2/3", 0), ("2/1", 1), ("1/2", 2), ("1/1", 0)]
  expect planned(yard, azul_20) == [("2/2", 1)]
}

test "a tie goes to the lower digging count, then to the earlier arrival, then to the first stack" {
  yard = yard_of([[(:wanted, 0), (:wanted, 1)], [(:wanted, 2)], [(:wanted, 2)], [(:wanted, 0)]])
  expect planned(yard).map(it => it.0) == ["4/1", "1/2", "2/1", "3/1", "1/1"]
}

test "a yard with none ready has no picks" {
  expect planned([]).is_empty() and planned(yard_of([[(:damaged, 0), (:other_line, 0)]])).is_empty()
}
