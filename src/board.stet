// What the gate clerk is told: for each line and size, how many are ready, and how deep they lie.
import fields
import server/backend { User }
import ../share/containers { ContainerSize, Kind }
import ./access
import ./lines { Line }
import ./plan { Outlook, Plans, cost_of }
import ./promises { Promised }
import ./state { State }
import ./survey { Placed, whole_yard }

// `on_top` and `buried` count only ready containers. `fewest_lifts` is none if there's no ready
// one. `outlook` is for all that are `promised`.
pub data Tally {
  kind: Kind,
  on_top: Int,
  buried: Int,
  fewest_lifts: Int?,
  unchecked: Int,
  damaged: Int,
  promised: Int,
  outlook: Outlook,
}

pub data BoardRow { line: Line, tallies: List<Tally> }

pub BoardRow is fields.Fields

spec fn is_offered(placed: Placed, kind: Kind) -> Bool {
  placed.kind == kind and placed.mark.condition is :ready
}

// No ready container is hidden from the clerk, or offered twice.
spec fn Tally.counts(self, yard: [Placed]) -> Bool {
  @on_top == yard.count(it => is_offered(it, @kind) and it.lifts == 0)
    and @buried == yard.count(it => is_offered(it, @kind) and it.lifts >= 1)
    and @on_top + @buried == yard.count(it => is_offered(it, @kind))
    and @unchecked == yard.count(it => it.kind == @kind and it.mark.condition is :unchecked)
    and @damaged == yard.count(it => it.kind == @kind and it.mark.condition is :damaged)
}

// Digging that far reaches a ready container, and digging less doesn't.
spec fn Tally.has_nearest(self, yard: [Placed]) -> Bool {
  fewest = @fewest_lifts else return not yard.any(it => is_offered(it, @kind))
  yard.any(it => is_offered(it, @kind) and it.lifts == fewest)
    and not yard.any(it => is_offered(it, @kind) and it.lifts < fewest)
}

spec fn Tally.prices(self, plans: Plans, promised: Int) -> Bool {
  ready = plans.picks(@kind).size
  @promised == promised
    and promised >= 0
    and @outlook.lifts == cost_of(plans.picks(@kind), 0, promised)
    and @outlook.short == max(promised - ready, 0)
    and @outlook.free == max(ready - promised, 0)
}

spec fn BoardRow.covers(self, yard: [Placed]) -> Bool {
  @tallies.map(it => it.kind) == ContainerSize.all.map(size => Kind { line: @line.code, size })
    and every cell in @tallies { cell.counts(yard) and cell.has_nearest(yard) }
}

export query rows(user: User, db: State) -> List<BoardRow> {
  claim succeeds
    and result.map(it => it.line) == db.lines.entries().map(((code, name)) => Line { code, name })
  claim succeeds and every row in result { row.covers(whole_yard(db)) }
  claim succeeds and any plans: Plans {
    plans.are_for(whole_yard(db)) and every row in result {
      every cell in row.tallies { cell.prices(plans, promises.total(db, cell.kind)) }
    }
  }

  yard = access.containers(db, user)
  (plans, promised) = (Plans(yard), promises.in_all(db))
  lines.list(user, db).map(line => row_for(line, yard, plans, promised))
}

fn row_for(line: Line, yard: [Placed], plans: Plans, promised: Promised) -> BoardRow {
  claim result.line == line and result.covers(yard)
  claim every cell in result.tallies { cell.prices(plans, promised.of(cell.kind)) }

  own = yard.filter(it => it.kind.line == line.code)
  prove every cell: Tally {
    if cell.kind.line == line.code and cell.counts(own) { cell.counts(yard) }
  } by {
    other_lines_are_ignored(cell, yard)
  }

  BoardRow {
    line,
    tallies: ContainerSize.all.map(
      size => tally(Kind { line: line.code, size }, own, plans, promised)
    ),
  }
}

proof fn other_lines_are_ignored(cell: Tally, yard: [Placed]) {
  claim if cell.counts(yard.filter(it => it.kind.line == cell.kind.line)) { cell.counts(yard) }
}

fn tally(kind: Kind, yard: [Placed], plans: Plans, promised: Promised) -> Tally {
  claim result.kind == kind and result.counts(yard) and result.has_nearest(yard)
  claim result.prices(plans, promised.of(kind))

  ready = yard.filter(it => it.kind == kind and it.is_ready())
  Tally {
    kind,
    on_top: ready.count(it => it.lifts == 0),
    buried: ready.count(it => it.lifts > 0),
    fewest_lifts: ready.map(it => Int(it.lifts)).min(),
    unchecked: yard.count(it => it.kind == kind and it.mark.condition is :unchecked),
    damaged: yard.count(it => it.kind == kind and it.mark.condition is :damaged),
    promised: promised.of(kind),
    outlook: plans.outlook(kind, 0, promised.of(kind)),
  }
}
