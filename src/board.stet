// What the gate clerk is told: for each line and size, how many are ready, and how deep they lie.
import fields
import server/backend { User }
import ../share/containers { ContainerSize, Kind }
import ./access
import ./lines { Line }
import ./state { State }
import ./survey { Placed }

// `on_top` and `buried` count only ready containers. `fewest_lifts` is none if there's no ready
// one.
pub data Tally {
  kind: Kind,
  on_top: Int,
  buried: Int,
  fewest_lifts: Int?,
  unchecked: Int,
  damaged: Int,
}

pub data BoardRow { line: Line, tallies: List<Tally> }

pub BoardRow is fields.Fields

export query rows(user: User, db: State) -> List<BoardRow> {
  yard = access.containers(db, user)
  lines.list(user, db).map(line => row_for(line, yard))
}

fn row_for(line: Line, yard: [Placed]) -> BoardRow {
  own = yard.filter(it => it.kind.line == line.code)
  BoardRow {
    line,
    tallies: ContainerSize.all.map(size => tally(Kind { line: line.code, size }, own)),
  }
}

fn tally(kind: Kind, yard: [Placed]) -> Tally {
  claim result.on_top
    == yard.count(it => it.kind == kind and it.mark.condition is :ready and it.lifts == 0)
  claim result.buried
    == yard.count(it => it.kind == kind and it.mark.condition is :ready and it.lifts >= 1)

  // No ready container is hidden from the clerk, or offered twice.
  claim result.on_top + result.buried
    == yard.count(it => it.kind == kind and it.mark.condition is :ready)

  ready = yard.filter(it => it.kind == kind and it.is_ready())
  Tally {
    kind,
    on_top: ready.count(it => it.lifts == 0),
    buried: ready.count(it => it.lifts > 0),
    fewest_lifts: ready.map(it => Int(it.lifts)).min(),
    unchecked: yard.count(it => it.kind == kind and it.mark.condition is :unchecked),
    damaged: yard.count(it => it.kind == kind and it.mark.condition is :damaged),
  }
}
