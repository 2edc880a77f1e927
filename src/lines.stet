// The shipping lines whose containers the depot keeps.
import server/backend { User }
import ./state { State }

pub data Line { key code: Text, name: Text }

export query list(_user: User, db: State) -> List<Line> {
  db.lines.all().map(row => Line { code: row.key(), name: row.value() })
}
