// The shipping lines whose containers the depot keeps.
import calls
import server/backend { Tx, User }
import ./access
import ./state { State }

pub type LineName = state.LineName

pub type LineCode = Text
  where 2 <= it.size <= 4 and it.bytes.all(letter => letter is 'A'..='Z' | 'a'..='z'),
    "Enter two to four letters."

pub data Line { key code: Text, name: Text }

export query list(_user: User, db: State) -> List<Line> {
  claim succeeds and result == db.lines.entries().map(((code, name)) => Line { code, name })

  db.lines.all().to_list().map(((code, name)) => Line { code, name })
}

export mutation add(edit db: State, edit tx: Tx, code: LineCode, name: LineName) {
  access.permit(tx.role, :manage)
  capitals = code.upper_ascii()
  if db.lines.get(capitals) is some(owner) {
    fail calls.invalid("{owner} already has that code.", field: "code")
  }

  db.lines.insert(capitals, name)
}

export mutation remove(edit db: State, edit tx: Tx, code: Text) {
  access.permit(tx.role, :manage)
  if db.is_line_in_use(code) {
    fail calls.invalid(
      "That line still has containers in the yard, a truck waiting or an unfinished order."
    )
  }

  db.lines.remove(code)
}

pub fn check_listed(db: State, code: Str) {
  if not db.lines.has(code) {
    fail calls.invalid("Choose one of the depot's lines.", field: "line")
  }
}
