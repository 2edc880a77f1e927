// What inspectors see and record.
import calls { Edit, Seen }
import fields
import server/backend { Tx, User }
import ../share/container_numbers { spaced }
import ../share/containers { Condition, Kind, Note }
import ./access
import ./events { Happening }
import ./history
import ./lines
import ./plan { ready_in }
import ./promises
import ./roles
import ./stack { Container, Mark, Stack }
import ./state { State }
import ./survey { Placed, ShownStack, whole_yard }

// `pile` is the condition of each container in its stack, from the ground up. `is_short` is
// whether more of its line and size are promised than are ready.
pub data Candidate { placed: Placed, pile: List<Condition>, is_short: Bool }

pub Candidate is fields.Fields

// A container as the inspector saw it. What it takes to pass depends on its line and size.
pub data Marked { number: Text, kind: Kind, mark: Mark }

spec fn may_precede(first: Placed, second: Placed) -> Bool {
  if first.ready_below != second.ready_below { return first.ready_below > second.ready_below }
  if first.lifts != second.lifts { return first.lifts < second.lifts }
  first.arrived.ms() <= second.arrived.ms()
}

spec fn is_short_of(db: State, kind: Kind) -> Bool {
  opaque

  promises.total(db, kind) > ready_in(whole_yard(db), kind).size
}

export query to_check(user: User, db: State) -> List<Candidate> {
  claim succeeds
    and is_permutation(
      result.map(it => it.placed),
      whole_yard(db).filter(it => it.mark.condition is :unchecked),
    )
  claim succeeds
    and every i in 1..result.size { may_precede(result[i - 1].placed, result[i].placed) }
  claim succeeds
    and every candidate in result { candidate.is_short == is_short_of(db, candidate.placed.kind) }

  worst_first(all_candidates(user, db, short_kinds(user, db)))
}

fn short_kinds(user: User, db: State) -> Set<Kind> {
  claim every kind: Kind { result.has(kind) == is_short_of(db, kind) }

  promises.in_all(db).short_in(access.containers(db, user))
}

fn all_candidates(user: User, db: State, short: Set<Kind>) -> List<Candidate> {
  claim result.map(it => it.placed) == whole_yard(db)
  claim every candidate in result { candidate.is_short == short.has(candidate.placed.kind) }

  access.stacks(db, user).flat_map(it => candidates_in(it, short))
}

fn candidates_in(stack: ShownStack, short: Set<Kind>) -> List<Candidate> {
  claim result.map(it => it.placed) == stack.containers
  claim every candidate in result { candidate.is_short == short.has(candidate.placed.kind) }

  pile = stack.containers.map(it => it.mark.condition)
  stack.containers.map(placed => Candidate { placed, pile, is_short: short.has(placed.kind) })
}

// A tie goes to the one that's easier to reach, and then to the one that has waited longer.
fn worst_first(candidates: [Candidate]) -> List<Candidate> {
  claim is_permutation(result, candidates.filter(it => it.placed.mark.condition is :unchecked))
  claim is_permutation(
    result.map(it => it.placed),
    candidates.map(it => it.placed).filter(it => it.mark.condition is :unchecked),
  )
  claim every i in 1..result.size { may_precede(result[i - 1].placed, result[i].placed) }

  var unchecked = candidates.filter(it => it.placed.mark.condition is :unchecked)
  unchecked.sort_by(it => (-it.placed.ready_below, it.placed.lifts, it.placed.arrived.ms()))
  unchecked
}

// Whether all that changed in the stacks is that the record at this position became `updated`.
spec fn was_updated(
  code: Text,
  tier: Int,
  updated: Container,
  before: State,
  after: State,
) -> Bool {
  0 <= tier < before.held(code).size
    and after.held(code) == before.held(code).with_item_at(tier, updated)
    and after.differs_only_in(before, [code])
}

// Returns the new mark, with which the page can undo it.
export mutation mark(
  edit db: State,
  edit tx: Tx,
  seen: Seen<Marked>,
  condition: Condition,
  note: Note,
) -> Marked {
  // Only the named container's mark changes, and only if its line, size and mark are those that the
  // inspector saw.
  claim if succeeds {
    any code: Text {
      any tier, was in (old db).held(code) {
        was.number == seen.value.number
          and was.kind == seen.value.kind
          and was.mark == seen.value.mark
          and was_updated(code, tier, Container { ..was, mark: result.mark }, old db, db)
      }
    }
  }

  claim if succeeds {
    result == Marked { ..seen.value, mark: Mark { condition, note, at: old tx.now } }
  }

  // An inspector is refused only if it has left or isn't as they saw it, however deep it lies.
  claim if fails
      and roles.may(old tx.role, :inspect)
      and (old db).has_container(seen.value.number) {
    any code: Text {
      any was in (old db).held(code) {
        was.number == seen.value.number
          and (was.kind != seen.value.kind or was.mark != seen.value.mark)
      }
    }
  }

  access.permit(tx.role, :inspect)
  number = seen.value.number
  Found { code, stack, tier, container } = find(db, number)
  kind = container.kind
  news: Text = if kind != seen.value.kind {
    "corrected to {kind.label()}"
  } else {
    "marked {container.mark.condition.name}"
  }

  seen.check_unchanged(
    Marked { number, kind, mark: container.mark },
    message: "{spaced(number)} has been {news} since you saw it, so your mark wasn't saved.",
  )

  new_mark = Mark { condition, note, at: tx.now }
  db.stacks.put(code, stack.with_updated(tier, Container { ..container, mark: new_mark }))
  history.record(edit db, edit tx, container, :marked(condition, note))
  Marked { number, kind, mark: new_mark }
}

// Whether the form showed `was`, and the inspector made it `now`.
spec fn asks_for(change: Edit<Kind>, was: Kind, now: Kind) -> Bool {
  every shown: Kind {
    if change.over(shown) returns wanted { shown == was and wanted == now }
  }
}

// A driver's slip can be put right without digging the container out.
export mutation correct(edit db: State, edit tx: Tx, number: Text, change: Edit<Kind>) -> Kind {
  // Only the named container's line and size change, and its mark if that was ready and is now for
  // the wrong kind. It keeps its note, its position and its time of arrival.
  claim if succeeds {
    any code: Text {
      any tier, was in (old db).held(code) {
        new_mark = if was.mark.condition is :ready and result != was.kind {
          Mark { condition: :unchecked, note: was.mark.note, at: old tx.now }
        } else {
          was.mark
        }

        was.number == number
          and asks_for(change, was.kind, result)
          and was_updated(code, tier, Container { ..was, kind: result, mark: new_mark }, old db, db)
      }
    }
  }

  // An inspector is refused only if it has left, their form is out of date, or the line isn't
  // listed.
  claim if fails and roles.may(old tx.role, :inspect) and (old db).has_container(number) {
    any code: Text {
      any was in (old db).held(code) {
        was.number == number
          and if change.over(was.kind) returns wanted { (old db).lines.row(wanted.line) is none }
      }
    }
  }

  access.permit(tx.role, :inspect)
  Found { code, stack, tier, container } = find(db, number)
  kind = change.over(container.kind)
  if kind == container.kind { return kind }
  lines.check_listed(db, kind.line)
  var corrected = Container { ..container, kind }, happening = Happening.corrected(container.kind)
  if container.mark.condition is :ready {
    corrected.mark = Mark { ..container.mark, condition: :unchecked, at: tx.now }
    happening = :corrected_and_unchecked(container.kind)
  }

  db.stacks.put(code, stack.with_updated(tier, corrected))
  history.record(edit db, edit tx, corrected, happening)
  kind
}

data Found { code: Text, stack: Stack, tier: Int, container: Container }

fn find(db: State, number: Str) -> Found {
  (code, stack) =
    db.stack_with(number) else fail calls.invalid("{spaced(number)} has left the yard.")
  tier =
    stack.containers.find_where(it => it.number == number) else panic("the index lists it here")
  container = stack.containers[tier]
  Found { code, stack, tier, container }
}
