// Works out where each container lies. Every figure about the yard starts from here. None is saved,
// so none can fall out of step with the stacks.
import fields
import ../share/containers { Kind }
import ./stack { Container, Mark, Stack }
import ./state { State }

// `lifts` is the digging count.
pub data Placed {
  key number: Text,
  kind: Kind,
  mark: Mark,
  arrived: Moment,
  stack: Text,
  lifts: Size,
  ready_below: Size,
}

pub Placed is fields.Fields

pub fn Placed.is_ready(self) -> Bool { @mark.condition is :ready }

// `containers` goes from the ground up.
pub data ShownStack { key code: Text, limit: Int, revision: Int, containers: List<Placed> }

// What the screens should say of each container in a stack. The queries' claims rest on this.
pub spec fn placed_in(code: Text, stack: Stack) -> List<Placed> {
  range_list(0, stack.containers.size).map(tier => Placed {
    number: stack.containers[tier].number,
    kind: stack.containers[tier].kind,
    mark: stack.containers[tier].mark,
    arrived: stack.containers[tier].arrived,
    stack: code,
    lifts: stack.containers[tier + 1..].size,
    ready_below: stack.containers[..tier].count(it => it.mark.condition is :ready),
  })
}

pub spec fn whole_yard(db: State) -> List<Placed> {
  db.stacks.entries().flat_map(((code, stack)) => placed_in(code, stack))
}

// No two are in one position.
pub spec fn are_apart(yard: [Placed]) -> Bool {
  every i, first in yard {
    every j, second in yard {
      if i < j { first.stack != second.stack or first.lifts != second.lifts }
    }
  }
}

pub spec fn ShownStack.shows(self, code: Text, stack: Stack) -> Bool {
  @code == code
    and @limit == stack.limit
    and @revision == stack.revision
    and @containers == placed_in(code, stack)
}

pub spec fn shows_every_stack(shown: [ShownStack], db: State) -> Bool {
  shown.size == db.stacks.entries().size
    and every i, (code, stack) in db.stacks.entries() { shown[i].shows(code, stack) }
}

pub fn survey(code: Str, stack: Stack) -> ShownStack {
  claim result.shows(code, stack)
  claim result.code == code and result.revision == stack.revision
  claim result.containers.size == stack.containers.size
  claim every tier, placed in result.containers {
    saved = stack.containers[tier]
    placed.number == saved.number
      and placed.kind == saved.kind
      and placed.mark == saved.mark
      and placed.stack == code
  }

  // A container's digging count is exactly the number of containers above it.
  claim every tier, placed in result.containers {
    placed.lifts == stack.containers[tier + 1..].size
  }

  claim every tier, placed in result.containers {
    placed.ready_below == stack.containers[..tier].count(it => it.mark.condition is :ready)
  }

  containers = List.filled_by(stack.containers.size, tier => place(code, stack.containers, tier))
  ShownStack { code, limit: stack.limit, revision: stack.revision, containers }
}

fn place(code: Str, containers: [Container], tier: Int) -> Placed {
  Container { number, kind, mark, arrived } = containers[tier]
  lifts = containers.size - 1 - tier
  ready_below = containers[..tier].count(it => it.mark.condition is :ready)
  Placed { number, kind, mark, arrived, stack: code, lifts, ready_below }
}
