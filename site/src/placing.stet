// Advice on where to put a container, and the stack that the driver then chooses.
import ../../share/containers { Condition, Kind }
import ../../src/lifts { SeenStack }
import ../../src/survey { Placed, ShownStack }

pub fn as_seen(stack: ShownStack) -> SeenStack {
  SeenStack { code: stack.code, revision: stack.revision }
}

pub fn has_room(stack: ShownStack) -> Bool { stack.containers.size < stack.limit }

// Another container would put each of these one lift further down.
pub fn ready_in(stack: ShownStack) -> Int {
  stack.containers.count(it => it.mark.condition is :ready)
}

// The container that a driver has to put somewhere. `leaving` is its stack, unless it's an arrival.
pub data Lifted { kind: Kind, condition: Condition = :unchecked, leaving: Text? = none }

// This is none if the container has left the yard.
pub fn lifted_from(stacks: [ShownStack], number: Str) -> Lifted? {
  claim (result is not none) == stacks.any(stack => stack.containers.any(it => it.number == number))
  claim if result is some(lifted) {
    any stack in stacks {
      lifted.leaving == stack.code and any placed in stack.containers {
        placed.number == number
          and placed.kind == lifted.kind
          and placed.mark.condition == lifted.condition
      }
    }
  }

  source = try stacks.first_where(stack => stack.containers.any(it => it.number == number))
  placed = try source.containers.first_where(it => it.number == number)
  Lifted { kind: placed.kind, condition: placed.mark.condition, leaving: source.code }
}

pub fn unlike_in(stack: ShownStack, lifted: Lifted) -> Int {
  claim result == unlike_count(stack, lifted)

  if lifted.condition is :damaged {
    stack.containers.count(it => it.mark.condition is not :damaged)
  } else {
    stack.containers.count(it => it.mark.condition is :damaged or it.kind != lifted.kind)
  }
}

// A suitable stack is empty or topped by one of the container's length, so that the corners meet.
pub fn best_stacks(stacks: [ShownStack], lifted: Lifted) -> List<ShownStack> {
  // They're the first three suitable stacks in the ranking, in its order.
  claim every stack in result { stacks.has(stack) and suits(stack, lifted) }
  claim result.size == min(3, stacks.count(it => suits(it, lifted)))
  claim every stack in result {
    result.count(it => it == stack) <= stacks.count(it => it == stack)
  }

  claim every i in 1..result.size { not outranks(result[i], result[i - 1], lifted) }
  claim every other in stacks {
    if suits(other, lifted) and not result.has(other) {
      every stack in result { not outranks(other, stack, lifted) }
    }
  }

  // While a suitable stack is empty, the first offer never puts a sound container over a damaged
  // one or another line's or size's, and never buries a ready container under a damaged one.
  claim if stacks.any(it => suits(it, lifted) and it.containers.is_empty()) {
    result.first() is some(first) and every below in first.containers {
      if lifted.condition is :damaged {
        below.mark.condition is not :ready
      } else {
        below.kind == lifted.kind and below.mark.condition is not :damaged
      }
    }
  }

  feet = lifted.kind.size.feet
  var suitable = stacks.filter(
    it => has_room(it)
      and it.code != lifted.leaving
      and (it.containers.last()?.kind.size.feet else feet) == feet
  )
  suitable.sort_by(it => (unlike_in(it, lifted), ready_in(it), -it.containers.size, it.code[..]))
  suitable.truncate(3)
  suitable
}

// `onto` goes in the report. `shown` is newer than that if it came from Best places after a change.
pub data Target { onto: SeenStack, shown: ShownStack } where onto.code == shown.code

// The stacks as a driver's screen was loaded with them, and the one that they've chosen. It holds
// still, so that a report is about what the driver saw. Only these two methods can change it.
pub type Snapshot { pub readonly stacks: List<ShownStack>, pub readonly target: Target? }

pub fn Snapshot.new(take stacks: List<ShownStack>) -> Snapshot {
  claim result.stacks == stacks and result.target is none

  Snapshot { stacks, target: none }
}

// `leaving` is the stack that holds the container, unless it's an arrival.
pub fn Snapshot.choose(edit self, tapped: ShownStack, leaving: Text? = none) {
  claim @stacks == old @stacks and @target == target_for(tapped, @stacks, leaving)

  @target = target_for(tapped, @stacks, leaving)
}

pub fn Snapshot.load_again(edit self, current: List<ShownStack>, leaving: Text? = none) {
  claim @stacks == current

  // This never chooses a stack, not even one that was chosen once.
  claim if @target is some(target) { (old @target)?.onto.code == target.onto.code }

  // It drops a choice only if that stack can't take the container.
  claim if old @target is some(was) and @target is none {
    any stack in current {
      stack.code == was.onto.code
        and (stack.containers.size >= stack.limit or leaving == stack.code)
    }
  }

  @stacks = current
  if @target is some(was) { @target = target_for(was.shown, current, leaving) }
}

// `tapped` is the stack as its button had it, and `loaded` is the screen's copy of the yard. The
// live stacks aren't passed in, so that no change to them can alter a driver's choice.
fn target_for(tapped: ShownStack, loaded: [ShownStack], leaving: Text?) -> Target? {
  claim if result is some(target) {
    target.onto.code == tapped.code and target.shown.code == tapped.code
  }

  // A tap never passes off a change as one that the screen was loaded with.
  claim if result is some(target) {
    if loaded.any(it => it.code == tapped.code) {
      loaded.any(it => it.code == tapped.code and it.revision == target.onto.revision)
    } else {
      target.onto.revision == 0
    }
  }

  // A choice is dropped only if the screen has since been loaded with a stack that can't take it.
  claim if result is none {
    any stack in loaded {
      stack.code == tapped.code
        and stack.revision >= tapped.revision
        and (stack.containers.size >= stack.limit or leaving == stack.code)
    }
  }

  drawn = loaded.first_where(it => it.code == tapped.code) else {
    // The stack was added after the screen was loaded, and every stack starts at this revision.
    return Target { onto: SeenStack { code: tapped.code, revision: 0 }, shown: tapped }
  }

  if tapped.revision > drawn.revision { return Target { onto: as_seen(drawn), shown: tapped } }
  if not has_room(drawn) or drawn.code == leaving { return none }
  Target { onto: as_seen(drawn), shown: drawn }
}

spec fn suits(stack: ShownStack, lifted: Lifted) -> Bool {
  stack.containers.size < stack.limit
    and lifted.leaving != stack.code
    and if stack.containers.last() is some(top) { top.kind.size.feet == lifted.kind.size.feet }
}

spec fn are_alike(placed: Placed, lifted: Lifted) -> Bool {
  (placed.mark.condition is :damaged and lifted.condition is :damaged)
    or (placed.mark.condition is not :damaged
      and lifted.condition is not :damaged
      and placed.kind.line == lifted.kind.line
      and placed.kind.size == lifted.kind.size)
}

spec fn unlike_count(stack: ShownStack, lifted: Lifted) -> Int {
  stack.containers.count(it => not are_alike(it, lifted))
}

spec fn would_bury(stack: ShownStack) -> Int {
  stack.containers.count(it => it.mark.condition is :ready)
}

spec fn outranks(first: ShownStack, second: ShownStack, lifted: Lifted) -> Bool {
  if unlike_count(first, lifted) != unlike_count(second, lifted) {
    unlike_count(first, lifted) < unlike_count(second, lifted)
  } else if would_bury(first) != would_bury(second) {
    would_bury(first) < would_bury(second)
  } else if first.containers.size != second.containers.size {
    first.containers.size > second.containers.size
  } else {
    first.code < second.code
  }
}
