// Best places, which is advice on where to put a container.
import ../../share/containers { Condition, Kind }
import ../../src/survey { Placed, ShownStack }

pub fn has_room(stack: ShownStack) -> Bool { stack.containers.size < stack.limit }

// Another container would put each of these one lift further down.
pub fn ready_count(stack: ShownStack) -> Int {
  stack.containers.count(it => it.mark.condition is :ready)
}

// The container that a driver has to put somewhere. `leaving` is its stack, unless it's an arrival.
pub data Lifted { kind: Kind, condition: Condition = :unchecked, leaving: Text? = none }

// This is none if the container has left the yard.
pub fn lifted_from(stacks: [ShownStack], number: Str) -> Lifted? {
  claim (result is not none) == stacks.any(stack => stack.containers.any(it => it.number == number))
  claim if result is some(lifted) {
    any stack in stacks {
      lifted.leaving == stack.code and any placed in stack.containers {
        placed.number == number
          and placed.kind == lifted.kind
          and placed.mark.condition == lifted.condition
      }
    }
  }

  source = try stacks.first_where(stack => stack.containers.any(it => it.number == number))
  placed = try source.containers.first_where(it => it.number == number)
  Lifted { kind: placed.kind, condition: placed.mark.condition, leaving: source.code }
}

pub fn unlike_count(stack: ShownStack, lifted: Lifted) -> Int {
  claim result == unlike_count_spec(stack, lifted)

  if lifted.condition is :damaged {
    stack.containers.count(it => it.mark.condition is not :damaged)
  } else {
    stack.containers.count(it => it.mark.condition is :damaged or it.kind != lifted.kind)
  }
}

// A suitable stack is empty or topped by one of the container's length, so that the corners meet.
pub fn best_stacks(stacks: [ShownStack], lifted: Lifted) -> List<ShownStack> {
  // They're the first three suitable stacks in the ranking, in its order.
  claim every stack in result { stacks.has(stack) and suits(stack, lifted) }
  claim result.size == min(3, stacks.count(it => suits(it, lifted)))
  claim every stack in result {
    result.count(it => it == stack) <= stacks.count(it => it == stack)
  }

  claim every i in 1..result.size { not outranks(result[i], result[i - 1], lifted) }
  claim every other in stacks {
    if suits(other, lifted) and not result.has(other) {
      every stack in result { not outranks(other, stack, lifted) }
    }
  }

  // While a suitable stack is empty, the first offer never puts a sound container over a damaged
  // one or another line's or size's, and never buries a ready container under a damaged one.
  claim if stacks.any(it => suits(it, lifted) and it.containers.is_empty()) {
    result.first() is some(first) and every below in first.containers {
      if lifted.condition is :damaged {
        below.mark.condition is not :ready
      } else {
        below.kind == lifted.kind and below.mark.condition is not :damaged
      }
    }
  }

  feet = lifted.kind.size.feet
  var suitable = stacks.filter(
    it => has_room(it)
      and it.code != lifted.leaving
      and (it.containers.last()?.kind.size.feet else feet) == feet
  )
  suitable.sort_by(
    it => (unlike_count(it, lifted), ready_count(it), -it.containers.size, it.code[..])
  )
  suitable.truncate(3)
  suitable
}

// The ranking as NOTES.md gives it, for the claims above. These call none of the code that they
// check, or one slip would be in both.
spec fn suits(stack: ShownStack, lifted: Lifted) -> Bool {
  stack.containers.size < stack.limit
    and lifted.leaving != stack.code
    and if stack.containers.last() is some(top) { top.kind.size.feet == lifted.kind.size.feet }
}

spec fn are_alike(placed: Placed, lifted: Lifted) -> Bool {
  (placed.mark.condition is :damaged and lifted.condition is :damaged)
    or (placed.mark.condition is not :damaged
      and lifted.condition is not :damaged
      and placed.kind.line == lifted.kind.line
      and placed.kind.size == lifted.kind.size)
}

spec fn unlike_count_spec(stack: ShownStack, lifted: Lifted) -> Int {
  stack.containers.count(it => not are_alike(it, lifted))
}

spec fn ready_count_spec(stack: ShownStack) -> Int {
  stack.containers.count(it => it.mark.condition is :ready)
}

spec fn outranks(first: ShownStack, second: ShownStack, lifted: Lifted) -> Bool {
  if unlike_count_spec(first, lifted) != unlike_count_spec(second, lifted) {
    unlike_count_spec(first, lifted) < unlike_count_spec(second, lifted)
  } else if ready_count_spec(first) != ready_count_spec(second) {
    ready_count_spec(first) < ready_count_spec(second)
  } else if first.containers.size != second.containers.size {
    first.containers.size > second.containers.size
  } else {
    first.code < second.code
  }
}
