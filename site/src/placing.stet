// Advice on where to put a container.
import ../../share/containers { ContainerSize }
import ../../src/lifts { SeenStack }
import ../../src/survey { ShownStack }

pub fn as_seen(stack: ShownStack) -> SeenStack {
  SeenStack { code: stack.code, revision: stack.revision }
}

pub fn has_room(stack: ShownStack) -> Bool { stack.containers.size < stack.limit }

// Another container would put each of these one lift further down.
pub fn ready_in(stack: ShownStack) -> Int {
  stack.containers.count(it => it.mark.condition is :ready)
}

spec fn suits(stack: ShownStack, size: ContainerSize) -> Bool {
  stack.containers.size < stack.limit
    and if stack.containers.last() is some(top) { top.kind.size.feet == size.feet }
}

spec fn would_bury(stack: ShownStack) -> Int {
  stack.containers.count(it => it.mark.condition is :ready)
}

// The three stacks where it would bury the fewest ready containers, and of those the lowest.
// They're empty or topped by one of its own length, so that the corners meet.
pub fn best_stacks(stacks: [ShownStack], size: ContainerSize) -> List<ShownStack> {
  claim every stack in result { stacks.has(stack) and suits(stack, size) }
  claim result.size == min(3, stacks.count(it => suits(it, size)))
  claim every stack in result {
    result.count(it => it == stack) <= stacks.count(it => it == stack)
  }

  claim every other in stacks {
    if suits(other, size) and not result.has(other) {
      every stack in result { would_bury(stack) <= would_bury(other) }
    }
  }

  var suitable = stacks.filter(
    it => has_room(it) and (it.containers.last()?.kind.size.feet else size.feet) == size.feet
  )
  suitable.sort_by(it => (ready_in(it), it.containers.size))
  suitable.truncate(3)
  suitable
}
