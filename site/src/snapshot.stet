// The copy of the yard that a driver's screen draws from, and the stack that they've chosen in it.
// Rules 4 and 22 in NOTES.md depend on it.
import ../../src/lifts { SeenStack }
import ../../src/survey { ShownStack }
import ./placing { has_room }

pub fn as_seen(stack: ShownStack) -> SeenStack {
  SeenStack { code: stack.code, revision: stack.revision }
}

// `onto` goes in the report. `shown` is newer than that if it came from Best places after a change.
pub data Target { onto: SeenStack, shown: ShownStack } where onto.code == shown.code

// The stacks as a driver's screen was loaded with them, and the one that they've chosen. It holds
// still, so that a report is about what the driver saw. Only these two methods can change it.
pub type Snapshot { pub readonly stacks: List<ShownStack>, pub readonly target: Target? }

pub fn Snapshot.new(take stacks: List<ShownStack>) -> Snapshot {
  claim result.stacks == stacks and result.target is none

  Snapshot { stacks, target: none }
}

// `leaving` is the stack that holds the container, unless it's an arrival.
pub fn Snapshot.choose(edit self, tapped: ShownStack, leaving: Text? = none) {
  claim @stacks == old @stacks and @target == target_for(tapped, @stacks, leaving)

  @target = target_for(tapped, @stacks, leaving)
}

pub fn Snapshot.load_again(edit self, current: List<ShownStack>, leaving: Text? = none) {
  claim @stacks == current

  // This never chooses a stack, not even one that was chosen once.
  claim if @target is some(target) { (old @target)?.onto.code == target.onto.code }

  // It drops a choice only if that stack can't take the container.
  claim if old @target is some(was) and @target is none {
    any stack in current {
      stack.code == was.onto.code
        and (stack.containers.size >= stack.limit or leaving == stack.code)
    }
  }

  @stacks = current
  if @target is some(was) { @target = target_for(was.shown, current, leaving) }
}

// `tapped` is the stack as its button had it, and `stacks` is the screen's copy of the yard. The
// live stacks aren't passed in, so that no change to them can alter a driver's choice.
fn target_for(tapped: ShownStack, stacks: [ShownStack], leaving: Text?) -> Target? {
  claim if result is some(target) {
    target.onto.code == tapped.code and target.shown.code == tapped.code
  }

  // A tap never passes off a change as one that the screen was loaded with.
  claim if result is some(target) {
    if stacks.any(it => it.code == tapped.code) {
      stacks.any(it => it.code == tapped.code and it.revision == target.onto.revision)
    } else {
      target.onto.revision == 0
    }
  }

  // A choice is dropped only if the screen has since been loaded with a stack that can't take it.
  claim if result is none {
    any stack in stacks {
      stack.code == tapped.code
        and stack.revision >= tapped.revision
        and (stack.containers.size >= stack.limit or leaving == stack.code)
    }
  }

  drawn = stacks.first_where(it => it.code == tapped.code) else {
    // The stack was added after the screen was loaded, and every stack starts at this revision.
    return Target { onto: SeenStack { code: tapped.code, revision: 0 }, shown: tapped }
  }

  if tapped.revision > drawn.revision { return Target { onto: as_seen(drawn), shown: tapped } }
  if not has_room(drawn) or drawn.code == leaving { return none }
  Target { onto: as_seen(drawn), shown: drawn }
}
