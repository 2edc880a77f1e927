// A stack of containers as it's saved, and the ways in which one can change.
import ../share/containers { Condition, Kind, Limit, Note }

// What's known of a container's condition, and since when.
pub data Mark { condition: Condition, note: Note, at: Moment }

pub data Container { number: Text, kind: Kind, mark: Mark, arrived: Moment }

pub fn Container.arriving(number: Str, kind: Kind, now: Moment) -> Container {
  Container { number, kind, mark: Mark { condition: :unchecked, note: "", at: now }, arrived: now }
}

// `containers` goes from the ground up, so none can float or share a position. `revision` goes up
// with every change, which is how a move from an old screen is noticed.
pub data Stack { limit: Limit, containers: List<Container> = [], revision: Int = 0 }
  where containers.size <= limit

pub fn Stack.has_room(self) -> Bool { @containers.size < @limit }

pub fn Stack.with_on_top(self, container: Container) -> Stack {
  require @has_room()

  Stack { limit: @limit, containers: @containers + [container], revision: @revision + 1 }
}

pub fn Stack.without_top(self) -> Stack {
  require not @containers.is_empty()

  Stack { limit: @limit, containers: @containers[..@containers.size - 1], revision: @revision + 1 }
}

// Changes what's recorded about a container, which stays where it is.
pub fn Stack.with_updated(self, tier: Int, container: Container) -> Stack {
  require 0 <= tier < @containers.size and @containers[tier].number == container.number

  var containers = @containers
  containers[tier] = container
  Stack { limit: @limit, containers, revision: @revision + 1 }
}

pub fn Stack.with_limit(self, limit: Limit) -> Stack {
  require @containers.size <= limit

  Stack { limit, containers: @containers, revision: @revision + 1 }
}

// Whether every container of `earlier` is still in its position, apart from perhaps the top one.
pub fn Stack.follows_from(self, earlier: Stack) -> Bool {
  kept = min(@containers.size, earlier.containers.size)
  kept >= earlier.containers.size - 1
    and @containers[..kept].map(it => it.number) == earlier.containers[..kept].map(it => it.number)
}

pub fn Stack.has_no_repeats(self) -> Bool {
  @containers.all(container => @containers.count(it => it.number == container.number) == 1)
}

// A stack's code is its block's letter and its number there, as in "B07".
pub fn code_for(block: Str, number: Int) -> Text { "{block}{number.zero_pad(2)}" }
