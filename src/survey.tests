import ../share/containers { Condition }

// Surveys one stack, whose containers are numbered from the ground up as "A01/1" and so on.
pub fn surveyed(code: Str, contents: [(Kind, Condition)]) -> ShownStack {
  var stack = Stack { limit: 8 }
  for tier, (kind, condition) in contents {
    var container = Container.arriving("{code}/{tier + 1}", kind, Moment.epoch())
    container.mark.condition = condition
    stack = stack.with_on_top(container)
  }

  survey(code, stack)
}

test "everything above a container counts as a lift, whatever its condition" {
  kind = Kind { line: "NOR", size: :dry_20 }
  stack = surveyed("A01", [(kind, :ready), (kind, :damaged), (kind, :ready), (kind, :unchecked)])
  expect stack.containers.map(it => it.lifts) == [3, 2, 1, 0]
  expect stack.containers.map(it => it.ready_below) == [0, 1, 1, 2]
}

expect surveyed("A01", []).containers.is_empty()
