// The stacks, as the page draws them.
import server/backend { User }
import ./access
import ./state { State }
import ./survey { ShownStack, shows_every_stack }

export query stacks(user: User, db: State) -> List<ShownStack> {
  claim succeeds and shows_every_stack(result, db)

  access.stacks(db, user)
}

// This is none if the container isn't in the yard.
export query stack_with(user: User, db: State, number: Text) -> ShownStack? {
  claim succeeds and (result is not none) == db.has_container(number)
  claim if succeeds and result is some(shown) {
    db.stacks.row(shown.code) is some(stack)
      and stack.containers.any(it => it.number == number)
      and shown.shows(shown.code, stack)
  }

  access.stack_with(db, user, number)
}
