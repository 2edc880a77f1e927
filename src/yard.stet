// The stacks, as the page draws them.
import server/backend { User }
import ./access
import ./state { State }
import ./survey { ShownStack }

export query stacks(user: User, db: State) -> List<ShownStack> { access.stacks(db, user) }

// This is none if the container isn't in the yard.
export query stack_with(user: User, db: State, number: Text) -> ShownStack? {
  access.stack_with(db, user, number)
}
