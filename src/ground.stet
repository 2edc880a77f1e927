// How the manager lays out the yard: which stacks there are, and how high each may go.
import calls { Edit }
import fields
import server/backend { Tx, User }
import ../share/containers { Limit }
import ./access
import ./stack { Stack, code_for }
import ./state { State }

// A stack's code has room for two digits.
const stacks_per_block = 99

pub type Block = Text where it.size == 1 and it[0] is 'A'..='Z' | 'a'..='z', "Enter one letter."
pub type StackCount = Int where 1 <= it <= 99, "Add from 1 to 99 stacks."

pub data Plot { key code: Text, height: Int, limit: Limit }

pub Plot is fields.Fields

export query plots(user: User, db: State) -> List<Plot> {
  access.permit(user.role, :manage)
  db.stacks.all()
    .to_list()
    .map(((code, stack)) => Plot { code, height: stack.containers.size, limit: stack.limit })
}

// The new stacks are numbered on from those that the block already has.
export mutation add_stacks(
  edit db: State,
  edit tx: Tx,
  block: Block,
  count: StackCount,
  limit: Limit,
) {
  // The rules let the yard's first stacks come already filled, which only the sample may use.
  claim every code: Text { db.held(code) == (old db).held(code) }

  access.permit(tx.role, :manage)
  letter = block.upper_ascii()
  existing = db.stacks.all().with_prefix(letter).count()
  if existing + count > stacks_per_block {
    fail calls.invalid(
      "A block holds {stacks_per_block} stacks, and {letter} has {existing}.",
      field: "count",
    )
  }

  for number in existing + 1..=existing + count {
    db.stacks.insert(code_for(letter, number), Stack { limit })
  }
}

export mutation set_limit(edit db: State, edit tx: Tx, code: Text, change: Edit<Limit>) -> Limit {
  access.permit(tx.role, :manage)
  stack = db.stacks.get(code) else fail calls.not_found("There's no such stack.")
  limit = change.over(stack.limit)
  if limit < stack.containers.size {
    fail calls.invalid("Stack {code} is {stack.containers.size} high, so lower it first.")
  }

  if limit != stack.limit { db.stacks.put(code, stack.with_limit(limit)) }
  limit
}
