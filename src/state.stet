// What the server saves, and the rules that it follows. Each change is synced to a log on disk
// before the reply is sent.
import server/members
import server/private_rows { Private }
import server/saved_state
import server/store
import ../share/containers { Kind }
import ./depot_rules
import ./events { Event, EventIndexes }
import ./history_rules
import ./order { Order, OrderIndexes }
import ./order_rules
import ./roles { Role }
import ./stack { Container, Stack }

// A form shows the message that follows each `where`.
pub type UserName = Text
  where not it.is_blank() and it.char_count() <= 100, "Enter a name of up to 100 characters."

pub type LineName = Text
  where not it.is_blank() and it.char_count() <= 40, "Enter a name of up to 40 characters."

pub type Plate = Text
  where not it.is_blank() and it.char_count() <= 20, "Enter a plate of up to 20 characters."

// `order` is the id of the one that it was checked in on, if any.
pub data Truck { plate: Plate, wants: Kind, since: Moment, order: Text? = none }

pub data StackIndexes { container: store.Index<Text>, line: store.Index<Text> }

// The store refuses any change that would leave one number in two stacks.
pub StackIndexes is store.Indexes<Text, Stack> {
  fn add_keys(edit self, _code: Text, stack: Stack) {
    claim every number: Text {
      @container.has(number)
        == ((old @container).has(number) or stack.containers.any(it => it.number == number))
    }

    for container in stack.containers {
      @container.add_unique(container.number)
      @line.add(container.kind.line)
    }
  }
}

pub type State {
  // By user id. Show these to others, and not email addresses.
  pub names: store.Table<Text, UserName> = store.Table(),
  pub lines: store.Table<Text, LineName> = store.Table(),  // by code
  pub stacks: store.Table<Text, Stack, store.InMemory, StackIndexes> = store.Table(),  // by code
  pub trucks: store.Table<Text, Truck> = store.Table(),  // by id, while they wait
  pub orders: store.Table<Text, Order, store.InMemory, OrderIndexes> = store.Table(),  // by id

  // This only grows, so it's kept on disk.
  pub history: store.Table<Text, Private<Event>, store.OnDisk, EventIndexes> = store.Table(),
}

pub State is store.Tables

// Returns the stack that a container is in, and that stack's code.
pub fn State.stack_with(self, number: Str) -> (Text, Stack)? {
  @stacks.find(it => it.container, number)
}

pub fn State.is_line_in_use(self, code: Str) -> Bool {
  @stacks.count_by(it => it.line, code) > 0
    or @trucks.all().values().any(it => it.wants.line == code)
    or @unfinished_orders().any(((_, order)) => order.kind.line == code)
}

pub fn State.has_truck_for(self, kind: Kind) -> Bool {
  claim result == any id: Text { @trucks.row(id)?.wants == kind }

  @trucks.all().values().any(it => it.wants == kind)
}

// A function whose name ends in `_spec` says plainly, for claims, what its namesake works out. It
// doesn't call that code, or one slip would be in both.
pub spec fn State.unfinished_orders_spec(self) -> [(Text, Order)] {
  @orders.entries().filter(((_, order)) => order.loaded < order.quantity)
}

// The oldest is first.
pub fn State.unfinished_orders(self) -> List<(Text, Order)> {
  claim result == @unfinished_orders_spec()

  found = @orders.all_with_key(it => it.is_finished, false).to_list()
  prove every (id, order) in found { @orders.row(id) == order and order.loaded < order.quantity }
  prove every (id, _) in @unfinished_orders_spec() { found.any(it => it.0 == id) }
  prove every row in found { @unfinished_orders_spec().has(row) }
  prove every row in @unfinished_orders_spec() { found.has(row) }
  prove found.strictly_sorted((a, b) => a.0 < b.0)
  prove @orders.entries().strictly_sorted((a, b) => a.0 < b.0)
  prove @unfinished_orders_spec().strictly_sorted((a, b) => a.0 < b.0)
  proof same_members_sorted(found, @unfinished_orders_spec(), (a, b) => a.0 < b.0)
  found
}

pub spec fn State.waiting_on_spec(self, order_id: Text) -> Int {
  @trucks.entries().count(((_, truck)) => truck.order == order_id)
}

pub fn State.waiting_on(self, order_id: Text) -> Int {
  claim result == @waiting_on_spec(order_id)

  @trucks.all().values().count(it => it.order == order_id)
}

// The same for every order at once. One that has no truck is left out.
pub fn State.waiting_by_order(self) -> Map<Text, Int> {
  claim every id: Text { (result.get(id) else 0) == @waiting_on_spec(id) }

  trucks = @trucks.all().to_list()
  var counts = Map<Text, Int>()
  for done, (_, truck) in trucks {
    invariant every id: Text {
      (counts.get(id) else 0) == trucks[..done].count(((_, it)) => it.order == id)
    }

    if truck.order is some(id) { counts.get_or_insert(id, 0) += 1 }
  }

  counts
}

// The spec of `Order.left`, which is given the count of waiting trucks.
pub spec fn State.order_left_spec(self, id: Text, order: Order) -> Int {
  order.quantity - order.loaded - @waiting_on_spec(id)
}

// No truck waits on an order that doesn't exist, either.
spec fn State.keeps_to_quantities(self) -> Bool {
  every id: Text {
    waiting = @waiting_on_spec(id)
    if @orders.row(id) is some(order) {
      order.loaded + waiting <= order.quantity
    } else {
      waiting == 0
    }
  }
}

// The containers in a stack, from the ground up.
pub spec fn State.held(self, code: Str) -> [Container] {
  if @stacks.row(code) is some(stack) { stack.containers } else { [] }
}

pub spec fn State.has_container(self, number: Str) -> Bool {
  any code: Text { @held(code).any(it => it.number == number) }
}

spec fn State.has_no_doubles(self) -> Bool {
  every code: Text {
    every other_code: Text {
      every tier, container in @held(code) {
        every other_tier, other in @held(other_code) {
          if container.number == other.number { code == other_code and tier == other_tier }
        }
      }
    }
  }
}

// Whether the stacks are as they were `before`, apart from what's in those that `codes` names.
pub spec fn State.differs_only_in(self, before: State, codes: [Text]) -> Bool {
  every code: Text {
    @stacks.row(code)?.limit == before.stacks.row(code)?.limit
      and (codes.has(code) or @stacks.row(code) == before.stacks.row(code))
  }
}

pub const database = saved_state.Database<State>.new()

// Users sign in with an email address that they've shown is theirs. Their session is in a cookie.
pub const store_options: saved_state.Options = saved_state.Options {
  members: members.Options {
    token_transport: :cookie,
    names: :confirmed_emails,
    // This lets one manager disable another who has left.
    top_role: Role.manager.rank(),
  },
}

pub State is saved_state.Stored {
  keeps_members = true
  keeps_jobs = true
  staff_role = Role.manager.rank()  // The lowest rank for an export that takes `Staff`.

  // This runs after every change, whichever mutation, job or sign-up made it. If a rule is broken,
  // nothing is saved, and the first such rule is logged. Each `enforce` lists its own file's rules,
  // which are proved as well as checked. The tests break each rule on purpose.
  fn rules(before: State, after: State, edit tx: saved_state.Tx) {
    only_own_name =
      after.names.all_changes(before.names, (member_id, _, _) => member_id == tx.user_id)
    tx.guard_rule(
      "only a manager can set someone else's name",
      only_own_name or tx.role >= Role.manager.rank(),
    )

    reader = private_rows.read_as(events.crew)
    depot_rules.enforce(before, after, edit tx)
    history_rules.enforce(before, after, edit tx, reader)
    order_rules.enforce(before, after, edit tx, reader)

    // No change takes an order's loads plus its waiting trucks past its quantity.
    proved require if before.keeps_to_quantities() { after.keeps_to_quantities() }

    // No change puts a container in two positions. This leaves out the yard's first stacks, since
    // the sample's numbers are random. The index and the invariants below check those.
    proved require if before.stacks.size() > 0 and before.has_no_doubles() {
      after.has_no_doubles()
    }
  }

  // These are also tested on all the saved rows when a new release starts.
  fn invariants(before: State, after: State, edit checks: saved_state.Checks) {
    no_repeats = after.stacks.all_changes(before.stacks, (_, _, new_stack) => {
      new_stack?.has_no_repeats() else true
    })

    checks.guard_rule("a container isn't in its stack twice", no_repeats)

    lines_exist = after.stacks.all_changes(before.stacks, (_, _, new_stack) => {
      new_stack?.containers.all(container => after.lines.has(container.kind.line)) else true
    })

    lines_stay = after.lines.all_changes(before.lines, (code, _, name) => {
      name is not none or not after.is_line_in_use(code)
    })

    checks.guard_rule("every container belongs to a listed line", lines_exist and lines_stay)

    checks.guard_rule(
      "an unfinished order's line is listed",
      order_rules.lines_are_listed(before, after),
    )

    checks.guard_rule(
      "a truck comes for its order's line and size",
      order_rules.trucks_match_their_orders(before, after),
    )

    checks.guard_rule(
      "an order's loads and waiting trucks don't exceed its quantity",
      order_rules.none_is_overdrawn(before, after),
    )
  }
}
