// The rules that `State.rules` puts on the history. A change that moves or alters a container
// adds one entry, and that entry is true and leaves nothing out. These don't call the methods that
// the mutations use, or one slip would be in both.
import server/private_rows { Reader }
import server/saved_state { Tx }
import ./events { Event, TruckLoad }
import ./stack { Container, Mark, Stack }
import ./state { State }

pub fn enforce(before: State, after: State, edit tx: Tx, reader: Reader) {
  kept_fixed = tx.keeps_rule("the history is never altered", is_fixed(before, after))
  proved require kept_fixed

  kept_recorded = tx.keeps_rule(
    "every lift and every mark adds one entry to the history",
    is_recorded(before, after),
  )
  proved require kept_recorded

  kept_signed = tx.keeps_rule(
    "an entry says who made the change, and when",
    is_signed(before, after, reader, tx.user_id, tx.now),
  )
  proved require kept_signed

  kept_true = tx.keeps_rule("an entry says what happened", is_true(before, after, reader))
  proved require kept_true

  kept_complete = tx.keeps_rule("an entry leaves nothing out", is_complete(before, after, reader))
  proved require kept_complete

  kept_truck_named = tx.keeps_rule(
    "a release names a truck, if one is waiting for that line and size",
    names_the_truck(before, after, reader),
  )
  proved require kept_truck_named

  kept_ready_as_passed = tx.keeps_rule(
    "a container is ready only under the line and size that it was passed as",
    is_ready_only_as_passed(before, after, reader),
  )
  proved require kept_ready_as_passed
}

// Whether `holds` is true of each entry that a change writes. One that can't be read fails.
pub fn all_new_entries(
  before: State,
  after: State,
  reader: Reader,
  holds: fn(Event) -> Bool,
) -> Bool {
  after.history.all_changes(before.history, (_, _, stored) => {
    entry = stored else return true
    entry.read(reader) is some(event) and holds(event)
  })
}

fn is_fixed(before: State, after: State) -> Bool {
  after.history.all_old_rows(before.history, _ => false)
}

// The yard's first stacks are left out, since the sample's come already filled.
fn is_recorded(before: State, after: State) -> Bool {
  added = Int(after.history.size()) - before.history.size()
  if added != 0 { return added == 1 }
  before.stacks.size() == 0
    or after.stacks.all_changes(before.stacks, (_, old_stack, new_stack) => {
      contents(old_stack) == contents(new_stack)
    })
}

fn is_signed(before: State, after: State, reader: Reader, user_id: Str, now: Moment) -> Bool {
  all_new_entries(before, after, reader, event => event.user_id == user_id and event.at == now)
}

fn is_true(before: State, after: State, reader: Reader) -> Bool {
  all_new_entries(before, after, reader, event => has_happened(event, before, after))
}

fn is_complete(before: State, after: State, reader: Reader) -> Bool {
  all_new_entries(before, after, reader, event => {
    after.stacks.all_changes(before.stacks, (code, _, _) => is_about(event, code, before))
      and after.trucks.all_changes(
        before.trucks,
        (_, _, _) => event.happening.as_load() is not none,
      )
  })
}

// A truck that stayed on the list after it was loaded would be given a second container. `is_true`
// has a load take its truck off, so this only has to rule out the other way to release one.
fn names_the_truck(before: State, after: State, reader: Reader) -> Bool {
  all_new_entries(before, after, reader, event => {
    event.happening is not :left(_, :released) or not before.has_truck_for(event.kind)
  })
}

// A container is ready only if it already was, with that line and size, or is just being passed.
fn is_ready_only_as_passed(before: State, after: State, reader: Reader) -> Bool {
  all_new_entries(before, after, reader, event => {
    after.stacks.all_changes(before.stacks, (code, _, new_stack) => {
      contents(new_stack)
        .all(it => it.mark.condition is not :ready or was_passed(it, code, event, before))
    })
  })
}

fn was_passed(container: Container, code: Str, event: Event, before: State) -> Bool {
  earlier = contents(before.stacks.get(code))
  earlier.has(container) or match event.happening {
    :moved(from, _) => contents(before.stacks.get(from)).has(container)
    :marked(:ready, _) => event.number == container.number
      and earlier.any(it => it.number == container.number and it.kind == container.kind)
    else => false
  }
}

fn is_about(event: Event, code: Str, before: State) -> Bool {
  match event.happening {
    :arrived(named) | :left(named, _) => code == named
    :moved(from, onto) => code == from or code == onto
    :marked(_, _) | :corrected(_) | :corrected_and_unchecked(_) =>
      before.stack_with(event.number) is some((own, _)) and code == own
    else => event.happening.as_load() is some(load) and code == load.from
  }
}

fn has_happened(event: Event, before: State, after: State) -> Bool {
  Event { number, kind, at, .. } = event
  match event.happening {
    :arrived(onto) => {
      mark = Mark { condition: :unchecked, note: "", at }
      was_set_down(Container { number, kind, mark, arrived: at }, onto, before, after)
    }
    :moved(from, onto) =>
      lifted(event, from, before, after) is some(top) and was_set_down(top, onto, before, after)
    :left(from, exit) => lifted(event, from, before, after) is some(top)
      and (exit is not :released or top.mark.condition is :ready)
    :marked(condition, note) => updated(event, before, after) is some((was, now))
      and now == Container { ..was, mark: Mark { condition, note, at } }
    :corrected(old_kind) => updated(event, before, after) is some((was, now))
      and was == Container { ..now, kind: old_kind }
      and old_kind != kind
    :corrected_and_unchecked(old_kind) => updated(event, before, after) is some((was, now))
      and now == Container { ..was, kind, mark: Mark { ..was.mark, condition: :unchecked, at } }
      and was.mark.condition is :ready
      and was.kind == old_kind
      and old_kind != kind
    else => event.happening.as_load() is some(load) and was_loaded(event, load, before, after)
  }
}

fn was_loaded(event: Event, load: TruckLoad, before: State, after: State) -> Bool {
  lifted(event, load.from, before, after)?.mark.condition == :ready
    and after.trucks.size() + 1 == before.trucks.size()
    and after.trucks.all_changes(before.trucks, (_, old_truck, new_truck) => {
      old_truck is some(truck)
        and truck.plate == load.plate
        and truck.wants == event.kind
        and truck.order == load.order_id
        and new_truck is none
    })
}

fn was_set_down(container: Container, onto: Str, before: State, after: State) -> Bool {
  contents(after.stacks.get(onto)) == contents(before.stacks.get(onto)) + [container]
}

// Returns the entry's container, if it was on top and is all that the stack has lost.
fn lifted(event: Event, from: Str, before: State, after: State) -> Container? {
  earlier = contents(before.stacks.get(from))
  top = try earlier.last()
  is_named = top.number == event.number and top.kind == event.kind
  if is_named and contents(after.stacks.get(from)) + [top] == earlier { top } else { none }
}

// Returns the entry's container as it was and as it is, if the rest of its stack is unchanged.
fn updated(event: Event, before: State, after: State) -> (Container, Container)? {
  (code, stack) = try before.stack_with(event.number)
  (earlier, later) = (stack.containers, contents(after.stacks.get(code)))
  tier = try earlier.find_where(it => it.number == event.number)
  now = try later.get(tier)
  is_alone = later[..tier] == earlier[..tier] and later[tier + 1..] == earlier[tier + 1..]
  if is_alone and now.kind == event.kind { (earlier[tier], now) } else { none }
}

fn contents(stack: Stack?) -> List<Container> { stack?.containers else [] }
