// The conditions that `State.rules` puts on every change. `rank` is the role of whoever made it.
import ./roles
import ./stack { Container, Stack }
import ./state { State }

pub fn lifts_only_at_the_top(before: State, after: State) -> Bool {
  after.stacks.all_changes(before.stacks, (_, old_stack, new_stack) => {
    earlier = old_stack else return true
    new_stack is some(later) and later.follows_from(earlier)
  })
}

// A stack is never removed, or one that took its code would begin again from the same revisions.
pub fn revisions_rise(before: State, after: State) -> Bool {
  after.stacks.all_changes(before.stacks, (_, old_stack, new_stack) => {
    earlier = old_stack else return true
    new_stack is some(later) and later.revision > earlier.revision
  })
}

pub fn only_drivers_lift(before: State, after: State, rank: Int) -> Bool {
  roles.may(rank, :lift) or after.stacks.all_changes(before.stacks, (_, old_stack, new_stack) => {
    height_of(old_stack) == height_of(new_stack)
  })
}

fn height_of(stack: Stack?) -> Int { stack?.containers.size else 0 }

pub fn only_inspectors_mark(before: State, after: State, rank: Int) -> Bool {
  roles.may(rank, :inspect) or after.stacks.all_changes(before.stacks, (_, _, new_stack) => {
    later = new_stack else return true
    later.containers.all(container => is_unaltered(before, container))
  })
}

// Whether a container is just as it was before, or else is new to the yard and unchecked.
fn is_unaltered(before: State, container: Container) -> Bool {
  (_, stack) =
    before.stack_with(container.number) else return container.mark.condition is :unchecked
  stack.containers.has(container)
}

// A driver takes a truck off the list by loading it, which the history's new entry has to say.
pub fn only_clerks_check_in(before: State, after: State, rank: Int) -> Bool {
  is_lift = roles.may(rank, :lift) and after.history.size() > before.history.size()
  after.trucks.all_changes(before.trucks, (_, _, truck) => {
    roles.may(rank, :run_gate) or (truck is none and is_lift)
  })
}

// A load and a cancellation name a truck by its id alone, so they wouldn't notice an edit.
pub fn trucks_are_not_edited(before: State, after: State) -> Bool {
  after.trucks.all_changes(before.trucks, (_, old_truck, new_truck) => {
    old_truck is none or new_truck is none
  })
}

pub fn only_managers_set_up(before: State, after: State, rank: Int) -> Bool {
  is_manager = roles.may(rank, :manage)
  after.lines.all_changes(before.lines, (_, _, _) => is_manager)
    and after.stacks.all_new_values(before.stacks, stack => stack.limit, _ => is_manager)
}
