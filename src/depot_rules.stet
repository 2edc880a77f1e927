// The rules on stacks, trucks and the setup, which `State.rules` puts on every change. `rank` is
// the role of whoever made it.
import server/saved_state { Tx }
import ./roles
import ./stack { Container, Stack }
import ./state { State }

pub fn enforce(before: State, after: State, edit tx: Tx) {
  kept_to_the_top = tx.keeps_rule(
    "a container leaves only from the top of its stack",
    lifts_only_at_the_top(before, after),
  )
  proved require kept_to_the_top

  kept_revisions_rising =
    tx.keeps_rule("every change to a stack can be noticed", revisions_rise(before, after))
  proved require kept_revisions_rising

  kept_lifts_to_drivers =
    tx.keeps_rule("only a driver reports a lift", only_drivers_lift(before, after, tx.role))
  proved require kept_lifts_to_drivers

  kept_marks_to_inspectors = tx.keeps_rule(
    "only an inspector marks or corrects a container",
    only_inspectors_mark(before, after, tx.role),
  )
  proved require kept_marks_to_inspectors

  kept_check_ins_to_clerks =
    tx.keeps_rule("only the clerk checks a truck in", only_clerks_check_in(before, after, tx.role))
  proved require kept_check_ins_to_clerks

  kept_trucks_unedited =
    tx.keeps_rule("a waiting truck isn't edited", trucks_are_not_edited(before, after))
  proved require kept_trucks_unedited

  kept_setup_to_managers = tx.keeps_rule(
    "only a manager sets up lines and stacks",
    only_managers_set_up(before, after, tx.role),
  )
  proved require kept_setup_to_managers
}

fn lifts_only_at_the_top(before: State, after: State) -> Bool {
  after.stacks.all_changes(before.stacks, (_, old_stack, new_stack) => {
    earlier = old_stack else return true
    new_stack is some(later) and later.follows_from(earlier)
  })
}

// A stack is never removed, or one that took its code would begin again from the same revisions.
fn revisions_rise(before: State, after: State) -> Bool {
  after.stacks.all_changes(before.stacks, (_, old_stack, new_stack) => {
    earlier = old_stack else return true
    new_stack is some(later) and later.revision > earlier.revision
  })
}

fn only_drivers_lift(before: State, after: State, rank: Int) -> Bool {
  roles.may(rank, :lift) or after.stacks.all_changes(before.stacks, (_, old_stack, new_stack) => {
    height_of(old_stack) == height_of(new_stack)
  })
}

fn height_of(stack: Stack?) -> Int { stack?.containers.size else 0 }

fn only_inspectors_mark(before: State, after: State, rank: Int) -> Bool {
  roles.may(rank, :inspect) or after.stacks.all_changes(before.stacks, (_, _, new_stack) => {
    later = new_stack else return true
    later.containers.all(container => is_unaltered(before, container))
  })
}

// Whether a container is just as it was before, or else is new to the yard and unchecked.
fn is_unaltered(before: State, container: Container) -> Bool {
  (_, stack) =
    before.stack_with(container.number) else return container.mark.condition is :unchecked
  stack.containers.has(container)
}

// A driver takes a truck off the list by loading it, which the history's new entry has to say.
fn only_clerks_check_in(before: State, after: State, rank: Int) -> Bool {
  is_lift = roles.may(rank, :lift) and after.history.size() > before.history.size()
  after.trucks.all_changes(before.trucks, (_, _, truck) => {
    roles.may(rank, :run_gate) or (truck is none and is_lift)
  })
}

// A load and a cancellation name a truck by its id alone, so they wouldn't notice an edit.
fn trucks_are_not_edited(before: State, after: State) -> Bool {
  after.trucks.all_changes(before.trucks, (_, old_truck, new_truck) => {
    old_truck is none or new_truck is none
  })
}

fn only_managers_set_up(before: State, after: State, rank: Int) -> Bool {
  is_manager = roles.may(rank, :manage)
  after.lines.all_changes(before.lines, (_, _, _) => is_manager)
    and after.stacks.all_new_values(before.stacks, stack => stack.limit, _ => is_manager)
}
