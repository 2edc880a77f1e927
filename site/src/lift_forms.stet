// The reports that a driver can make about `top`, which is on top of `source`. Each gives
// `on.done` the end of a sentence about it.
import ../../share/containers { Exit }
import ../../src/lifts
import ../../src/survey { Placed, ShownStack }
import ../../src/trucks { WaitingTruck }
import ./placing { lifted_from }
import ./reporting { ReportBar, reporter }
import ./snapshot { Snapshot, as_seen }
import ./stack_picker { StackPicker }
import ./wording

pub view MoveForm(
  top: Placed,
  source: ShownStack,
  snapshot: Snapshot,
  current: List<ShownStack>,
  reports: reporter,
  on.choose: ShownStack,
  on.done: Text,
) {
  live others = snapshot.stacks.filter(it => it.code != source.code)

  <form
    class="lift"
    on.submit={
      onto = snapshot.target?.onto else return
      await Server.lifts.move(top.number, as_seen(source), onto) catch refusal {
        await reports.refuse(refusal)
      }

      await on.done("is on {onto.code}")
    }
  >
    <StackPicker
      stacks={@others}
      current={current}
      lifted={lifted_from(current, top.number)}
      chosen={snapshot.target?.onto.code}
      on.choose={on.choose(value)}
    />
    <ReportBar
      target={snapshot.target}
      current={current}
      reports={reports}
      lead="{source.code} →"
      button="Report the move"
    />
  </form>
}

// `waiting` are the trucks that could take it, and `ticked` is a truck's id. If that truck isn't
// among them, none is ticked.
pub view TruckForm(
  top: Placed,
  source: ShownStack,
  waiting: List<WaitingTruck>,
  ticked: Text?,
  reports: reporter,
  on.tick: Text,
  on.done: Text,
) {
  fn report(truck_id: Text) {
    truck = waiting.first_where(it => it.id == truck_id) else panic("only these are offered")
    await Server.lifts.load_truck(top.number, as_seen(source), truck.id) catch refusal {
      await reports.refuse(refusal)
    }

    await on.done("has been released onto {truck.plate}")
  }

  if waiting.is_empty() {
    <p class="empty">"No waiting truck can take this container."</p>
    return
  }

  // Neither the page nor the browser may put back a tick that it remembers.
  // allow(unchecked-edit): The ticked truck is the driver's choice, and replaces nothing.
  <form data-never-store="" autocomplete="off" on.submit={await report(form)}>
    <fieldset name="truck_id" class="choices one-a-line">
      <legend>"Which truck?"</legend>
      for truck in waiting {
        <label>
          <input
            type="radio"
            name="truck_id"
            value={truck.id}
            checked={truck.id == ticked}
            on.change={on.tick(truck.id)}
            required
          />
          <span>
            {truck.plate}
            if wording.order_name(truck.order) is some(order) {
              " " <span class="reference">{order}</span>
            }
          </span>
        </label>
      }
    </fieldset>
    <button class="primary" disabled={reports.is_paused}>"Report it loaded"</button>
  </form>
}

// `has_truck` is whether a truck that could take it is waiting.
pub view ExitForm(
  top: Placed,
  source: ShownStack,
  has_truck: Bool,
  reports: reporter,
  on.choose_truck,
  on.done: Text,
) {
  live is_ready = top.mark.condition is :ready
  live can_release = @is_ready and not has_truck

  <form
    on.submit={
      await Server.lifts.take_off(top.number, as_seen(source), form) catch refusal {
        // A release is also refused if a truck has just come for that line and size. This form no
        // longer offers it then, so the driver has to decide afresh, and is shown the yard as it
        // is now. A refused load or arrival only needs another tick or number, so those hold still.
        await reports.refuse(refusal, reload_anyway: refusal.kind is :invalid)
      }

      await on.done("has left the yard")
    }
  >
    <fieldset name="exit" class="choices one-a-line">
      <legend>"Why is it leaving?"</legend>
      for exit in Exit.all if @can_release or exit is not :released {
        <label><input type="radio" name="exit" value={exit.name} required/>{exit.label}</label>
      }
    </fieldset>
    if not @is_ready {
      <p class="muted">"It's {top.mark.condition.name}, so it can't be released."</p>
    } else if has_truck {
      <p class="alert" role="status">
        <span>
          "A truck is waiting for {top.kind.label()}, so a release has to name its truck. If yours isn't listed, have the clerk check it in. "
          <button type="button" class="link" on.click={on.choose_truck()}>"Load a truck"</button>
        </span>
      </p>
    }
    <button class="primary" disabled={reports.is_paused}>"Report that it left"</button>
  </form>
}
