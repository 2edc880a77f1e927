// The reports that a driver can make about `top`, which is on top of `source`. Each gives
// `on.done` the end of a sentence about it.
import ../../share/containers { Exit }
import ../../src/lifts
import ../../src/survey { Placed, ShownStack }
import ../../src/trucks { WaitingTruck }
import ./pauses { report_pause }
import ./placing { Snapshot, as_seen, lifted_from }
import ./stack_picker { ChangeWarning, StackPicker, burying }
import ./wording

pub view MoveForm(
  top: Placed,
  source: ShownStack,
  loaded: Snapshot,
  current: List<ShownStack>,
  pause: report_pause,
  on.choose: ShownStack,
  on.reload,
  on.done: Text,
) {
  live others = loaded.stacks.filter(it => it.code != source.code)

  <form
    class="lift"
    on.submit={
      onto = loaded.target?.onto else return
      await Server.lifts.move(top.number, as_seen(source), onto) catch refusal {
        if refusal.code == "stack_changed" {
          pause.start()
          await on.reload()
        }

        fail refusal
      }

      await on.done("is on {onto.code}")
    }
  >
    <StackPicker
      stacks={@others}
      current={current}
      lifted={lifted_from(current, top.number)}
      chosen={loaded.target?.onto.code}
      on.choose={on.choose(value)}
    />
    <div class="report-bar">
      if loaded.target is some(target) {
        <ChangeWarning loaded={target.onto} current={current} on.reload={on.reload()}/>
        <p><b>"{source.code} → {target.onto.code}"</b> ", which {burying(target.shown)}"</p>
      } else {
        <p class="muted">"Tap the stack that it goes on."</p>
      }
      <button class="primary" disabled={loaded.target is none or pause.is_on}>
        "Report the move"
      </button>
    </div>
  </form>
}

// `waiting` are the trucks that could take it, and `ticked` is a truck's id. If that truck isn't
// among them, none is ticked.
pub view TruckForm(
  top: Placed,
  source: ShownStack,
  waiting: List<WaitingTruck>,
  ticked: Text?,
  pause: report_pause,
  on.tick: Text,
  on.reload,
  on.done: Text,
) {
  fn report(truck_id: Text) {
    truck = waiting.first_where(it => it.id == truck_id) else panic("only these are offered")
    await Server.lifts.load_truck(top.number, as_seen(source), truck.id) catch refusal {
      if refusal.code == "stack_changed" {
        pause.start()
        await on.reload()
      }

      fail refusal
    }

    await on.done("has been released onto {truck.plate}")
  }

  if waiting.is_empty() {
    <p class="empty">"No waiting truck can take this container."</p>
    return
  }

  // Neither the page nor the browser may put back a tick that it remembers.
  // allow(unchecked-edit): The ticked truck is the driver's choice, and replaces nothing.
  <form data-never-store="" autocomplete="off" on.submit={await report(form)}>
    <fieldset name="truck_id" class="choices one-a-line">
      <legend>"Which truck?"</legend>
      for truck in waiting {
        <label>
          <input
            type="radio"
            name="truck_id"
            value={truck.id}
            checked={truck.id == ticked}
            on.change={on.tick(truck.id)}
            required
          />
          <span>
            {truck.plate}
            if wording.order_name(truck.order) is some(order) {
              " " <span class="reference">{order}</span>
            }
          </span>
        </label>
      }
    </fieldset>
    <button class="primary" disabled={pause.is_on}>"Report it loaded"</button>
  </form>
}

// `has_truck` is whether a truck that could take it is waiting.
pub view ExitForm(
  top: Placed,
  source: ShownStack,
  has_truck: Bool,
  pause: report_pause,
  on.choose_truck,
  on.reload,
  on.done: Text,
) {
  live is_ready = top.mark.condition is :ready
  live can_release = @is_ready and not has_truck

  <form
    on.submit={
      await Server.lifts.take_off(top.number, as_seen(source), form) catch refusal {
        if refusal.code == "stack_changed" { pause.start() }
        if refusal.kind is :invalid { await on.reload() }
        fail refusal
      }

      await on.done("has left the yard")
    }
  >
    <fieldset name="exit" class="choices one-a-line">
      <legend>"Why is it leaving?"</legend>
      for exit in Exit.all if @can_release or exit is not :released {
        <label><input type="radio" name="exit" value={exit.name} required/>{exit.label}</label>
      }
    </fieldset>
    if not @is_ready {
      <p class="muted">"It's {top.mark.condition.name}, so it can't be released."</p>
    } else if has_truck {
      <p class="alert" role="status">
        <span>
          "A truck is waiting for {top.kind.label()}, so a release has to name its truck. If yours isn't listed, have the clerk check it in. "
          <button type="button" class="link" on.click={on.choose_truck()}>"Load a truck"</button>
        </span>
      </p>
    }
    <button class="primary" disabled={pause.is_on}>"Report that it left"</button>
  </form>
}
