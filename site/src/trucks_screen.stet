// The trucks that are waiting, which the clerk adds to and the drivers work through.
import icons { Icon }
import widgets/dialog
import widgets/relative_time { RelativeTime }
import ../../src/account
import ../../src/lines { Line }
import ../../src/roles { Duty }
import ../../src/trucks { WaitingTruck }
import ./check_in_forms { CheckInForm }
import ./drawing { ContainerLink, StackDrawing }
import ./shell { Shell }
import ./wording

view TrucksScreen() at "/trucks" in Shell {
  live me = await Server.account.me()
  live shipping_lines = await Server.lines.list()
  live waiting = await Server.trucks.waiting()
  live by_pick = Map.of(@waiting.filter_map(it => some((try it.suggested?.number, it))), it => it)

  <title>"Trucks"</title>
  <hgroup>
    <h1>"Trucks"</h1>
    <p>"{@waiting.size} waiting, in the order that they came"</p>
  </hgroup>
  if @me.duties.has(:run_gate) { <CheckInForm shipping_lines={@shipping_lines}/> }
  if @waiting.is_empty() {
    <p class="empty">"Trucks appear here when the gate clerk checks them in."</p>
  }
  <ol class="trucks" tabindex="-1">
    for truck in @waiting {
      <TruckCard
        truck={truck}
        first={first_to_load(truck, @by_pick)}
        shipping_lines={@shipping_lines}
        duties={@me.duties}
      />
    }
  </ol>
}

// The truck whose pick is on top of this one's stack, which may be this one.
fn first_to_load(truck: WaitingTruck, by_pick: Map<Text, WaitingTruck>) -> WaitingTruck? {
  top = try truck.stack?.containers.last()
  by_pick.get(top.number)
}

view TruckCard(
  truck: WaitingTruck,
  first: WaitingTruck?,
  shipping_lines: List<Line>,
  duties: List<Duty>,
) {
  <li class="card">
    <div class="stack">
      <div class="two-lines">
        <h2><Icon name={icons.truck}/>{truck.plate}</h2>
        if wording.order_name(truck.order) is some(order) { <p class="reference">{order}</p> }
        <p class="wants">{wording.kind_name(truck.wants, shipping_lines)}</p>
        <small>"Checked in " <RelativeTime at={truck.since} is_past={true}/></small>
      </div>
      if truck.suggested is some(placed) {
        <p class="row">
          <ContainerLink number={placed.number}/>
          <span class="tag ready" class.buried={placed.lifts > 0}>
            {wording.depth(placed.lifts)}
          </span>
        </p>
      } else {
        <p class="alert warning">"No ready container is left for it."</p>
        <a href="/yard?line={truck.wants.line}&size={truck.wants.size.name}&condition=unchecked">
          "Look for one to inspect"
        </a>
      }
      <div class="row">
        if duties.has(:lift) { <NextLift truck={truck} first={first}/> }
        if duties.has(:run_gate) { <CancelButton truck={truck}/> }
      </div>
    </div>
    if truck.stack is some(stack) and truck.suggested is some(placed) {
      <StackDrawing stack={stack} lit={Set.of([placed.number])}/>
    }
  </li>
}

view NextLift(truck: WaitingTruck, first: WaitingTruck?) {
  top = truck.stack?.containers.last() else return

  if top.number == truck.suggested?.number {
    <a
      class="button primary"
      aria-label="Load {truck.plate}"
      href="/yard/lift/{top.number}?to=truck&truck={truck.id}"
    >
      "Load"
    </a>
  } else if first is some(other) {
    <a class="button" href="/yard/lift/{top.number}?to=truck&truck={other.id}">
      "Load {other.plate} first"
    </a>
  } else {
    <a
      class="button primary"
      aria-label="Dig for {truck.plate}"
      href="/yard/lift/{top.number}?truck={truck.id}"
    >
      "Dig"
    </a>
  }
}

view CancelButton(truck: WaitingTruck) {
  <button
    aria-label="Cancel {truck.plate}"
    on.click={
      order = wording.order_name(truck.order).map(it => " ({it})") else ""
      question = "Take {truck.plate}{order} off the list?"
      if await dialog.confirm(
        question,
        accept: "Take it off",
        decline: "Keep it",
        is_destructive: true,
      ) {
        await Server.trucks.cancel(truck.id)
      }
    }
  >
    "Cancel"
  </button>
}
