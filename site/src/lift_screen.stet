// Where a driver reports what they did with the top container of a stack.
import router
import widgets/tabs
import widgets/toasts
import ../../share/container_numbers { compact, spaced }
import ../../src/lifts
import ../../src/survey { ShownStack }
import ../../src/trucks
import ./drawing { StackDrawing }
import ./lift_forms { ExitForm, MoveForm, TruckForm }
import ./placing { lifted_from }
import ./reporting { ChangeWarning, reporter }
import ./shell { Shell }
import ./snapshot { Snapshot, as_seen }

table Destination | label: Str {
  stack           | "Onto a stack"
  truck           | "Onto a truck"
  out             | "Out of the yard"
}

// The address can hold two trucks' ids, so that each lasts through Back and a reload. `truck` is
// the one whose card the driver came from, and `ticked` is the one that they last ticked
// themselves. A tick can't replace `truck`, since that also says where they go afterwards.
view LiftScreen(
  typed: Text,
  edit to: Destination = :stack,
  truck: Text? = none,
  edit ticked: Text? = none,
) at "/yard/lift/{typed}" in Shell {
  live number = compact(typed)
  live current = await Server.lifts.stacks()
  live waiting = await Server.trucks.waiting()
  var snapshot = Snapshot(@current)
  live chosen_truck = @ticked else truck
  live way_back: Href = if truck is none { "/yard" } else { "/trucks" }
  live reports = reporter(on.reload: load_again())

  fn load_again() {
    @snapshot.load_again(@current, leaving: lifted_from(@current, @number)?.leaving)
  }

  fn finish(news: Str) {
    toasts.show("{spaced(@number)} {news}.", kind: :success)
    router.replace(@way_back)
  }

  <title>"Lift {spaced(@number)}"</title>
  <h1>"Lift {spaced(@number)}"</h1>
  if @snapshot.stacks.first_where(stack => stack.containers.any(it => it.number == @number))
      is some(source) {
    <div class="lifting">
      <div class="close-up"><StackDrawing stack={source} lit={Set.of([@number])}/></div>
      <div class="stack">
        <ChangeWarning seen={as_seen(source)} current={@current} on.reload={load_again()}/>
        if source.containers.last() is some(top) and top.number == @number {
          takers = @waiting.filter(it => it.wants == top.kind and top.mark.condition is :ready)
          <tabs.Tabs
            id="destination"
            aria-label="Where it goes"
            items={Destination.all}
            selected={@to}
            on.select={@to = value}
          >
            view label(destination) { {destination.label} }
          </tabs.Tabs>
          <tabs.Panel id="destination">
            match @to {
              :stack => <MoveForm
                top={top}
                source={source}
                snapshot={@snapshot}
                current={@current}
                on.choose={@snapshot.choose(value, leaving: source.code)}
                reports={@reports}
                on.done={finish(value)}
              />
              :truck => <TruckForm
                top={top}
                source={source}
                waiting={takers}
                ticked={@chosen_truck}
                on.tick={@ticked = value}
                reports={@reports}
                on.done={finish(value)}
              />
              :out => <ExitForm
                top={top}
                source={source}
                has_truck={not takers.is_empty()}
                on.choose_truck={@to = :truck}
                reports={@reports}
                on.done={finish(value)}
              />
            }
          </tabs.Panel>
        } else {
          <Buried source={source}/>
        }
      </div>
    </div>
  } else {
    <p class="empty">"This container isn't in the yard."</p>
  }
}

view Buried(source: ShownStack) {
  top = source.containers.last() else return

  <p class="alert">"It isn't on top of its stack, so it can't be lifted yet."</p>
  <p>
    <a class="button primary" href="/yard/lift/{top.number}">"Lift {spaced(top.number)} first"</a>
  </p>
}
