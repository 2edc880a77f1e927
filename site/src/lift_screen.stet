// Where a driver reports what they did with the top container of a stack.
import router
import widgets/tabs
import widgets/toasts
import ../../share/container_numbers { spaced }
import ../../src/lifts
import ../../src/survey { ShownStack }
import ./drawing { StackDrawing }
import ./lift_forms { ExitForm, MoveForm }
import ./shell { Shell }
import ./stack_picker { ChangeWarning }

table Destination | label: Str {
  stack           | "Onto another stack"
  out             | "Out of the yard"
}

view LiftScreen(number: Text, edit to: Destination = :stack) at "/yard/lift/{number}" in Shell {
  live current = await Server.lifts.stacks()

  // The drawing holds still, so the report is about the stacks that the driver saw.
  var loaded = @current

  fn finish(news: Str) {
    toasts.show("{spaced(number)} {news}.", kind: :success)
    router.replace("/yard")
  }

  <title>"Lift {spaced(number)}"</title>
  <h1>"Lift {spaced(number)}"</h1>
  if @loaded.first_where(stack => stack.containers.any(it => it.number == number)) is some(source) {
    <div class="lifting">
      <div class="close-up"><StackDrawing stack={source} lit={Set.of([number])}/></div>
      <div class="stack">
        <ChangeWarning loaded={source} current={@current} on.reload={@loaded = @current}/>
        if source.containers.last() is some(top) and top.number == number {
          <tabs.Tabs
            id="destination"
            aria-label="Where it goes"
            items={Destination.all}
            selected={@to}
            on.select={@to = value}
          >
            view label(destination) { {destination.label} }
          </tabs.Tabs>
          <tabs.Panel id="destination">
            match @to {
              :stack => <MoveForm
                top={top}
                source={source}
                loaded={@loaded}
                current={@current}
                on.reload={@loaded = @current}
                on.done={finish(value)}
              />
              :out => <ExitForm
                top={top}
                source={source}
                on.reload={@loaded = @current}
                on.done={finish(value)}
              />
            }
          </tabs.Panel>
        } else {
          <Buried source={source}/>
        }
      </div>
    </div>
  } else {
    <p class="empty">"This container isn't in the yard."</p>
  }
}

view Buried(source: ShownStack) {
  top = source.containers.last() else return

  <p class="alert">"It isn't on top of its stack, so it can't be lifted yet."</p>
  <p>
    <a class="button primary" href="/yard/lift/{top.number}">"Lift {spaced(top.number)} first"</a>
  </p>
}
