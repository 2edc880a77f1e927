// One container: where it lies, and what's known about it.
import icons { Icon }
import widgets/relative_time { RelativeTime }
import ../../share/container_numbers { compact, spaced }
import ../../src/account
import ../../src/inspections { Marked }
import ../../src/lines { Line }
import ../../src/survey { Placed }
import ../../src/yard
import ./drawing { StackDrawing }
import ./history_screen { ContainerHistory }
import ./inspection_forms { KindForm, MarkForm }
import ./shell { Shell }
import ./wording

view ContainerScreen(typed: Text) at "/containers/{typed}" in Shell {
  live number = compact(typed)
  live me = await Server.account.me()
  live shipping_lines = await Server.lines.list()
  live stack = await Server.yard.stack_with(compact(typed))
  live placed = @stack?.containers.first_where(it => it.number == @number)

  <title>{spaced(@number)}</title>
  <header>
    <h1>{spaced(@number)}</h1>
    if @me.duties.has(:lift) and @placed?.lifts == 0 {
      <a class="button" href="/yard/lift/{@number}">
        <Icon name={icons.arrow_up_from_line}/>"Lift it"
      </a>
    }
  </header>
  if @stack is some(stack) and @placed is some(placed) {
    <div class="close-up">
      <StackDrawing stack={stack} lit={Set.of([@number])}/>
      <Facts placed={placed} shipping_lines={@shipping_lines}/>
      if @me.duties.has(:inspect) {
        <div class="card stack">
          <MarkForm marked={Marked { number: @number, kind: placed.kind, mark: placed.mark }}/>
          <KindForm placed={placed} shipping_lines={@shipping_lines}/>
        </div>
      }
    </div>
  } else {
    <p class="empty">"This container isn't in the yard."</p>
  }
  if @me.duties.has(:read_history) { <ContainerHistory number={@number}/> }
}

view Facts(placed: Placed, shipping_lines: List<Line>) {
  live condition = placed.mark.condition

  <dl class="facts">
    <dt>"Mark"</dt>
    <dd>
      <span class="tag {@condition.name}" class.buried={placed.lifts > 0}>{@condition.label}</span>
      " {placed.mark.note}"
    </dd>
    <dt>"Line and size"</dt>
    <dd>{wording.kind_name(placed.kind, shipping_lines)}</dd>
    <dt>"Position"</dt>
    <dd>"Stack {placed.stack}, {wording.depth(placed.lifts)}"</dd>
    <dt>"Ready beneath it"</dt>
    <dd>"{placed.ready_below}"</dd>
    <dt>"Arrived"</dt>
    <dd><RelativeTime at={placed.arrived} is_past={true}/></dd>
  </dl>
}
