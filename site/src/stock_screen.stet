// The ready containers behind one of the board's cells.
import ../../share/containers { ContainerSize, Kind }
import ../../src/account
import ../../src/lines
import ../../src/yard
import ./check_in_forms { CheckInForm }
import ./drawing { ContainerLink, StackDrawing }
import ./shell { Shell }
import ./wording

const most_listed = 25

view StockScreen(line: Text, size: ContainerSize) at "/stock/{line}/{size}" in Shell {
  live me = await Server.account.me()
  live stacks = await Server.yard.stacks()
  live shipping_lines = await Server.lines.list()
  live kind = Kind { line, size }
  live name = wording.kind_name(@kind, @shipping_lines)
  live ready = @stacks
    .flat_map(it => it.containers)
    .filter(it => it.kind == @kind and it.mark.condition is :ready)
    .sorted_by(it => it.lifts)
  live easiest = @ready[..min(@ready.size, most_listed)]
  live lit = Set.of(@ready.map(it => it.number))

  <title>{@name}</title>
  <header>
    <hgroup>
      <h1>{@name}</h1>
      <p>
        "{@ready.size} ready, with the easiest to reach first"
        if @ready.size > most_listed { ". Only {most_listed} are listed here." }
      </p>
    </hgroup>
  </header>
  if @me.duties.has(:run_gate) {
    <CheckInForm shipping_lines={@shipping_lines} kind={@kind}/>
  }
  if @ready.is_empty() {
    <div class="empty">
      <p>"None is ready."</p>
      <a href="/yard?line={line}&size={size.name}">"Look for others in the yard"</a>
    </div>
    return
  }
  <div class="columns">
    <ol class="list stock">
      for placed in @easiest {
        <li>
          <div><ContainerLink number={placed.number}/><small>"Stack {placed.stack}"</small></div>
          <span class="tag ready" class.buried={placed.lifts > 0}>
            {wording.depth(placed.lifts)}
          </span>
        </li>
      }
    </ol>
    <div class="wide">
      <div class="piles">
        for stack in @stacks if @easiest.any(it => it.stack == stack.code) {
          <StackDrawing stack={stack} lit={@lit}/>
        }
      </div>
    </div>
  </div>
}
