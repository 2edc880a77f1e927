// Every stack, with a search that lights up the containers that match.
import icons { Icon }
import ../../share/container_numbers { compact }
import ../../share/containers { Condition, ContainerSize }
import ../../src/account
import ../../src/lines
import ../../src/yard
import ./drawing { Blocks, Legend, StackDrawing }
import ./first_steps { FirstSteps }
import ./kind_fields { LineOptions, SizeOptions }
import ./shell { Shell }

view YardScreen(
  edit number: Text = "",
  edit line: Text = "",
  edit size: ContainerSize? = none,
  edit condition: Condition? = none,
) at "/yard" in Shell {
  live me = await Server.account.me()
  live stacks = await Server.yard.stacks()
  live shipping_lines = await Server.lines.list()
  live everything = @stacks.flat_map(it => it.containers)
  live digits = compact(@number)
  live is_searching = @digits != "" or @line != "" or @size is not none or @condition is not none
  live found = @everything.filter(it => {
    it.number.contains(@digits)
      and (@line == "" or @line == it.kind.line)
      and (@size is none or @size == it.kind.size)
      and (@condition is none or @condition == it.mark.condition)
  })

  live lit = Set.of(@found.map(it => it.number))
  live shown =
    @stacks.filter(stack => not @is_searching or stack.containers.any(it => @lit.has(it.number)))

  <title>"Yard"</title>
  <header>
    <hgroup>
      <h1>"Yard"</h1>
      <p role="status">
        if @is_searching { "{@found.size} of " }
        "{@everything.size.with_noun("container", "containers")}, in {@shown.size.with_noun("stack", "stacks")}"
      </p>
    </hgroup>
    if @me.duties.has(:lift) and not @stacks.is_empty() {
      <a class="button primary" href="/yard/arrival"><Icon name={icons.plus}/>"New arrival"</a>
    }
  </header>
  if @stacks.is_empty() {
    <FirstSteps/>
    return
  }
  <div class="filters" role="search">
    <input type="search" aria-label="Number" placeholder="Find a number" value={edit @number}/>
    <select aria-label="Line" value={edit @line}>
      <option value="">"Any line"</option>
      <LineOptions shipping_lines={@shipping_lines}/>
    </select>
    <select aria-label="Size" value={edit @size}>
      <option value="">"Any size"</option>
      <SizeOptions/>
    </select>
    <select aria-label="Mark" value={edit @condition}>
      <option value="">"Any mark"</option>
      for choice in Condition.all { <option value={choice.name}>{choice.label}</option> }
    </select>
  </div>
  <Legend/>
  if @shown.is_empty() { <p class="empty">"No container in the yard matches."</p> }
  <Blocks stacks={@shown}>
    view stack(stack) {
      <StackDrawing stack={stack} lit={@lit}>
        if @me.duties.has(:lift) and stack.containers.last() is some(top) {
          <a
            class="button small"
            href="/yard/lift/{top.number}"
            aria-label="Lift from {stack.code}"
          >
            <Icon name={icons.arrow_up_from_line}/>"Lift"
          </a>
        }
      </StackDrawing>
    }
  </Blocks>
}
