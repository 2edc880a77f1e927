// Draws the stacks from the side, as a driver sees them.
import icons { Icon }
import widgets/tabs
import ../../share/container_numbers { spaced }
import ../../share/containers { Condition }
import ../../src/survey { Placed, ShownStack }
import ./wording

// More stacks than this are slow to draw and to scroll through, so they're shown a block at a time.
const most_at_once = 60

// Draws each stack with `stack`, grouped by block. The stacks are in order of their codes.
pub view Blocks(stacks: List<ShownStack>, stack: view(ShownStack)) {
  var chosen = ""
  live blocks = Set.of(stacks.map(it => Text(it.code.first_bytes(1)))).keys()
  live open_block = @blocks.first_where(it => it == @chosen) else @blocks.first() else ""

  if stacks.size > most_at_once {
    <tabs.Tabs
      id="blocks"
      aria-label="Blocks"
      items={@blocks}
      selected={@open_block}
      on.select={@chosen = value}
    >
      view label(block) { "Block {block}" }
    </tabs.Tabs>
    <tabs.Panel id="blocks" class="piles">
      for shown in stacks if shown.code.starts_with(@open_block) { stack(shown) }
    </tabs.Panel>
    return
  }
  for block in @blocks {
    <section class="block">
      <h2>"Block {block}"</h2>
      <div class="piles">
        for shown in stacks if shown.code.starts_with(block) { stack(shown) }
      </div>
    </section>
  }
}

// If `lit` lists some numbers, the other containers fade. The children go in the caption.
pub view StackDrawing(
  stack: ShownStack,
  lit: Set<Text>? = none,
  has_links: Bool = true,
  children: view(),
) {
  <figure class="pile" data-stack={stack.code}>
    <ol aria-label="Stack {stack.code}, from the top">
      for tier in stack.containers.size..stack.limit key tier {
        <li class="gap" aria-hidden="true"></li>
      }
      for placed in stack.containers.reversed() {
        <li class.faded={lit?.has(placed.number) == false}>
          <ContainerDrawing placed={placed} has_link={has_links}/>
        </li>
      }
    </ol>
    <figcaption>
      <strong>{stack.code}</strong>
      if stack.limit == 0 { <span class="muted">"Closed"</span> } else { children() }
    </figcaption>
  </figure>
}

view ContainerDrawing(placed: Placed, has_link: Bool) {
  live condition = placed.mark.condition

  <a
    class="box {@condition.name}"
    class.buried={placed.lifts > 0}
    href={if has_link { "/containers/{placed.number}" }}
    title="{spaced(placed.number)}, {placed.kind.label()}, {@condition.name}, {wording.depth(placed.lifts)}"
  >
    <b><ConditionIcon condition={@condition}/> "{placed.kind.line} {placed.kind.size.short}"</b>
    if placed.lifts > 0 { <span class="lifts">"↓{placed.lifts}"</span> }
    <small>{spaced(placed.number)}</small>
  </a>
}

// Color alone wouldn't do for everyone, or in the sun.
view ConditionIcon(condition: Condition) {
  match condition {
    :ready => <Icon name={icons.check}/>
    :unchecked => <Icon name={icons.circle_dashed}/>
    :damaged => <Icon name={icons.triangle_alert}/>
  }
}

pub view Legend() {
  <ul class="legend" aria-label="Key">
    <li class="tag ready"><ConditionIcon condition={:ready}/>"Ready on top"</li>
    <li class="tag ready buried"><ConditionIcon condition={:ready}/>"Ready but buried"</li>
    <li class="tag unchecked"><ConditionIcon condition={:unchecked}/>"Unchecked"</li>
    <li class="tag damaged"><ConditionIcon condition={:damaged}/>"Damaged"</li>
    <li class="muted">"↓2 means two containers above it"</li>
  </ul>
}

pub view ContainerLink(number: Str) {
  <a class="serial" href="/containers/{number}">{spaced(number)}</a>
}
