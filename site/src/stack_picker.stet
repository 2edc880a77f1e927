// Where a driver chooses a stack, from Best places or from the drawing.
import ../../src/survey { ShownStack }
import ./drawing { Blocks, StackDrawing }
import ./placing { Lifted, best_stacks, has_room, ready_count, unlike_count }

// Lets a driver say which stack a container went onto. `chosen` is that stack's code. The
// drawing is of `stacks`, which hold still, and Best places follows `current`.
pub view StackPicker(
  stacks: List<ShownStack>,
  current: List<ShownStack>,
  lifted: Lifted?,
  chosen: Text?,
  on.choose: ShownStack,
) {
  live best = if lifted is some(known) { best_stacks(current, known) } else { [] }

  if lifted is some(known) and not @best.is_empty() {
    <div class="suggestions" role="group" aria-label="Best places">
      <h2>"Best places"</h2>
      for stack in @best {
        <button type="button" aria-pressed={chosen == stack.code} on.click={on.choose(stack)}>
          <b>{stack.code}</b> " {burying(stack)}, {likeness(stack, known)}"
        </button>
      }
    </div>
  }
  <Blocks stacks={stacks}>
    view stack(stack) {
      <StackDrawing stack={stack} has_links={false}>
        if has_room(stack) {
          <button
            type="button"
            class="small pick"
            aria-label="Onto {stack.code}, which {burying(stack)}"
            aria-pressed={chosen == stack.code}
            on.click={on.choose(stack)}
          >
            "Buries {ready_count(stack)}"
          </button>
        } else {
          <span class="muted">"Full"</span>
        }
      </StackDrawing>
    }
  </Blocks>
}

pub fn burying(stack: ShownStack) -> Text { "buries {ready_count(stack)} ready" }

fn likeness(stack: ShownStack, lifted: Lifted) -> Text {
  if stack.containers.is_empty() { return "empty" }
  unlike = unlike_count(stack, lifted)
  if unlike == 0 { "all alike" } else { "{unlike} unlike" }
}
