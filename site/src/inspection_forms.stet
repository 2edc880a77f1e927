// What an inspector can change on a container's own screen.
import calls { CallError, Seen }
import editing { Draft }
import widgets/toasts
import ../../share/containers { Condition, Note }
import ../../src/inspections { Marked }
import ../../src/lines { Line }
import ../../src/survey { Placed }
import ./kind_fields { LineOptions, SizeOptions }
import ./layout { Field }

// If the screen has already shown someone's change, the page stops the mark before it's sent. That
// refusal has no status, and doesn't say what changed.
pub fn send_mark(seen: Seen<Marked>, condition: Condition, note: Note) -> Marked {
  await Server.inspections.mark(seen, condition, note) catch refusal {
    if refusal.code != "changed_elsewhere" or refusal.status is not none { fail refusal }
    Marked { kind, mark, .. } = seen.value
    fail CallError {
      ..refusal,
      message: "{refusal.message} It's now {kind.label()}, marked {mark.condition.name}.",
    }
  }
}

pub view MarkForm(marked: Marked) {
  live decision = calls.deciding_on(marked)

  <form
    on.submit={
      _ = await send_mark(@decision.seen, form)
      form.reset()
    }
  >
    <fieldset name="condition" class="choices">
      <legend>"New mark"</legend>
      for condition in Condition.all.reversed() {
        <label>
          <input type="radio" name="condition" value={condition.name} required/>{condition.label}
        </label>
      }
    </fieldset>
    <Field label="Note" name="note" autocomplete="off"/>
    <button class="primary">"Save the mark"</button>
  </form>
}

pub view KindForm(placed: Placed, shipping_lines: List<Line>) {
  var draft = Draft.of(placed.kind)

  <details>
    <summary>"Wrong line or size?"</summary>
    if placed.mark.condition is :ready {
      <p class="alert warning">
        "Correcting its line or size makes it unchecked, until it's marked ready again."
      </p>
    }
    <form
      class="form-row"
      edits={edit @draft}
      key={placed.number}
      on.submit={
        await Server.inspections.correct(placed.number, form)
        toasts.show("It's been corrected.", kind: :success)
      }
    >
      <label>
        "Line"
        <select value={edit @draft.line}><LineOptions shipping_lines={shipping_lines}/></select>
      </label>
      <label>"Size" <select value={edit @draft.size}><SizeOptions/></select></label>
      <button>"Correct it"</button>
    </form>
  </details>
}
