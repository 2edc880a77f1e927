// What a driver's four reports share: the answer to a refusal, the bar that sends one, and the
// warning that it's going to be refused.
import calls { CallError }
import ../../src/lifts { SeenStack }
import ../../src/survey { ShownStack }
import ./pauses { report_pause }
import ./snapshot { Target }
import ./stack_picker { burying }

// A screen makes one of these for all of its forms, so that a pause covers each of its tabs.
// `on.reload` has to load the screen again. The stacks aren't passed in here, since code that waits
// would only see them as they were when the report was sent.
pub helper reporter(on.reload) {
  live pause = report_pause()
  pub live is_paused = @pause.is_on

  pub fn reload() { on.reload() }

  // After a changed stack, the driver is shown the yard as it is now, and is given a moment to look
  // at it. Any other refusal leaves the drawing still, unless the form asks for `reload_anyway`.
  // This always fails, so that the form shows the refusal.
  pub fn refuse(refusal: CallError, reload_anyway: Bool = false) -> never {
    has_changed = refusal.code == "stack_changed"
    if has_changed { @pause.start() }
    if has_changed or reload_anyway { await on.reload() }
    fail refusal
  }
}

// Ends a form that puts a container on a stack. `lead` goes before that stack's code.
pub view ReportBar(
  target: Target?,
  current: List<ShownStack>,
  reports: reporter,
  lead: Str,
  button: Str,
) {
  <div class="report-bar">
    if target is some(chosen) {
      <ChangeWarning seen={chosen.onto} current={current} on.reload={reports.reload()}/>
      <p><b>"{lead} {chosen.onto.code}"</b> ", which {burying(chosen.shown)}"</p>
    } else {
      <p class="muted">"Tap the stack that it goes on."</p>
    }
    <button class="primary" disabled={target is none or reports.is_paused}>{button}</button>
  </div>
}

// Warns a driver, before they report a lift, that the server is going to refuse it.
pub view ChangeWarning(seen: SeenStack, current: List<ShownStack>, on.reload) {
  if current.any(it => it.code == seen.code and it.revision != seen.revision) {
    <p class="alert warning changed" role="status">
      <span>"Stack {seen.code} has changed since this screen was loaded."</span>
      <button type="button" class="link" on.click={on.reload()}>"Show it as it is now"</button>
    </p>
  }
}
