// Where a driver reports a container that's new to the yard.
import router
import widgets/toasts
import ../../share/container_numbers { compact, spaced }
import ../../share/containers { ContainerSize, Kind }
import ../../src/lifts
import ../../src/lines
import ../../src/survey { ShownStack }
import ./kind_fields { KindFields }
import ./layout { Field }
import ./placing { Lifted, target_for }
import ./shell { Shell }
import ./stack_picker { ChangeWarning, StackPicker, burying }

view ArrivalScreen() at "/yard/arrival" in Shell {
  live current = await Server.lifts.stacks()
  live shipping_lines = await Server.lines.list()

  // The drawing holds still, so the report is about the stack that the driver saw.
  var loaded = @current
  var tapped: ShownStack? = none
  var line = ""
  var size: ContainerSize? = none
  live lifted: Lifted? = if @size is some(size) and @shipping_lines.any(it => it.code == @line) {
    Lifted { kind: Kind { line: @line, size } }
  } else {
    none
  }

  live target = if @tapped is some(tapped) { target_for(tapped, @loaded) } else { none }

  action report(number: Text, kind: Kind) {
    skip if running

    onto = @target?.onto else return
    await Server.lifts.put_on(number, kind, onto) catch refusal {
      if refusal.code == "stack_changed" { @loaded = @current }
      fail refusal
    }

    toasts.show("{spaced(compact(number))} is on {onto.code}.", kind: :success)
    router.replace("/yard")
  }

  <title>"New arrival"</title>
  <hgroup><h1>"New arrival"</h1><p>"It stays unchecked until an inspector has seen it."</p></hgroup>
  <form class="lift" on.submit={report(form)}>
    <div class="card form-row">
      <Field
        label="Container number"
        name="number"
        required
        autocomplete="off"
        autocapitalize="characters"
        spellcheck="false"
        placeholder="CSQU 305438 3"
      />
      <KindFields shipping_lines={@shipping_lines} on.line={@line = value} on.size={@size = value}/>
    </div>
    <StackPicker
      stacks={@loaded}
      current={@current}
      lifted={@lifted}
      chosen={@target?.onto.code}
      on.choose={@tapped = value}
    />
    <div class="report-bar">
      if @target is some(target) {
        <ChangeWarning loaded={target.onto} current={@current} on.reload={@loaded = @current}/>
        <p><b>"Onto {target.onto.code}"</b> ", which {burying(target.shown)}"</p>
      } else {
        <p class="muted">"Tap the stack that it goes on."</p>
      }
      <button class="primary" disabled={@target is none}>"Report the arrival"</button>
    </div>
  </form>
}
