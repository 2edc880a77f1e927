// Where a driver reports a container that's new to the yard.
import router
import widgets/toasts
import ../../share/container_numbers { compact, spaced }
import ../../share/containers { ContainerSize, Kind }
import ../../src/lifts
import ../../src/lines
import ./kind_fields { KindFields }
import ./layout { Field }
import ./placing { Lifted }
import ./reporting { ReportBar, reporter }
import ./shell { Shell }
import ./snapshot { Snapshot }
import ./stack_picker { StackPicker }

view ArrivalScreen() at "/yard/arrival" in Shell {
  live current = await Server.lifts.stacks()
  live shipping_lines = await Server.lines.list()
  var snapshot = Snapshot(@current)
  live reports = reporter(on.reload: @snapshot.load_again(@current))
  var line = ""
  var size: ContainerSize? = none
  live lifted: Lifted? = if @size is some(size) and @shipping_lines.any(it => it.code == @line) {
    Lifted { kind: Kind { line: @line, size } }
  } else {
    none
  }

  action report(number: Text, kind: Kind) {
    skip if running

    onto = @snapshot.target?.onto else return
    await Server.lifts.put_on(number, kind, onto) catch refusal { await @reports.refuse(refusal) }

    toasts.show("{spaced(compact(number))} is on {onto.code}.", kind: :success)
    router.replace("/yard")
  }

  <title>"New arrival"</title>
  <hgroup><h1>"New arrival"</h1><p>"It stays unchecked until an inspector has seen it."</p></hgroup>
  <form class="lift" on.submit={report(form)}>
    <div class="card form-row">
      <Field
        label="Container number"
        name="number"
        required
        autocomplete="off"
        autocapitalize="characters"
        spellcheck="false"
        placeholder="CSQU 305438 3"
      />
      <KindFields shipping_lines={@shipping_lines} on.line={@line = value} on.size={@size = value}/>
    </div>
    <StackPicker
      stacks={@snapshot.stacks}
      current={@current}
      lifted={@lifted}
      chosen={@snapshot.target?.onto.code}
      on.choose={@snapshot.choose(value)}
    />
    <ReportBar
      target={@snapshot.target}
      current={@current}
      reports={@reports}
      lead="Onto"
      button="Report the arrival"
    />
  </form>
}
