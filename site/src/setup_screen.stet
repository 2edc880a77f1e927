// Where the manager lists the shipping lines and lays out the stacks.
import editing { Draft }
import icons { Icon }
import extra/data_table
import widgets/dialog
import ../../share/containers { highest_limit }
import ../../src/ground { Plot }
import ../../src/lines { Line }
import ./layout { Field }
import ./pauses { moved_rows }
import ./searching { Worded }
import ./shell { Shell }

view SetupScreen() at "/setup" in Shell {
  live plots = await Server.ground.plots()
  live shipping_lines = await Server.lines.list()

  // On a phone the lines are below the stacks, so a new stack moves them too.
  live moved = moved_rows(".lines", (@shipping_lines, @plots))

  <title>"Setup"</title>
  <h1>"Setup"</h1>
  <div class="columns">
    <section class="wide">
      <h2>"Stacks"</h2>
      <NewStacksForm/>
      <PlotTable plots={@plots}/>
    </section>
    <section>
      <h2>"Shipping lines"</h2>
      <NewLineForm/>
      <LineList shipping_lines={@shipping_lines} is_paused={code => @moved.has(code)}/>
    </section>
  </div>
}

view NewStacksForm() {
  <form
    class="card form-row"
    on.submit={
      await Server.ground.add_stacks(form)
      form.reset()
    }
  >
    <Field label="Block letter" name="block" required maxlength="1" autocomplete="off"/>
    <Field label="How many stacks" name="count" required inputmode="numeric"/>
    <label>
      "Height limit"
      <select name="limit" value="5">
        for limit in 1..=highest_limit { <option value="{limit}">{limit_text(limit)}</option> }
      </select>
    </label>
    <button class="primary">"Add stacks"</button>
  </form>
}

fn limit_text(limit: Int) -> Text {
  if limit == 0 { "Closed" } else { "{limit} high" }
}

view PlotTable(plots: List<Plot>) {
  var editing: Text? = none
  live rows = plots.map(it => Worded { record: it, wording: limit_text(it.limit) })
  live columns = [
    data_table.column("record.code", "Stack"),
    data_table.column("record.height", "Containers"),
    data_table.column("record.limit", "Limit", also_shows: ["wording"]),
    data_table.actions_column("Change"),
  ]
  live table = data_table.table(@rows, it => it.record.code, @columns)

  <data_table.DataTable table={@table} label="Stacks" empty="There are no stacks yet.">
    view cell(row, field) {
      plot = row.record
      match field {
        "record.limit" => "{row.wording}"
        "actions" => <button
          class="ghost icon"
          aria-label="Change {plot.code}"
          on.click={@editing = plot.code}
        >
          <Icon name={icons.pencil}/>
        </button>
        else => "{@table.cell_text(row, field)}"
      }
    }
  </data_table.DataTable>
  for plot in plots if plot.code == @editing {
    <LimitDialog plot={plot} on.close={@editing = none}/>
  }
}

view LimitDialog(plot: Plot, on.close) {
  var draft = Draft.of(plot.limit)

  <dialog.Dialog aria-label="Stack {plot.code}" on.close={on.close()}>
    <form
      edits={edit @draft}
      key={plot.code}
      on.submit={
        await Server.ground.set_limit(plot.code, form)
        on.close()
      }
    >
      <h2>"Stack {plot.code}"</h2>
      <label>
        "New limit"
        <select value={edit @draft}>
          for limit in 0..=highest_limit { <option value="{limit}">{limit_text(limit)}</option> }
        </select>
      </label>
      <footer>
        <button type="button" on.click={on.close()}>"Cancel"</button>
        <button class="primary">"Save"</button>
      </footer>
    </form>
  </dialog.Dialog>
}

view NewLineForm() {
  <form
    class="card form-row"
    on.submit={
      await Server.lines.add(form)
      form.reset()
    }
  >
    <Field label="Line's name" name="name" required autocomplete="off"/>
    <Field label="Short code" name="code" required maxlength="4" autocomplete="off"/>
    <button>"Add line"</button>
  </form>
}

view LineList(shipping_lines: List<Line>, is_paused: fn(Str) -> Bool) {
  if shipping_lines.is_empty() { <p class="empty">"There are no shipping lines yet."</p> }
  <ul class="list lines" tabindex="-1">
    for line in shipping_lines {
      <li>
        <div>"{line.name} " <span class="badge">{line.code}</span></div>
        <button
          class="ghost icon"
          aria-label="Remove {line.name}"
          data-row={line.code}
          disabled={is_paused(line.code)}
          on.click={await Server.lines.remove(line.code)}
        >
          <Icon name={icons.x}/>
        </button>
      </li>
    }
  </ul>
}
