// The gate's board, with a row for each shipping line and a column for each size.
import extra/data_table
import ../../share/containers { ContainerSize, Kind }
import ../../src/board { BoardRow, Tally }
import ../../src/plan { Outlook }
import ../../src/trucks
import ./first_steps { FirstSteps }
import ./shell { Shell }
import ./wording

view BoardScreen() at "/" in Shell {
  live rows = await Server.board.rows()
  live waiting = await Server.trucks.waiting()

  <title>"Gate board"</title>
  <header>
    <hgroup>
      <h1>"Gate board"</h1>
      <p>"What's fit to release, by shipping line and size"</p>
    </hgroup>
  </header>
  if @rows.is_empty() {
    <FirstSteps/>
  } else {
    <Totals tallies={@rows.flat_map(it => it.tallies)}/>
    <Grid rows={@rows} wanted={@waiting.map(it => it.wants)}/>
  }
}

view Totals(tallies: List<Tally>) {
  <dl class="totals">
    <div class="ready"><dt>"Ready on top"</dt><dd>"{tallies.sum(it => it.on_top)}"</dd></div>
    <div class="ready buried">
      <dt>"Ready but buried"</dt><dd>"{tallies.sum(it => it.buried)}"</dd>
    </div>
    <div class="unchecked"><dt>"Unchecked"</dt><dd>"{tallies.sum(it => it.unchecked)}"</dd></div>
    <div class="damaged"><dt>"Damaged"</dt><dd>"{tallies.sum(it => it.damaged)}"</dd></div>
  </dl>
}

// A size gets a column only while the yard has a container of that size, or one is promised.
fn columns_for(rows: [BoardRow]) -> List<data_table.Column> {
  kinds = rows
    .flat_map(it => it.tallies)
    .filter(it => it.on_top + it.buried + it.unchecked + it.damaged + it.promised > 0)
    .map(it => it.kind)
  sizes = ContainerSize.all.filter(size => kinds.any(it => it.size == size))
  [data_table.column("line.name", "Shipping line")]
    + sizes.map(size => data_table.column(size.name, size.label, has_data: false))
}

// `wanted` is what each waiting truck came for.
view Grid(rows: List<BoardRow>, wanted: List<Kind>) {
  live columns = columns_for(rows)
  live table = data_table.table(rows, row => row.line.code, @columns, default_sort: "line.name")

  if @columns.size == 1 {
    <p class="empty">"The yard is empty. Containers appear here as drivers put them on stacks."</p>
    return
  }
  <data_table.Table table={@table} label="Ready containers" class="board pin-first">
    view cell(row, field) {
      if row.tallies.first_where(it => it.kind.size.name == field) is some(tally) {
        <TallyCell tally={tally} waiting={wanted.count(it => it == tally.kind)}/>
      } else {
        <div class="two-lines"><b>{row.line.name}</b><small>{row.line.code}</small></div>
      }
    }
  </data_table.Table>
  if @table.page_count > 1 { <data_table.Footer table={@table}/> }
}

view TallyCell(tally: Tally, waiting: Int) {
  <a class="tally" href="/stock/{tally.kind.line}/{tally.kind.size.name}">
    <span class="count ready" class.nil={tally.on_top == 0}><b>"{tally.on_top}"</b>" on top"</span>
    <span class="count ready buried" class.nil={tally.buried == 0}>
      <b>"{tally.buried}"</b>" buried"
    </span>
    <small>{remarks(tally).join(" · ")}</small>
    if tally.promised > 0 {
      Outlook { lifts, short, free } = tally.outlook
      <span class="promised">
        "{tally.promised} promised · {lifts.with_noun("lift", "lifts")} · "
        if short > 0 { <strong class="danger">"{short} short"</strong> } else { "{free} free" }
      </span>
    }
    if waiting > 0 {
      <span class="badge primary">"{waiting.with_noun("truck", "trucks")} waiting"</span>
    }
  </a>
}

fn remarks(tally: Tally) -> List<Text> {
  var said = List<Text>()
  match tally.fewest_lifts {
    none => said.push("None ready")
    some(lifts) => said.push("Nearest is {wording.depth(lifts)}")
  }

  if tally.unchecked > 0 { said.push("{tally.unchecked} unchecked") }
  said
}
