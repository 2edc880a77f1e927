// Every lift and mark, newest first.
import locale
import extra/data_table
import ../../share/container_numbers { compact, spaced }
import ../../src/history { Entry }
import ./drawing { ContainerLink }
import ./shell { Shell }

view HistoryScreen(number: Text = "", before: Text? = none) at "/history" in Shell {
  live page =
    await Server.history.latest(if number.is_empty() { none } else { compact(number) }, before)

  <title>"History"</title>
  <hgroup>
    <h1>"History"</h1>
    <p>
      if number.is_empty() { "Every lift and mark" } else { "{spaced(compact(number))}" }
      ", newest first"
    </p>
  </hgroup>
  <EntryTable entries={@page.entries}/>
  <nav class="row" aria-label="Pages">
    if before is not none { <a href="/history?number={number}">"Newest"</a> }
    if @page.next is some(next) {
      <a class="end" href="/history?number={number}&before={next}">"Older"</a>
    }
  </nav>
}

pub view ContainerHistory(number: Text) {
  live page = Server.history.latest(number, none)

  <section>
    <h2>"Its history"</h2>
    <EntryTable entries={@page?.entries} is_one_container={true}/>
    if @page?.next is some(next) {
      <p><a href="/history?number={number}&before={next}">"Older"</a></p>
    }
  </section>
}

view EntryTable(entries: List<Entry>?, is_one_container: Bool = false) {
  live columns = [
    data_table.column("number", "Container", sortable: false, hidden: is_one_container),
    data_table.column("what", "What happened", sortable: false, cell_class: "wrap"),
    data_table.column("who", "Reported by", sortable: false),
    data_table.column("at", "When", sortable: false),
  ]
  live table = data_table.table(entries, entry => entry.id, @columns)

  <data_table.Table table={@table} label="History" empty="Nothing has been reported yet.">
    view cell(entry, field) {
      match field {
        "number" => <div class="two-lines">
          <ContainerLink number={entry.number}/><small>{entry.kind.label()}</small>
        </div>
        "at" => "{locale.date_time(entry.at)}"
        else => "{@table.cell_text(entry, field)}"
      }
    }
  </data_table.Table>
}
