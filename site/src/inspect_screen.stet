// The inspector's list of unchecked containers.
import calls { Seen }
import icons { Icon }
import extra/data_table
import widgets/dialog
import widgets/relative_time { RelativeTime }
import widgets/toasts
import ../../share/container_numbers { spaced, with_plain_spaces }
import ../../share/containers { Condition, Note }
import ../../src/account
import ../../src/inspections { Candidate, Marked }
import ../../src/yard
import ./drawing { ContainerLink }
import ./inspection_forms { send_mark }
import ./layout { Field }
import ./pauses { moved_rows }
import ./searching { Worded, with_plain_apostrophes }
import ./shell { Shell }
import ./wording

view InspectScreen() at "/inspect" in Shell {
  live me = await Server.account.me()
  live candidates = await Server.inspections.to_check()
  live in_the_way = @candidates.count(it => it.placed.ready_below > 0)
  var describing: Marked? = none
  live rows = @candidates.map(it => Worded { record: it, wording: details(it) })
  live columns = [
    data_table.column("record.placed.number", "Container", also_shows: ["wording"]),
    data_table.column("record.placed.ready_below", "Ready beneath it", searchable: false),
    data_table.column("record.placed.stack", "Position"),
    data_table.column(
      "record.placed.arrived",
      "Arrived",
      cell_class: "wide-only",
      searchable: false,
    ),
    data_table.actions_column("Mark", width: 250),
  ]

  // The table looks for each word of a search, so a hyphen has to become a space. An apostrophe
  // is spelled as `details` spells it.
  var query = data_table.Query {}
  live table = data_table.table(
    @rows,
    it => it.record.placed.number,
    @columns,
    @query,
    on.query: @query = data_table.Query {
      ..value,
      search: with_plain_apostrophes(with_plain_spaces(value.search)),
    },
  )
  live moved = moved_rows("#to-inspect", (@table.positions, @candidates))

  <title>"To inspect"</title>
  <header>
    <hgroup>
      <h1>"To inspect"</h1>
      <p>"{@candidates.size} unchecked, {@in_the_way} of them above ready containers"</p>
    </hgroup>
    <data_table.Search table={@table}/>
  </header>
  <data_table.Table
    id="to-inspect"
    table={@table}
    label="Unchecked containers"
    empty="Every container in the yard has been checked."
  >
    view cell(row, field) {
      candidate = row.record
      placed = candidate.placed
      match field {
        "record.placed.number" => {
          <div class="two-lines">
            <ContainerLink number={placed.number}/><small>{placed.kind.label()}</small>
            if candidate.is_short { <span class="badge danger">"Short"</span> }
          </div>
          // A new mark replaces the note too, so the inspector has to have seen it.
          if not placed.mark.note.is_blank() { <p class="mark-note">{placed.mark.note}</p> }
        }
        "record.placed.ready_below" => <span class="figure" class.nil={placed.ready_below == 0}>
          "{placed.ready_below}"
        </span>
        "record.placed.stack" => <Position candidate={candidate}/>
        "record.placed.arrived" => <RelativeTime at={placed.arrived} is_past={true}/>
        else => if @me.duties.has(:inspect) {
          marked = Marked { number: placed.number, kind: placed.kind, mark: placed.mark }
          <Verdict
            marked={marked}
            is_paused={@moved.has(placed.number)}
            on.damaged={@describing = marked}
          />
        }
      }
    }
  </data_table.Table>
  <data_table.Footer table={@table}/>

  // This isn't in its container's row, which someone else's mark or lift can take off the screen.
  if @describing is some(listed) {
    <DamageDialog listed={listed} on.close={@describing = none}/>
  }
}

// What a row shows with its number.
fn details(candidate: Candidate) -> Text {
  tag = if candidate.is_short { "Short" } else { "" }
  with_plain_apostrophes("{candidate.placed.kind.label()} {tag} {candidate.placed.mark.note}")
}

view Position(candidate: Candidate) {
  live placed = candidate.placed

  <div class="position">
    <span class="mini-pile" aria-hidden="true">
      for lifts, condition in candidate.pile.reversed() key lifts {
        <i
          class="{condition.name}"
          class.buried={lifts > 0}
          class.this={lifts == @placed.lifts}
        ></i>
      }
    </span>
    <span><b>{@placed.stack}</b> ", {wording.depth(@placed.lifts)}"</span>
  </div>
}

view Verdict(marked: Marked, is_paused: Bool, on.damaged) {
  live decision = calls.deciding_on(marked)
  live number = spaced(marked.number)

  <div class="verdict" data-row={marked.number}>
    <button
      aria-label="Mark {@number} ready"
      disabled={is_paused}
      on.click={await save(@decision.seen, :ready, "")}
    >
      <Icon name={icons.check} class="success"/>"Ready"
    </button>
    <button aria-label="Mark {@number} damaged" disabled={is_paused} on.click={on.damaged()}>
      <Icon name={icons.triangle_alert} class="danger"/>"Damaged"
    </button>
  </div>
}

view DamageDialog(listed: Marked, on.close) {
  live stack = Server.yard.stack_with(listed.number)
  live placed = (@stack else none)?.containers.first_where(it => it.number == listed.number)
  live kind = @placed?.kind else listed.kind
  live mark = @placed?.mark else listed.mark
  live decision = calls.deciding_on(Marked { ..listed, kind: @kind, mark: @mark })

  <dialog.Dialog aria-label="Damage to {spaced(listed.number)}" on.close={on.close()}>
    <form
      key={listed.number}
      on.submit={
        await save(@decision.seen, :damaged, form)
        await on.close()
      }
    >
      <hgroup><h2>{spaced(listed.number)}</h2><p>{@kind.label()}</p></hgroup>
      <p class="mark-note">
        <span class="tag {@mark.condition.name}">{@mark.condition.label}</span> " {@mark.note}"
      </p>
      <Field label="What's wrong with it?" name="note" autocomplete="off" autofocus/>
      <footer>
        <button type="button" on.click={on.close()}>"Cancel"</button>
        <button class="danger">"Mark damaged"</button>
      </footer>
    </form>
  </dialog.Dialog>
}

fn save(seen: Seen<Marked>, condition: Condition, note: Note) {
  saved = await send_mark(seen, condition, note)
  offer_undo(seen.value, saved)
}

// A marked container leaves the list, so a slip of the thumb would otherwise be hard to find.
action offer_undo(earlier: Marked, saved: Marked) {
  overlap if running

  news = "{spaced(saved.number)} is {saved.mark.condition.name}."
  if await toasts.show_with_button(news, "Undo") {
    // allow(unchecked-edit): This is the mark that they saved, which no refresh changes.
    _ = await Server.inspections.mark(Seen.of(saved), earlier.mark.condition, earlier.mark.note)
  }
}
