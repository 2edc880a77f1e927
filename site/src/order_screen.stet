// One order: its figures, its loads, and what the clerk can do with it.
import editing { Draft }
import locale
import extra/data_table
import widgets/toasts
import ../../src/account
import ../../src/lines { Line }
import ../../src/orders { ShownOrder }
import ../../src/roles { Duty }
import ./check_in_forms { OrderCheckInForm }
import ./drawing { ContainerLink }
import ./shell { Shell }
import ./wording

view OrderScreen(id: Text) at "/orders/{id}" in Shell {
  live me = await Server.account.me()
  live shipping_lines = await Server.lines.list()
  live order = await Server.orders.get(id)

  // A browser remembers titles, so this one leaves the reference out.
  <title>"Order"</title>
  <header><h1>"Order"</h1><a href="/orders">"All orders"</a></header>
  <OrderCard order={@order} shipping_lines={@shipping_lines} duties={@me.duties}/>
}

pub view OrderCard(order: ShownOrder, shipping_lines: List<Line>, duties: List<Duty>) {
  <article class="card stack order">
    <div class="row">
      <hgroup>
        <h2>{order.reference}</h2>
        <p>{wording.kind_name(order.kind, shipping_lines)}</p>
      </hgroup>
      if order.left == 0 and order.waiting == 0 { <span class="badge end">"Finished"</span> }
    </div>
    <dl class="stats">
      <div><dt>"Quantity"</dt><dd>"{order.allowance.quantity}"</dd></div>
      <div><dt>"Loaded"</dt><dd>"{order.loaded}"</dd></div>
      <div><dt>"Waiting"</dt><dd>"{order.waiting}"</dd></div>
      <div><dt>"Left"</dt><dd>"{order.left}"</dd></div>
      <div><dt>"Lifts needed"</dt><dd>"{order.lifts}"</dd></div>
      <div><dt>"Short"</dt><dd class.danger={order.short > 0}>"{order.short}"</dd></div>
    </dl>
    <div class="columns">
      if duties.has(:run_gate) { <OrderCheckInForm order_id={order.id}/> }
      if duties.has(:keep_orders) { <QuantityForm order={order}/> }
    </div>
    <LoadTable order_id={order.id}/>
  </article>
}

view QuantityForm(order: ShownOrder) {
  var draft = Draft.of(order.allowance)

  <form
    class="form-row"
    edits={edit @draft}
    key={order.id}
    on.submit={
      await Server.orders.set_quantity(order.id, form)
      toasts.show("The quantity has been saved.", kind: :success)
    }
  >
    <div>
      <label>
        "New quantity" <input inputmode="numeric" value={edit @draft.quantity} required/>
      </label>
    </div>
    <button>"Change it"</button>
  </form>
}

view LoadTable(order_id: Text) {
  live loads = Server.orders.loads(order_id)
  live columns = [
    data_table.column("number", "Container"),
    data_table.column("plate", "Truck"),
    data_table.column("at", "Loaded at"),
  ]
  live table = data_table.table(@loads, load => load.id, @columns)

  <data_table.Table table={@table} label="Loads" empty="Nothing has been loaded on this order.">
    view cell(load, field) {
      match field {
        "number" => <ContainerLink number={load.number}/>
        "at" => "{locale.date_time(load.at)}"
        else => "{@table.cell_text(load, field)}"
      }
    }
  </data_table.Table>
  if @table.page_count > 1 { <data_table.Footer table={@table}/> }
}
