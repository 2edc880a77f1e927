// The lines' release orders: a list of the unfinished ones, and a search for any.
import extra/data_table
import widgets/toasts
import ../../src/account
import ../../src/lines { Line }
import ../../src/orders { ShownOrder }
import ../../src/roles { Duty }
import ./kind_fields { KindFields }
import ./layout { Field }
import ./order_screen { OrderCard }
import ./shell { Shell }

view OrdersScreen() at "/orders" in Shell {
  live me = await Server.account.me()
  live shipping_lines = await Server.lines.list()
  live unfinished = await Server.orders.unfinished()

  // This stays out of the address, or a shared browser would remember references for a viewer.
  var typed = ""

  <title>"Orders"</title>
  <header>
    <hgroup>
      <h1>"Orders"</h1>
      <p>"{@unfinished.size} unfinished, oldest first"</p>
    </hgroup>
    <input
      type="search"
      aria-label="Find a reference"
      placeholder="Find a reference"
      autocomplete="off"
      data-never-store=""
      value={edit @typed}
    />
  </header>
  if @typed.is_blank() {
    if @me.duties.has(:keep_orders) { <NewOrderForm shipping_lines={@shipping_lines}/> }
    <OrderTable listed={@unfinished}/>
  } else {
    <Matches typed={@typed} shipping_lines={@shipping_lines} duties={@me.duties}/>
  }
}

view NewOrderForm(shipping_lines: List<Line>) {
  <form
    class="card form-row"
    data-never-store=""
    on.submit={
      // allow(unchecked-edit): This adds an order, and its fields start blank.
      _ = await Server.orders.enter(form)
      form.reset()
      toasts.show("The order has been entered.", kind: :success)
    }
  >
    <KindFields shipping_lines={shipping_lines}/>
    <Field
      label="Reference"
      name="reference"
      required
      autocomplete="off"
      autocapitalize="characters"
    />
    <Field label="Quantity" name="quantity" required inputmode="numeric" autocomplete="off"/>
    <button class="primary">"Enter the order"</button>
  </form>
}

view OrderTable(listed: List<ShownOrder>) {
  live columns = [
    data_table.column("reference", "Reference"),
    data_table.column("allowance.quantity", "Quantity"),
    data_table.column("loaded", "Loaded"),
    data_table.column("waiting", "Waiting"),
    data_table.column("left", "Left"),
    data_table.column("lifts", "Lifts"),
    data_table.column("short", "Short"),
  ]
  live table = data_table.table(listed, order => order.id, @columns)

  <data_table.Table table={@table} label="Unfinished orders" empty="No order is unfinished.">
    view cell(order, field) {
      match field {
        "reference" => <div class="two-lines">
          <a class="serial row-link" href="/orders/{order.id}">{order.reference}</a>
          <small>{order.kind.label()}</small>
        </div>
        "short" if order.short > 0 => <strong class="danger">"{order.short}"</strong>
        else => "{@table.cell_text(order, field)}"
      }
    }
  </data_table.Table>
  if @table.page_count > 1 { <data_table.Footer table={@table}/> }
}

view Matches(typed: Text, shipping_lines: List<Line>, duties: List<Duty>) {
  live matches = Server.orders.find(typed)

  found = @matches else return

  if found.is_empty() {
    <p class="empty">"No order has that reference. Type all of it."</p>
  }
  for order in found {
    <OrderCard order={order} shipping_lines={shipping_lines} duties={duties}/>
  }
}
