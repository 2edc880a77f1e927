// The clerk's two forms for checking a truck in: for a line and size, or on an order.
import widgets/toasts
import ../../share/containers { Kind }
import ../../src/lines { Line }
import ../../src/trucks
import ./kind_fields { KindFields }
import ./layout { Field }

// `kind` is the line and size that the form starts with, and goes back to.
pub view CheckInForm(shipping_lines: List<Line>, kind: Kind? = none) {
  <form
    class="card form-row"
    on.submit={
      // allow(unchecked-edit): This adds a truck, and only suggests its line and size.
      await Server.trucks.check_in(form)
      form.reset()
      confirm_check_in()
    }
  >
    <CheckInFields><KindFields shipping_lines={shipping_lines} initial={kind}/></CheckInFields>
    <p class="muted">
      "Has it come with a reference? "
      <a href="/orders">"Find its order"</a>
      ", and check it in there."
    </p>
  </form>
}

pub view OrderCheckInForm(order_id: Text) {
  <form
    class="form-row"
    key={order_id}
    on.submit={
      await Server.trucks.check_in_on_order(order_id, form)
      form.reset()
      confirm_check_in()
    }
  >
    <CheckInFields/>
  </form>
}

// A form's other fields go between the plate and the button.
view CheckInFields(children: view()) {
  <Field
    label="Truck's plate"
    name="plate"
    required
    autocomplete="off"
    autocapitalize="characters"
  />
  children()
  <button class="primary">"Check it in"</button>
}

fn confirm_check_in() {
  toasts.show("The truck is on the drivers' list.", kind: :success)
}
