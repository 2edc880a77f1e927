// The manager's list of accounts. For anyone else the query is refused.
import icons { Icon }
import extra/data_table
import widgets/menus
import widgets/toasts
import ../../src/people { Person }
import ../../src/roles { Role }
import ./layout { Field }
import ./searching { Worded }
import ./shell { Shell }

view PeopleScreen() at "/people" in Shell {
  live everyone = await Server.people.list()
  live rows = @everyone.map(it => Worded { record: it, wording: standing(it) })
  live columns = [
    data_table.column("record.name", "Name"),
    data_table.column("record.email", "Email"),
    data_table.column("record.role", "Role", also_shows: ["wording"]),
    data_table.actions_column("Change"),
  ]
  live table = data_table.table(@rows, it => it.record.id, @columns, default_sort: "record.name")

  <title>"People"</title>
  <h1>"People"</h1>
  <form
    class="card form-row"
    on.submit={
      await Server.people.invite(form)
      form.reset()
      toasts.show("The invitation is on its way.", kind: :success)
    }
  >
    <Field label="Their name" name="name" required autocomplete="off"/>
    <Field label="Their email" name="email" type="email" required autocomplete="off"/>
    <label>
      "Their role"
      <select name="role">
        for role in Role.all { <option value={role}>{role.label}</option> }
      </select>
    </label>
    <button class="primary">"Invite"</button>
  </form>
  <data_table.DataTable table={@table} label="People">
    view cell(row, field) {
      person = row.record
      match field {
        "record.role" => <Standing person={person}/>
        "actions" => if person.may_change { <PersonMenu person={person}/> }
        else => "{@table.cell_text(row, field)}"
      }
    }
  </data_table.DataTable>
  <p class="muted">"A manager can demote or disable any other manager, including you."</p>
}

// These follow a person's role, both in their row and in what the search reads of it.
table Badge | label: Str {
  invited   | "Invited"
  disabled  | "Disabled"
}

fn badges_of(person: Person) -> List<Badge> {
  Badge.all.filter(badge => match badge {
    :invited => person.is_invited
    :disabled => person.is_disabled
  })
}

// The words that Standing draws, for the search.
fn standing(person: Person) -> Text {
  var words = Text(person.role.label)
  for badge in badges_of(person) { words.add(" {badge.label}") }
  words
}

view Standing(person: Person) {
  "{person.role.label} "
  for badge in badges_of(person) {
    <span class="badge" class.danger={badge is :disabled}>{badge.label}</span>
  }
}

view PersonMenu(person: Person) {
  <menus.Menu class="ghost icon" aria-label="Change {person.email}">
    view label() { <Icon name={icons.ellipsis}/> }
    for role in Role.all if role != person.role {
      <menus.MenuItem on.click={await Server.people.set_role(person.id, role)}>
        "Make {role.label.lower_ascii()}"
      </menus.MenuItem>
    }
    <menus.MenuItem on.click={await Server.people.set_disabled(person.id, not person.is_disabled)}>
      if person.is_disabled { "Enable" } else { "Disable" }
    </menus.MenuItem>
    if person.is_invited {
      <menus.MenuItem on.click={await Server.people.withdraw(person.id)}>
        "Withdraw the invitation"
      </menus.MenuItem>
    }
  </menus.Menu>
}
