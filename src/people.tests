import tasks
import test_tabs { open_tab }
import server/scenarios { TestClient, anonymous, checkpoint, wait }
import ./account { mailed_code, signed_in }
import ./main { play }
import ./people
import ./reset
import ./roles { Role }

// Returns someone whom the admin has invited, and their account's id.
pub fn invited(name: Str, role: Role = :viewer) -> (TestClient, Text) {
  (admin, since) = (signed_in("admin"), checkpoint())
  admin.send(Server.people.invite(name, "{name}@example.com", role))
  anonymous().send(Server.reset.set_password(mailed_code(name, since), "a-password"))
  (signed_in(name), id_of(admin, name))
}

fn id_of(staff: TestClient, name: Str) -> Text {
  everyone = staff.send(Server.people.list())
  copy (everyone.first_where(it => it.email == "{name}@example.com") else panic("not listed")).id
}

test "a manager invites another, demotes them, and disables them" with scenarios, test_tabs {
  play(() => {
    (office, since) = (signed_in("admin").open_tab("/account"), checkpoint())
    office.click("People")
    office.type("Their name", "ann")
    office.type("Their email", "ann@example.com")
    office.type("Their role", "Manager")
    office.click("Invite")
    anonymous().send(Server.reset.set_password(mailed_code("ann", since), "a-password"))

    ann = signed_in("ann")
    expect ann.send(Server.people.list()).size == 2
    office.click("Change ann@example.com")
    office.click("Make viewer")
    expect ann.send(Server.people.list()) fails e and e.kind is :forbidden
    office.click("Change ann@example.com")
    office.click("Disable")
    expect ann.send(Server.people.list()) fails e and e.kind is :signed_out
  })
}

test "only a manager invites people, gives roles or disables an account" with scenarios {
  play(() => {
    ((ann, ann_id), (_, bo_id)) = (invited("ann", :clerk), invited("bo"))
    inviting = Server.people.invite("cy", "cy@example.com", :viewer)
    expect ann.send(inviting) fails e and e.kind is :forbidden
    for id in [ann_id, bo_id] {
      expect ann.send(Server.people.set_role(id, :driver)) fails e and e.kind is :forbidden
      expect ann.send(Server.people.set_disabled(id, true)) fails e and e.kind is :forbidden
    }
  })
}

test "a manager can disable another, even the first, but not themselves" with scenarios {
  play(() => {
    ((ann, ann_id), first) = (invited("ann", :manager), signed_in("admin"))
    ann.send(Server.people.set_disabled(id_of(ann, "admin"), true))
    expect first.send(Server.people.list()) fails e and e.kind is :signed_out
    expect ann.send(Server.people.set_disabled(ann_id, true)) fails e and e.kind is :forbidden
  })
}

test "a manager can't demote themselves, even by inviting their own address" with scenarios {
  play(() => {
    (ann, ann_id) = invited("ann", :manager)
    expect ann.send(Server.people.set_role(ann_id, :viewer)) fails e and e.kind is :forbidden
    expect ann.send(Server.people.invite("ann", "ann@example.com", :viewer)) fails e
      and e.kind is :invalid
    expect ann.send(Server.account.me()).role is :manager
  })
}

test "when two managers remove each other at once, one of them is left" with scenarios {
  play(() => {
    (managers, is_disabling) =
      (["ann", "bo"].map(name => invited(name, :manager)), each(true, false))
    simulate(only: [], () => {
      statuses = tasks.map_index(2, i => {
        other = managers[1 - i].1
        removal = if is_disabling {
          Server.people.set_disabled(other, true)
        } else {
          Server.people.set_role(other, :viewer)
        }

        managers[i].0.post_call(removal).status()
      })

      expect statuses.count(it => it == 200) == 1
      expect managers.count(it => it.0.post_call(Server.people.list()).status() == 200) == 1
    })
  })
}

// The other scenes follow `anyone_may_join`, so they'd all pass if it were turned on.
test "nobody gets in without an invitation" with scenarios {
  play(() => {
    (stranger, since) = (anonymous(), checkpoint())
    expect stranger.send(Server.account.join("eve", "eve@example.com", "a-password", none)) fails e
      and e.message == "You need an invitation to join."
    stranger.send(Server.reset.send_link("eve@example.com"))
    wait(1m)
    expect since.outgoing_calls("MAIL eve@example.com").is_empty()
  })
}
