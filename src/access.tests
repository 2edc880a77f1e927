import server/access_test { Customer }
import server/scenarios { TestClient, anonymous }
import server/two_worlds
import ./account { joined, signed_in }
import ./main { play }
import ./people { invited }
import ./ground

// The crew share one yard, so this tests their roles. It finds each export by itself.
test "each role is refused everything that isn't its job" with scenarios {
  set_time_limit(5m)
  access_test.run(play, set_up_users, [:shared("/*")])
}

// This plays a scene twice, changing only a secret, and fails if any route then sends an outsider
// something different.
test "only a manager can tell what someone's email address is" with scenarios {
  set_time_limit(5m)
  two_worlds.run(play, worlds => {
    (admin, (bo, _)) = (signed_in("admin"), invited("bo"))
    _ = worlds.secretly_either(
      owner: admin,
      outsiders: [bo, anonymous()],
      () => admin.post_call(Server.people.invite("Ann", "ann@example.com", :viewer)),
      () => admin.post_call(Server.people.invite("Ann", "amy@example.com", :viewer)),
    )
    for outsider in [bo, anonymous()] { try_everything(outsider) }
  })
}

// These calls have arguments that the test above can't make up.
fn try_everything(outsider: TestClient) {
  _ = outsider.post_call(Server.ground.add_stacks("A", 2, 3))
}

// What a role may use is listed after `except`, so an export that's added later is refused too.
const all_but_looking = """
  /_calls/* except /_calls/account/* /_calls/reset/* /_calls/session /_calls/sign_out
  /_calls/lines/list /_calls/yard/stacks /_calls/yard/stack_with
  """

fn set_up_users(name: Str) -> Customer {
  (viewer, signed_out, manager) = (joined(name), joined("old-{name}"), signed_in("admin"))
  expect signed_out.post("/_calls/sign_out", "").status() == 204
  manager.send(Server.ground.add_stacks("A", 2, 3))
  Customer {
    people: [manager, copy viewer],
    refused: [(signed_out, "/_calls/account/me"), (viewer, all_but_looking)],
  }
}
