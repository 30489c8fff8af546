import calls { Edit }
import server/access_test { Customer }
import server/scenarios { anonymous }
import server/two_worlds
import ./account { joined, signed_in }
import ./main { play }
import ./membership { add_friend, id_of }
import ./people { invited }
import ./servers { Details, add_server }
import ./groups

// This fails if a user can see or change what's another's, or use what's only for staff. It finds
// each export by itself, so keep it when you replace the example. If the app is meant to share
// something, list that here.
test "each route keeps users apart" with scenarios {
  set_time_limit(5m)
  access_test.run(play_with_servers, set_up_users, [
    :shared("/_calls/account/join"),
    :shared("/_calls/reset/*"),
    :shared("/_calls/servers/list"),
    :shared_input("/_calls/membership/invitation", "code"),
    :shared_input("/_calls/membership/join", "code"),
    :shared_input("/_calls/groups/start", "home_id"),
  ])
}

// The test above lets a `:shared` route send anything. This one plays a scene twice, changing only
// a secret, and fails if any route then sends an outsider something different. Copy it for each
// thing that your app hides, such as a private title or a bid.
test "only engineers can tell what a player's email address is" with scenarios {
  set_time_limit(5m)
  two_worlds.run(play, worlds => {
    (admin, (bo, _)) = (signed_in("admin"), invited("bo"))
    _ = worlds.secretly_either(
      owner: admin,
      outsiders: [bo, anonymous()],
      () => admin.post_call(Server.people.invite("Ann", "ann@example.com", :player)),
      () => admin.post_call(Server.people.invite("Ann", "amy@example.com", :player)),
    )
  })
}

test "no player can tell what a capacity note says" with scenarios {
  set_time_limit(5m)
  two_worlds.run(play, worlds => {
    (admin, ann) = (signed_in("admin"), joined("ann"))
    id = add_server(admin, "London")
    _ = worlds.secretly(owner: admin, outsiders: [ann, anonymous()], () => {
      noted = Details { name: "London", headroom: :full, note: "Two racks are down" }
      admin.post_call(Server.servers.update(id, Edit.of(Details { name: "London" }, noted)))
    })
  })
}

// Every player sees the same servers, so they belong to neither user's set-up.
fn play_with_servers(scene: fn()) {
  play(() => {
    admin = signed_in("admin")
    for name in ["London", "Tokyo"] { _ = add_server(admin, name) }
    scene()
  })
}

// List what a lower role may use after `except`, so that a route that's added later is refused too.
const only_for_admins = """
  /_calls/people/* except /_calls/people/list /_calls/people/invite /_calls/people/withdraw
  /_calls/people/set_disabled
  """

// This is called for each of two users, on one server. If the test can't make an export work, it
// prints a line to add here, and a release waits for that.
fn set_up_users(name: Str) -> Customer {
  (user, signed_out, admin) = (joined(name), joined("old-{name}"), signed_in("admin"))
  expect signed_out.post("/_calls/sign_out", "").status() == 204
  ((clerk, _), (leaver, leaver_id)) =
    (invited("clerk-{name}", :engineer), invited("left-{name}", :engineer))

  home_id = copy user.send(Server.servers.list())[0].id
  id = user.send(Server.groups.start("Team {name}", home_id, "Town {name}"))
  _ = add_friend(user, id, "removed-{name}")
  user.send(
    Server.membership.remove(id, id_of(user.send(Server.groups.show(id)), "removed-{name}"))
  )
  Customer {
    people: [user],
    staff: [copy admin, copy clerk],  // They may see every user's data.
    staff_only: [
      "/_calls/desk/*", "/_calls/people/*", "/_calls/servers/add", "/_calls/servers/managed",
      "/_calls/servers/update",
    ],
    refused: [(signed_out, "/_calls/account/me"), (clerk, only_for_admins)],
    leavers: [(leaver, admin.new_call(Server.people.set_disabled(leaver_id, true)))],
  }
}
