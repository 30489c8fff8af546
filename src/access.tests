import calls { CallError, Edit }
import server/access_test { Customer, Exception }
import server/scenarios { anonymous }
import server/two_worlds
import ./figures
import ./groups
import ./history
import ./main { play }
import ./people
import ./scenes/accounts { invited, joined, reset_a_password, signed_in }
import ./scenes/every_write { go_through_every_step, make_every_write, prepare_and_ask }
import ./scenes/owls { three_owls }
import ./scenes/steps { Milestone, TestGroup, add_friend, add_servers, with_delays }
import ./servers

const meant_to_be_shared: List<Exception> = [
  :shared("/_calls/account/join"),
  :shared("/_calls/reset/*"),
  :shared("/_calls/servers/list"),
  :shared_input("/_calls/membership/invitation", "code"),
  :shared_input("/_calls/membership/join", "code"),
  :shared_input("/_calls/groups/start", "home_id"),
  :shared_input("/_calls/groups/update", "home_id"),
]

// These fail if a player can see or change what's another group's, or use what's only for
// engineers. They find each export by themselves. An engineer's step can't be replayed once the
// set-up has gone past it, and a member's steps need an answer first, so each leaves some to the
// rest.
test "each route keeps users apart, at every step of a request" with scenarios {
  set_time_limit(5m)
  answers: List<Exception> = [
    :untested("/_calls/desk/offer"), :untested("/_calls/desk/decline"),
    :untested("/_calls/moving/start"), :untested("/_calls/moving/mark_failed"),
  ]
  access_test.run(play_with_servers, set_up_every_step, meant_to_be_shared + answers)
}

test "each route keeps users apart, while a request waits for its answer" with scenarios {
  set_time_limit(5m)
  later_steps: List<Exception> = [:untested("/_calls/requests/*"), :untested("/_calls/moving/*")]
  access_test.run(play_with_servers, set_up_request, meant_to_be_shared + later_steps)
}

test "each route keeps users apart, while a move waits for an engineer" with scenarios {
  set_time_limit(5m)
  earlier_steps: List<Exception> = [:untested("/_calls/desk/offer")]
  access_test.run(play_with_servers, set_up_acceptance, meant_to_be_shared + earlier_steps)
}

test "each route keeps users apart, while a move is under way" with scenarios {
  set_time_limit(5m)
  earlier_steps: List<Exception> = [
    :untested("/_calls/desk/offer"), :untested("/_calls/requests/*"),
  ]
  access_test.run(play_with_servers, set_up_start, meant_to_be_shared + earlier_steps)
}

// The next two play a scene twice, changing only a secret, and fail if any route then sends an
// outsider something different. privacy.tests does the same for capacity notes.
test "only engineers can tell what a player's email address is" with scenarios {
  set_time_limit(5m)
  two_worlds.run(play, worlds => {
    (admin, (bo, _)) = (signed_in("admin"), invited("bo"))
    _ = worlds.secretly_either(
      owner: admin,
      outsiders: [bo, anonymous()],
      () => admin.post_call(Server.people.invite("Ann", "ann@example.com", :player)),
      () => admin.post_call(Server.people.invite("Ann", "amy@example.com", :player)),
    )

    make_every_write(bo, admin, add_servers(admin, ["London", "Tokyo"]))
  })
}

// Outsiders are given every id and code in the scene, and the group's link is meant to let them in.
test "until a group asks, neither a stranger nor an engineer can tell its figures" with scenarios {
  set_time_limit(5m)
  two_worlds.run(
    play,
    worlds => {
      (owls, mal) = (three_owls(), joined("mal"))
      sheet = owls.cy.send(Server.figures.mine(owls.id))
      _ = worlds.secretly(owner: owls.cy, outsiders: [mal, copy owls.admin], () => {
        owls.cy.post_call(Server.figures.save(owls.id, Edit.of(sheet, with_delays(sheet, [
          ("Tokyo", 321),
        ]))))
      })

      for i, outsider in [copy mal, copy owls.admin] {
        _ = outsider.post_call(Server.history.page(owls.id, ""))
        reset_a_password(outsider, "spare{i}")
      }
    },
    except: ["POST /_calls/membership/join"],
  )
}

// Every player sees the same servers, so they belong to neither user's set-up.
fn play_with_servers(scene: fn()) {
  play(() => {
    _ = add_servers(signed_in("admin"), ["London", "Tokyo"])
    scene()
  })
}

// List what a lower role may use after `except`, so that a route that's added later is refused too.
const only_for_admins = """
  /_calls/people/* except /_calls/people/list /_calls/people/invite /_calls/people/withdraw
  /_calls/people/set_disabled
  """

const only_for_members = """
  /_calls/groups/show /_calls/groups/update /_calls/groups/confirm /_calls/figures/* /_calls/history/*
  /_calls/requests/* /_calls/membership/* except /_calls/membership/invitation /_calls/membership/join
  """

fn set_up_request(name: Str) -> Customer { set_up_until(name, :asked) }

fn set_up_acceptance(name: Str) -> Customer { set_up_until(name, :accepted) }

fn set_up_start(name: Str) -> Customer { set_up_until(name, :moving) }

fn set_up_until(name: Str, milestone: Milestone) -> Customer {
  set_up_users(name, (group, complaint) => {
    prepare_and_ask(group, complaint)
    group.advance(from: :asked, to: milestone, server: "Tokyo", agreeing: [group.ann])
  })
}

fn set_up_every_step(name: Str) -> Customer {
  set_up_users(name, (group, complaint) => go_through_every_step(group, complaint))
}

// This is called for each of two users, on one server. If the test can't make an export work, it
// prints a line to add here, and a release waits for that.
fn set_up_users(name: Str, take_steps: fn(TestGroup, Str) fails CallError) -> Customer {
  (user, signed_out, admin) = (joined(name), joined("old-{name}"), signed_in("admin"))
  expect signed_out.post("/_calls/sign_out", "").status() == 204
  ((clerk, _), (leaver, leaver_id)) =
    (invited("clerk-{name}", :engineer), invited("left-{name}", :engineer))

  servers = Map.of(user.send(Server.servers.list()), server => (server.name, server.id))
  id = user.send(Server.groups.start("Team {name}", servers["London"], "Town {name}"))
  friend = add_friend(user, id, "friend-{name}")
  removed = add_friend(user, id, "removed-{name}")
  group = TestGroup(id, admin, user, friend, user, servers)
  group.remove("removed-{name}")
  take_steps(group, "Lag for {name}")
  Customer {
    people: [user],
    staff: [copy admin, copy clerk],  // They may see every user's data.
    staff_only: [
      "/_calls/contacts/*", "/_calls/desk/*", "/_calls/disabled/*", "/_calls/move_list/*",
      "/_calls/moving/*", "/_calls/people/*", "/_calls/removals/*", "/_calls/servers/add",
      "/_calls/servers/managed", "/_calls/servers/update",
    ],
    refused: [
      (signed_out, "/_calls/account/me"),
      (clerk, only_for_admins),
      (removed, only_for_members),
    ],
    leavers: [(leaver, admin.new_call(Server.people.set_disabled(leaver_id, true)))],
  }
}
