// Confirming which server a group is on.
import calls { Edit, Seen }
import tasks
import test_tabs { css }
import server/scenarios { becomes_true, checkpoint, kill, start, wait }
import ./account
import ./groups { Settings }
import ./main { play }
import ./membership
import ./requests
import ./scenes/inbox { told }
import ./scenes/owls { three_owls, two_owls }
import ./scenes/screens { column, headline }
import ./scenes/steps { TestGroup, add_server }
import ./servers { Details }

fn expect_waiting_for(owls: TestGroup, names: Str, server: Str) {
  expect not owls.report().may.ask
  for member in [copy owls.ann, copy owls.bo] {
    expect owls.ask(member) fails e
      and e.message == "First {names} must confirm that the group is on {server}."
  }
}

test "a captain can't get round someone's agreement by correcting the server" with scenarios {
  play(() => {
    owls = two_owls()
    owls.correct(owls.ann, "Tokyo")
    expect owls.advance(to: :moved) fails e and e.kind is :invalid
    expect owls.report().home.name == "Tokyo"
  })
}

test "a correction is mailed, and has to be confirmed even if it's put back" with scenarios {
  play(() => {
    (owls, since) = (two_owls(), checkpoint())
    owls.correct(owls.ann, "Tokyo")
    expect told(since, "has changed which server") == ["bo"]
    expect_waiting_for(owls, "bo", "Tokyo")
    owls.correct(owls.ann, "London")
    kill()
    start([])
    expect_waiting_for(owls, "bo", "London")

    owls.confirm(owls.bo, "London")
    expect owls.advance(to: :moved) fails e and e.message == "It can go ahead once bo has agreed."
    some(:offered(offer)) = owls.report().progress?.status else never
    expect offer.slowed.map(it => (it.name, it.added)) == [("bo", 105)]
    owls.advance(from: :offered, to: :moved, agreeing: [owls.bo])
    expect owls.report().home.name == "Dallas"
  })
}

test "a confirmation is for the server that was shown, and a second changes nothing"
    with scenarios {
  play(() => {
    owls = two_owls()
    owls.correct(owls.ann, "Tokyo")
    owls.correct(owls.ann, "Dallas")
    expect owls.confirm(owls.bo, "Tokyo") fails e and e.code == "changed_elsewhere"
    owls.confirm(owls.ann, "Dallas")
    expect owls.confirm(each(copy owls.cy, copy owls.admin), "Dallas") fails e
      and e.kind is :not_found
    expect_waiting_for(owls, "bo", "Dallas")

    for _ in 0..2 { owls.confirm(owls.bo, "Dallas") }
    expect owls.lines()[..2]
      == ["bo confirmed that the group is on Dallas", "ann corrected the group's server to Dallas"]
    owls.ask(owls.ann)
  })
}

test "new figures or names neither end a confirmation nor give one" with scenarios {
  play(() => {
    (owls, has_confirmed) = (two_owls(), each(false, true))
    owls.correct(owls.ann, "Tokyo")
    if has_confirmed { owls.confirm(owls.bo, "Tokyo") }
    owls.enter(owls.bo, [("Tokyo", 250)])
    _ = owls.bo.send(Server.account.rename(Edit.of("bo", "Beau")))
    tokyo = owls.server_ids["Tokyo"]
    _ = owls.ann.send(
      Server.groups.update(
        owls.id,
        Edit.of(
          Settings { name: "Owls", home_id: tokyo },
          Settings { name: "Larks", home_id: tokyo },
        ),
      )
    )
    _ = owls.admin.send(
      Server.servers.update(tokyo, Edit.of(Details { name: "Tokyo" }, Details { name: "Osaka" }))
    )
    if has_confirmed { owls.ask(owls.ann) } else { expect_waiting_for(owls, "Beau", "Osaka") }
  })
}

test "a group doesn't wait for someone who has gone, but does for a new captain" with scenarios {
  play(() => {
    owls = three_owls()
    owls.correct(owls.ann, "Lisbon")
    expect_waiting_for(owls, "bo and cy", "Lisbon")
    owls.leave(owls.cy)
    expect_waiting_for(owls, "bo", "Lisbon")
    owls.leave(owls.ann)
    expect owls.ask(owls.bo) fails e and e.message.starts_with("First bo must confirm")
    if each(true, false) {
      owls.confirm(owls.bo, "Lisbon")
    } else {
      owls.correct(owls.bo, "Dallas")
    }

    owls.ask(owls.bo)
  })
}

test "when a correction, a confirmation and a request race, no request rests on the correction"
    with scenarios {
  set_time_limit(5m)
  play(() => {
    simulate(only: [], () => {
      owls = two_owls()
      saved = Settings { name: "Owls", home_id: owls.server_ids["London"] }
      corrected = Settings { ..saved, home_id: owls.server_ids["Tokyo"] }
      racing = [
        owls.ann.new_call(Server.groups.update(owls.id, Edit.of(saved, corrected))),
        owls.bo.new_call(Server.requests.ask(owls.id, "Please")),
        owls.bo.new_call(Server.groups.confirm(owls.id, Seen.of(saved.home_id))),
      ]
      succeeded = tasks.map_index(3, i => racing[i].send().status() == 200)
      expect succeeded[0] != succeeded[1]
      if succeeded[0] {
        expect_waiting_for(owls, "bo", "Tokyo")
      } else {
        expect succeeded[2] and owls.report().home.name == "London"
      }
    })
  })
}

test "a member is told who changed the server, and confirms it" with scenarios, test_tabs {
  play(() => {
    owls = three_owls()
    owls.correct(owls.ann, "Lisbon")
    (anns_tab, tab) = (owls.ann.open_tab("/groups/{owls.id}"), owls.bo.open_tab("/"))
    expect tab.texts(css(".group-card .badge")) == ["Your confirmation is needed"]
    tab.click("Owls")
    for it in [copy anns_tab, copy tab] {
      expect it.texts(css(".request-panel hgroup p")) == [
        "ann changed the group's server from London to Lisbon.",
        "Before you can ask for a move, bo and cy must confirm it.",
      ]
    }

    expect headline(anns_tab) == "Waiting for confirmation"
    expect anns_tab.count(css(".request-panel button")) == 0
    tab.click("Confirm that we play on Lisbon")
    expect headline(tab) == "Waiting for confirmation"
    expect tab.is_visible("Before you can ask for a move, cy must confirm it.")
    owls.confirm(owls.cy, "Lisbon")
    expect becomes_true(5s, () => anns_tab.is_visible("Ask for a move"))
  })
}

test "a press meant for one server doesn't confirm the next" with scenarios, test_tabs {
  play(() => {
    owls = two_owls()
    owls.correct(owls.ann, "Tokyo")
    tab = owls.bo.open_tab("/groups/{owls.id}")
    owls.correct(owls.ann, "Dallas")
    wait(3s)
    tab.click("Confirm that we play on Dallas")
    expect tab.has_text(css("body"), "changed since")
    expect tab.is_visible("ann changed the group's server from Tokyo to Dallas.")
    expect_waiting_for(owls, "bo", "Dallas")
    wait(1s)
    tab.click("Confirm that we play on Dallas")
    expect tab.is_visible("Ask for a move")
  })
}

test "someone who has confirmed is still told that their figures are missing"
    with scenarios, test_tabs {
  play(() => {
    owls = three_owls()
    owls.correct(owls.ann, "Tokyo")
    tab = owls.cy.open_tab("/groups/{owls.id}")
    tab.click("Confirm that we play on Tokyo")
    expect headline(tab) == "Your figures are needed" and tab.is_visible("Enter my figures")
    expect tab.is_visible("Before you can ask for a move, bo must confirm it.")
  })
}

test "the longest names don't push a correction wider than a phone" with scenarios, test_tabs {
  play(() => {
    var owls = two_owls()
    long = "W".repeat(40)
    owls.server_ids[long] = add_server(owls.admin, long)
    _ = owls.ann.send(Server.account.rename(Edit.of("ann", long)))
    owls.correct(owls.ann, long)
    tab = owls.bo.open_tab("/groups/{owls.id}")
    tab.resize(390, 800)
    expect tab.is_visible("Confirm that we play on {long}")
    expect not tab.overflows_horizontally(css("html"))
  })
}

test "joining confirms the server that the invitation showed, and no other"
    with scenarios, test_tabs {
  is_following = each(true, false)
  play(() => {
    owls = two_owls()
    tab = owls.cy.open_tab("/join/{owls.invite_code()}")
    expect tab.is_visible("By joining, you confirm that the group plays on London.")
    tab.type("Where you play from", "Cairo")
    if is_following {
      owls.correct(owls.ann, "Tokyo")
      wait(3s)
      tab.click("Join the group")
    } else {
      tab.set_network(:late_request(5s))
      tab.click("Join the group")
      owls.correct(owls.ann, "Tokyo")
      tab.set_network(:ok)
    }

    wait(10s)
    expect owls.report().players.size == 2 and tab.has_text(css("body"), "changed since")
    expect tab.is_visible("By joining, you confirm that the group plays on Tokyo.")
    tab.click("Join the group")
    owls.enter(owls.cy, [("London", 90), ("Dallas", 80), ("Tokyo", 70)])
    expect_waiting_for(owls, "bo", "Tokyo")
  })
}

test "an invitation from before a move is refused too" with scenarios {
  play(() => {
    owls = two_owls()
    joining = Server.membership.join(owls.invite_code(), Seen.of(owls.report().home.id), "Cairo")
    owls.advance(to: :moved, agreeing: [owls.bo])
    expect owls.cy.send(joining) fails e and e.code == "changed_elsewhere"
  })
}

test "a member confirms nothing by following the link, unless they had left" with scenarios {
  play(() => {
    owls = two_owls()
    owls.correct(owls.ann, "Tokyo")
    owls.join(owls.bo, "Leeds")
    expect_waiting_for(owls, "bo", "Tokyo")
    owls.leave(owls.bo)
    owls.join(owls.bo, "Leeds")
    expect owls.report().correction is none
  })
}

test "only the captain corrects the server, and only while no request is open"
    with scenarios, test_tabs {
  play(() => {
    owls = two_owls()
    expect owls.correct(owls.bo, "Tokyo") fails e and e.kind is :forbidden
    owls.ask(owls.ann)
    if each(false, true) { owls.offer("Dallas") }
    expect owls.correct(owls.ann, "Tokyo") fails e
      and e.message.starts_with("While a request is open")
    owls.withdraw(owls.ann)
    expect owls.correct(owls.bo, "Tokyo") fails e and e.kind is :forbidden

    tab = owls.ann.open_tab("/groups/{owls.id}/members")
    tab.type("Server you play on now", "Tokyo")
    tab.click("Save")
    expect_waiting_for(owls, "bo", "Tokyo")
  })
}

test "a move needs no confirming, and is still told as it was after a correction"
    with scenarios, test_tabs {
  play(() => {
    owls = two_owls(:moved)
    expect owls.report().may.ask and owls.report().correction is none
    owls.correct(owls.ann, "Tokyo")
    expect_waiting_for(owls, "bo", "Tokyo")

    desk_tab = owls.admin.open_tab("/desk")
    expect desk_tab.is_visible("from London to Dallas") and column(desk_tab, 2) == ["Tokyo"]
    desk_tab.click("Owls")
    expect desk_tab.texts(css("main > header .row > *")) == ["Moved", "from London to Dallas"]

    tab = owls.bo.open_tab("/groups/{owls.id}")
    expect tab.is_visible("ann changed the group's server from Dallas to Tokyo.")
    tab.click("Confirm that we play on Tokyo")
    expect headline(tab) == "You moved from London to Dallas"
      and tab.is_visible("2 players, on Tokyo")
    tab.click("Groups")
    expect tab.texts(css(".group-card .row > *")) == ["Moved", "from London to Dallas"]
  })
}

test "a form that was open during a move doesn't put the old server back"
    with scenarios, test_tabs {
  (opens_first, types_first) = (each(false, true), each(false, true))
  play(() => {
    owls = two_owls()
    if not opens_first { owls.ask(owls.ann) }
    tab = owls.ann.open_tab("/groups/{owls.id}/members")
    if types_first { tab.type("Group name", "Larks") }
    if opens_first {
      tab.type("Server you play on now", "Tokyo")
      owls.ask(owls.ann)
    }

    wait(3s)
    owls.advance(from: :asked, to: :moved, agreeing: [owls.bo])
    wait(3s)
    expect tab.value("Server you play on now") == owls.server_ids["Dallas"]
    tab.type("Group name", "Larks")
    for _ in 0..2 {
      tab.click("Save")  // The first press may only tell her of the change.
      wait(1s)
    }

    expect tab.texts(css("h1")) == ["Larks"] and tab.is_visible("2 players, on Dallas")
  })
}
