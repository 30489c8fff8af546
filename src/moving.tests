// An engineer sees an accepted move through. These use the two Owls of scenes/owls.tests.
import calls { Edit }
import tasks
import test_tabs { css }
import server/scenarios { kill, wait }
import ./account
import ./desk
import ./figures { Sheet }
import ./groups { Settings }
import ./history
import ./main { play }
import ./people
import ./progress { Route }
import ./requests
import ./scenes/accounts { invited }
import ./scenes/owls { two_owls }
import ./scenes/screens { headline }
import ./scenes/steps { TestGroup, id_of, retire }
import ./servers { Details }

test "an accepted move waits for an engineer, who sees it through" with scenarios, test_tabs {
  play(() => {
    (owls, (fay, _)) = (two_owls(:agreed), invited("fay", :engineer))
    expect fay.send(Server.moving.start(owls.at_desk())) fails e
      and e.message == "The group hasn't accepted the move."
    owls.accept(owls.ann)
    expect owls.report().home.name == "London"
    expect fay.send(Server.moving.mark_done(owls.at_desk())) fails e
      and e.message == "The move hasn't been started."
    expect owls.correct(owls.ann, "Tokyo") fails e and e.message.starts_with("While a request")
    expect owls.remove("bo") fails e and e.message.contains("while an offer is open")

    tab = fay.open_tab("/desk/{owls.id}")
    expect tab.texts(css("main > header .row > *")) == ["Accepted"]
    expect not tab.is_visible("Done…")
    tab.click("Start…")
    tab.click("Start the move")
    expect owls.report().home.name == "London" and not tab.is_visible("Decline…")
    wait(1s)
    tab.click("Done…")
    tab.click("Mark it done")
    expect tab.texts(css("main > header .row > *")) == ["Moved", "from London to Dallas"]

    group = owls.report()
    expect group.home.name == "Dallas" and group.players.all(it => it.has_confirmed)
    expect group.progress?.status == some(:moved(Route { from: "London", to: "Dallas" }))
    expect owls.lines()[..3] == [
      "fay marked the move to Dallas as done",
      "fay started the move to Dallas",
      "ann accepted the move to Dallas",
    ]
    owls.ask(owls.bo, "Again")
  })
}

test "a group is held still while it moves, through a restart and for as long as it takes"
    with scenarios {
  play(() => {
    (owls, (fay, fay_id), (gus, _)) =
      (two_owls(:agreed), invited("fay", :engineer), invited("gus", :engineer))
    TestGroup { admin, ann, bo, cy, .. } = owls
    owls.accept(ann)
    fay.send(Server.moving.start(owls.at_desk()))
    if each(false, true) {
      kill()
      scenarios.start([])
      wait(72h)
    }

    (before, reason) =
      (owls.report(), "The group's move is under way, so that has to wait until it has ended.")
    step = Seen.of(before.terms.step)
    expect gus.send(Server.moving.start(owls.at_desk())) fails e
      and e.message == "The move is already under way."
    expect owls.enter(bo, [("Tokyo", 241)]) fails e and e.message == reason
    expect owls.take_back(bo) fails e and e.message == reason
    expect owls.leave(bo) fails e and e.message == reason
    expect ann.send(Server.requests.withdraw(step)) fails e and e.message == reason
    expect ann.send(Server.requests.turn_down(step)) fails e and e.message == reason
    expect owls.remove("bo") fails e and e.message == reason
    expect owls.join(cy, "Cairo") fails e and e.message == reason
    expect gus.send(Server.desk.decline(owls.at_desk(), "No.")) fails e and e.message == reason
    expect owls.offer("Tokyo") fails e and e.message == reason
    expect retire(gus, owls.server_ids["Dallas"]) fails e
      and e.message.starts_with("A move to this server is under way")
    owls.accept(bo)
    owls.agree(bo)
    expect owls.report() == before

    admin.send(Server.people.set_disabled(fay_id, true))
    gus.send(Server.moving.mark_done(owls.at_desk()))
    expect owls.report().home.name == "Dallas"
  })
}

test "members see who started the move and when, and have nothing to press"
    with scenarios, test_tabs {
  play(() => {
    owls = two_owls(:accepted)
    wait(2h)
    owls.start_move()
    wait(5m)
    for member in [copy owls.ann, copy owls.bo] {
      tab = member.open_tab("/")
      expect tab.texts(css(".group-card .badge")) == ["Move under way"]
      tab.click("Owls")
      expect headline(tab) == "The move to Dallas is under way"
      expect tab.texts(css(".started")) == ["Admin started it 5 minutes ago."]
      expect tab.count(css(".request-panel button")) == 0
      tab.click("Figures")
      expect tab.texts(css("form .alert"))
        == ["Figures can't be changed while the move is under way."]
      tab.click("Members")
      expect tab.is_disabled("Leave the group")
    }

    expect owls.admin.open_tab("/desk/{owls.id}").texts(css("main > header .row > *"))
      == ["Under way"]
  })
}

test "messages, names and places still work during a move" with scenarios {
  play(() => {
    owls = two_owls(:moving)
    TestGroup { id, admin, ann, bo, .. } = owls
    seen = owls.at_desk()
    for writer in [copy bo, copy admin] { writer.send(Server.history.say(id, "Nearly there")) }
    _ = bo.send(Server.account.rename(Edit.of("bo", "Bob")))
    sheet = bo.send(Server.figures.mine(id))
    _ = bo.send(Server.figures.save(id, Edit.of(sheet, Sheet { ..sheet, place: "Salem" })))
    settings = Settings { name: "Owls", home_id: owls.server_ids["London"] }
    _ = ann.send(Server.groups.update(id, Edit.of(settings, Settings {
      ..settings,
      name: "Wrens",
    })))

    admin.send(Server.moving.mark_done(seen))
    group = owls.report()
    expect (group.name, group.players[1].name, group.players[1].place) == ("Wrens", "Bob", "Salem")
  })
}

test "a move can't start while its server is retired, and then needs no new acceptance"
    with scenarios {
  play(() => {
    owls = two_owls(:agreed)
    (admin, dallas) = (copy owls.admin, owls.server_ids["Dallas"])
    owls.accept(owls.ann)
    retire(admin, dallas)
    expect not admin.send(Server.desk.review(owls.id)).may.start_move
    expect admin.send(Server.moving.start(owls.at_desk())) fails e
      and e.message.starts_with("Dallas has been retired")
    retire(admin, dallas, is_retired: false)
    admin.send(Server.moving.start(owls.at_desk()))

    // Only retiring it has to wait, and only the new server.
    _ = admin.send(
      Server.servers.update(
        dallas,
        Edit.of(Details { name: "Dallas" }, Details { name: "Texas", note: "Busy" }),
      )
    )
    retire(admin, owls.server_ids["London"])
    admin.send(Server.moving.mark_done(owls.at_desk()))
    retire(admin, dallas)
    expect owls.report().home.name == "Texas"
  })
}

test "when starting a move and retiring its server race, exactly one of them succeeds"
    with scenarios {
  set_time_limit(5m)
  play(() => {
    owls = two_owls(:accepted)
    retiring = Edit.of(Details { name: "Dallas" }, Details { name: "Dallas", is_retired: true })
    racing = [
      owls.admin.new_call(Server.moving.start(owls.at_desk())),
      owls.admin.new_call(Server.servers.update(owls.server_ids["Dallas"], retiring)),
    ]
    succeeded = simulate(only: [], () => tasks.map_index(2, i => racing[i].send().status() == 200))
    expect succeeded[0] != succeeded[1]
  })
}

test "a move that fails leaves the group where it was, and its request needs an answer again"
    with scenarios, test_tabs {
  play(() => {
    (owls, (fay, _)) = (two_owls(:moving), invited("fay", :engineer))
    admins_done = Server.moving.mark_done(owls.at_desk())
    tab = fay.open_tab("/desk/{owls.id}")
    tab.click("Failed…")
    tab.type("What went wrong?", " ")
    tab.click("Mark it failed")
    expect owls.admin.send(Server.desk.review(owls.id)).may.end_move
    tab.type("What went wrong?", "The transfer timed out")
    tab.click("Mark it failed")
    expect tab.is_visible("Needs an answer") and not tab.is_visible("Mark it failed")
    expect fay.open_tab("/desk").is_visible("1 request needs an answer.")

    bos_tab = owls.bo.open_tab("/groups/{owls.id}")
    expect bos_tab.is_visible("2 players, on London")
      and headline(bos_tab) == "The move to Dallas failed"
    expect bos_tab.texts(css(".quote > *"))[..2]
      == ["The transfer timed out", "fay marked the move to Dallas as failed"]
    line = copy owls.bo.send(Server.history.page(owls.id, "")).items[0]
    expect (line.author, line.action, line.quote)
      == ("fay", "marked the move to Dallas as failed", "The transfer timed out")
    expect owls.admin.send(admins_done) fails e and e.code == "changed_elsewhere"

    fay.send(Server.desk.offer(owls.at_desk(), owls.server_ids["Dallas"], ""))
    expect owls.accept(owls.ann) fails e and e.message == "It can go ahead once bo has agreed."
    owls.agree(owls.bo)
    owls.accept(owls.ann)
    expect fay.send(Server.moving.mark_failed(owls.at_desk(), "No.")) fails e
      and e.message == "The move hasn't been started."
    fay.send(Server.moving.start(owls.at_desk()))
    expect owls.admin.send(admins_done) fails e and e.code == "changed_elsewhere"
    expect owls.admin.send(Server.desk.review(owls.id)).may.end_move
  })
}

test "a failure heads the group's screen, above its reason, until the request is answered"
    with scenarios, test_tabs {
  play(() => {
    owls = two_owls()
    tab = owls.ann.open_tab("/groups/{owls.id}")
    tab.click("Compare Dallas")
    expect tab.texts(css("#comparison h2")) == ["If the group moved to Dallas"]

    owls.advance(to: :moving, agreeing: [owls.bo])
    owls.mark_failed("The transfer timed out")
    tab.reload()
    expect tab.texts(css(".request-panel h2, .request-panel blockquote"))
      == ["The move to Dallas failed", "The transfer timed out", "Please"]

    owls.offer("Dallas")
    owls.turn_down(owls.ann)
    tab.reload()
    expect tab.texts(css(".request-panel h2, .request-panel blockquote"))
      == ["Your request is with the engineers", "Please"]
  })
}

test "after a failure the group is free again, and only a move that's done clears its removals"
    with scenarios {
  play(() => {
    owls = two_owls(:moving)
    owls.mark_failed("It timed out.")
    expect owls.correct(owls.ann, "Tokyo") fails e and e.message.starts_with("While a request")
    owls.remove("bo")

    owls.advance(from: :asked, to: :moving)
    owls.mark_failed("It timed out again.")
    expect owls.removed_names() == ["bo"]

    owls.advance(from: :asked, to: :moved)
    owls.ask(owls.ann, "Again")
    expect owls.removed_names().is_empty()
  })
}

test "when Done and Failed race, exactly one of them succeeds" with scenarios {
  set_time_limit(5m)
  play(() => {
    (owls, (fay, _)) = (two_owls(:moving), invited("fay", :engineer))
    racing = [
      owls.admin.new_call(Server.moving.mark_done(owls.at_desk())),
      fay.new_call(Server.moving.mark_failed(owls.at_desk(), "It timed out.")),
    ]
    succeeded = simulate(only: [], () => tasks.map_index(2, i => racing[i].send().status() == 200))
    expect succeeded[0] != succeeded[1]
    expect owls.report().home.name == if succeeded[0] { "Dallas" } else { "London" }
  })
}

test "a Start counts only for the acceptance that was on the screen" with scenarios {
  play(() => {
    owls = two_owls(:agreed)
    too_early = Server.moving.start(owls.at_desk())
    owls.accept(owls.ann)
    first_screen = Server.moving.start(owls.at_desk())
    expect owls.admin.send(too_early) fails e and e.code == "changed_elsewhere"

    for delay in [151, 150] { owls.enter(owls.ann, [("Tokyo", delay)]) }
    expect owls.admin.send(first_screen) fails e and e.code == "changed_elsewhere"
    owls.agree(owls.bo)
    expect owls.start_move() fails e and e.message == "The group hasn't accepted the move."
    owls.accept(owls.bo)
    expect owls.admin.send(first_screen) fails e and e.code == "changed_elsewhere"

    second_screen = owls.at_desk()
    owls.admin.send(Server.moving.start(second_screen))
    expect owls.admin.send(Server.moving.mark_done(second_screen)) fails e
      and e.code == "changed_elsewhere"
  })
}

test "an answer from before the group accepted is refused, even once the acceptance has gone"
    with scenarios {
  play(() => {
    owls = two_owls(:agreed)
    owls.turn_down(owls.ann)
    while_waiting = owls.at_desk()
    owls.offer("Dallas")
    owls.agree(owls.bo)
    seen = each(while_waiting, owls.at_desk())
    owls.accept(owls.ann)
    match each(0..3) {
      0 => {}
      1 => owls.turn_down(owls.ann)
      else => {
        owls.start_move()
        owls.mark_failed("It timed out.")
      }
    }

    answers = [
      Server.desk.decline(seen, "No."),
      Server.desk.offer(seen, owls.server_ids["Tokyo"], ""),
    ]
    for answer in answers {
      expect owls.admin.send(answer) fails e and e.code == "changed_elsewhere"
    }
  })
}

test "if the group accepts while an engineer is writing, their first press only says so"
    with scenarios, test_tabs {
  play(() => {
    owls = two_owls(:agreed)
    tab = owls.admin.open_tab("/desk/{owls.id}")
    tab.click("Decline…")
    tab.type("Reason", "Nobody has accepted.")
    owls.accept(owls.ann)
    wait(3s)
    tab.click("Decline")
    expect tab.has_text(css("body"), "changed since") and owls.accepted_by() == "ann"
  })
}

test "a question that was asked about one start isn't answered for the next"
    with scenarios, test_tabs {
  play(() => {
    owls = two_owls(:moving)
    tab = owls.admin.open_tab("/desk/{owls.id}")
    tab.click("Done…")
    (fay, _) = invited("fay", :engineer)
    fay.send(Server.moving.mark_failed(owls.at_desk(), "It timed out."))
    sees_failure = each(false, true)
    if sees_failure { wait(3s) }
    owls.advance(from: :asked, to: :accepted, agreeing: [owls.bo])
    fay.send(Server.moving.start(owls.at_desk()))
    wait(3s)
    if sees_failure {
      expect not tab.is_visible("Mark it done")  // The question went with its button.
    } else {
      tab.click("Mark it done")
      expect tab.has_text(css("body"), "changed since")
    }

    expect owls.report().handover.is_moving
  })
}

test "a member can't start or end the move, even as an engineer" with scenarios {
  play(() => {
    owls = two_owls(:agreed)
    if each(false, true) {
      owls.admin.send(Server.people.set_role(id_of(owls.report(), "bo"), :engineer))
    }

    owls.accept(owls.ann)
    expect not owls.bo.send(Server.groups.show(owls.id)).may.start_move
    expect owls.bo.send(Server.moving.start(owls.at_desk())) fails e and e.kind is :forbidden
    owls.start_move()
    expect not owls.bo.send(Server.groups.show(owls.id)).may.end_move
    expect owls.bo.send(Server.moving.mark_done(owls.at_desk())) fails e and e.kind is :forbidden
    expect owls.bo.send(Server.moving.mark_failed(owls.at_desk(), "No.")) fails e
      and e.kind is :forbidden
  })
}

test "when starting and taking back race, exactly one of them succeeds" with scenarios {
  set_time_limit(5m)
  play(() => {
    owls = two_owls(:accepted)
    racing = [
      owls.admin.new_call(Server.moving.start(owls.at_desk())),
      owls.bo.new_call(Server.requests.take_back(owls.id)),
    ]
    succeeded = simulate(only: [], () => tasks.map_index(2, i => racing[i].send().status() == 200))
    expect succeeded[0] != succeeded[1]

    group = owls.admin.send(Server.desk.review(owls.id))
    some(:offered(offer)) = group.progress?.status else never
    expect (group.may.end_move, offer.accepted is not none, offer.slowed[0].consent is :agreed)
      == (succeeded[0], succeeded[0], succeeded[0])
  })
}

test "a move is started once and done once, even if the server crashes or its disk fails"
    with scenarios {
  set_time_limit(5m)
  play(() => {
    owls = two_owls(:accepted)
    for step in ["start", "done"] {
      press = if step == "start" {
        Server.moving.start(owls.at_desk())
      } else {
        Server.moving.mark_done(owls.at_desk())
      }

      same_call = owls.admin.with_header("idempotency-key", step)
      _ = simulate(() => same_call.post_call(press))
      same_call.send(press)
    }

    expect owls.report().home.name == "Dallas"
    expect owls.lines().count(it => it.contains("the move to Dallas")) == 3
  })
}
