// Accepting an offer, which hands the move to the engineers. The figures are in scenes/owls.tests.
import calls { Seen }
import tasks
import test_tabs { css }
import server/scenarios { becomes_true, kill, start, wait }
import ./main { play }
import ./requests
import ./scenes/owls { three_owls }
import ./scenes/screens { headline }
import ./scenes/steps { add_friend }

test "once everyone slowed has agreed, any member accepts, and an engineer moves the group"
    with scenarios, test_tabs {
  play(() => {
    owls = three_owls(:offered)
    tab = owls.cy.open_tab("/groups/{owls.id}")
    expect tab.is_visible("It can go ahead once ann has agreed.")
      and not tab.is_visible("Accept the move")
    owls.agree(owls.ann)
    expect becomes_true(5s, () => tab.is_visible("Everyone whom it slows down has agreed."))
    wait(1s)
    tab.click("Accept the move")
    tab.click("Accept")
    expect headline(tab) == "cy accepted the move to Dallas"
      and tab.is_visible("It's waiting for an engineer to make the move in the game.")
      and tab.is_visible("3 players, on London")
      and not tab.is_visible("Accept the move")
    owls.carry_out()
    expect becomes_true(5s, () => headline(tab) == "You moved from London to Dallas")
      and tab.is_visible("3 players, on Dallas")
    expect owls.admin.open_tab("/desk").texts(css("tbody td:nth-child(7) .two-lines > *"))
      == ["Moved", "from London to Dallas"]

    // Gains and losses are now measured from Dallas.
    tab.click("Compare London")
    expect tab.texts(css(".outcomes .change")) == ["105 ms faster", "40 ms slower", "80 ms slower"]
  })
}

test "a move that slows nobody needs no agreement" with scenarios, test_tabs {
  play(() => {
    owls = three_owls(:asked)
    owls.enter(owls.ann, [("Lisbon", 15)])
    owls.offer("Lisbon")
    expect owls.ann.open_tab("/groups/{owls.id}").is_visible("It slows nobody down.")
    owls.accept(owls.cy)
    owls.carry_out()
    expect owls.report().home.name == "Lisbon"
  })
}

test "a move waits for everyone whom it slows, and the refusal names them" with scenarios {
  play(() => {
    owls = three_owls(:agreed)
    owls.enter(owls.bo, [("Dallas", 91)])
    expect owls.accept(owls.cy) fails e
      and e.message == "It can go ahead once ann and bo have agreed."
    owls.agree(owls.bo)
    expect owls.accept(owls.cy) fails e and e.message == "It can go ahead once ann has agreed."
    owls.agree(owls.ann)
    owls.accept(owls.cy)
    owls.carry_out()
    expect owls.accept(owls.cy) fails e and e.message == "That offer is no longer open."
  })
}

test "a missing figure holds the move up, even from someone who had nothing to agree to"
    with scenarios {
  play(() => {
    owls = three_owls(:offered)
    owls.enter(owls.bo, [(each("London", "Dallas"), none)])
    expect owls.agree(owls.ann) fails e and e.message.starts_with("Some figures are missing")
    expect owls.accept(owls.cy) fails e
      and e.message == "It needs figures for both London and Dallas from bo."
  })
}

test "a newcomer's figures are needed, and then their agreement" with scenarios, test_tabs {
  play(() => {
    owls = three_owls(:agreed)
    di = add_friend(owls.ann, owls.id, "di")
    expect di.open_tab("/").texts(css(".group-card .badge")) == ["Your figures are needed"]
    expect owls.accept(owls.cy) fails e and e.message.ends_with("from di.")
    owls.enter(di, [("London", 20), ("Dallas", 140)])
    expect owls.accept(owls.cy) fails e
      and e.message == "It can go ahead once ann and di have agreed."
  })
}

test "nobody moves to a server that was retired after it was offered" with scenarios {
  play(() => {
    owls = three_owls(:agreed)
    owls.retire("Dallas")
    expect owls.accept(owls.cy) fails e and e.message.starts_with("Dallas has been retired")
    expect owls.agree(owls.ann) fails e and e.message == "Dallas has been retired."
  })
}

test "an old screen can't accept after an agreement is taken back" with scenarios {
  play(() => {
    owls = three_owls(:agreed)
    accepting = Server.requests.accept(Seen.of(owls.report().terms))
    expect owls.admin.send(accepting) fails e and e.kind is :not_found
    owls.take_back(owls.ann)
    expect owls.cy.send(accepting) fails e and e.code == "changed_elsewhere"
    expect owls.accept(owls.cy) fails e and e.message == "It can go ahead once ann has agreed."
  })
}

test "when taking back and accepting race, no acceptance is left standing" with scenarios {
  set_time_limit(5m)
  play(() => {
    simulate(only: [], () => {
      owls = three_owls(:agreed)
      racing = [
        owls.cy.new_call(Server.requests.accept(Seen.of(owls.report().terms))),
        owls.ann.new_call(Server.requests.take_back(owls.id)),
      ]
      succeeded = tasks.map_index(2, i => racing[i].send().status() == 200)
      expect succeeded[1] and owls.accepted_by() is none
      expect owls.accept(owls.cy) fails e and e.message == "It can go ahead once ann has agreed."
    })
  })
}

test "an agreement lasts through a restart, and so does its lapse" with scenarios {
  play(() => {
    (owls, has_lapsed) = (three_owls(:agreed), each(false, true))
    if has_lapsed { owls.enter(owls.cy, [("Lisbon", 151)]) }
    kill()
    start([])
    expect (owls.accept(owls.cy) fails _) == has_lapsed
  })
}

test "a move is accepted once, even if the server crashes or its disk fails" with scenarios {
  set_time_limit(5m)
  play(() => {
    owls = three_owls(:agreed)
    accepting = Server.requests.accept(Seen.of(owls.report().terms))
    same_call = owls.cy.with_header("idempotency-key", "the-move")
    _ = simulate(() => same_call.post_call(accepting))
    same_call.send(accepting)
    expect owls.accepted_by() == "cy" and owls.lines().count(it => it.contains("accepted")) == 1
  })
}

test "a button for one offer doesn't accept or turn down the next" with scenarios {
  play(() => {
    owls = three_owls(:agreed)
    seen = owls.report().terms
    owls.offer("Virginia")
    owls.agree(owls.ann)
    expect owls.cy.send(Server.requests.accept(Seen.of(seen))) fails e
      and e.code == "changed_elsewhere"
    expect owls.ann.send(Server.requests.turn_down(Seen.of(seen.step))) fails e
      and e.code == "changed_elsewhere"
  })
}

test "a member's first screen follows the move from offer to end" with scenarios, test_tabs {
  play(() => {
    owls = three_owls(:offered)
    tab = owls.bo.open_tab("/")
    expect tab.is_visible("Waiting for agreement")
    owls.agree(owls.ann)
    expect becomes_true(5s, () => tab.is_visible("Ready to move"))
    owls.accept(owls.cy)
    expect becomes_true(5s, () => tab.is_visible("Waiting for an engineer"))
    owls.carry_out()
    expect becomes_true(5s, () => tab.is_visible("Moved"))
    expect tab.is_visible("No ranked server is fairer than Dallas")
  })
}

test "accepting twice changes nothing, even from a screen that hasn't had the first"
    with scenarios {
  play(() => {
    owls = three_owls(:agreed)
    accepting = Server.requests.accept(Seen.of(owls.report().terms))
    owls.cy.send(accepting)
    (group, history) = (owls.report(), owls.lines())
    wait(5m)
    for member in [copy owls.cy, copy owls.bo] { member.send(accepting) }
    expect owls.report() == group and owls.lines() == history
  })
}

test "a new figure, a newcomer, a leaver or taking back ends an acceptance, even once it's undone"
    with scenarios {
  play(() => {
    owls = three_owls(:agreed)
    owls.accept(owls.cy)
    match each(0..4) {
      0 => for delay in [241, 240] { owls.enter(owls.ann, [("Tokyo", delay)]) }
      1 => owls.leave(add_friend(owls.ann, owls.id, "di"))
      2 => owls.leave(owls.bo)
      else => owls.take_back(owls.ann)
    }

    owls.agree(owls.ann)
    expect owls.accepted_by() is none and owls.carry_out() fails e and e.kind is :invalid
  })
}

test "an accepted offer can still be replaced, declined, turned down or withdrawn" with scenarios {
  play(() => {
    owls = three_owls(:agreed)
    step = Seen.of(owls.report().terms.step)
    owls.accept(owls.cy)
    match each(0..4) {
      0 => owls.offer("Dallas")
      1 => owls.decline("No.")
      2 => owls.ann.send(Server.requests.turn_down(step))
      else => owls.ann.send(Server.requests.withdraw(step))
    }

    expect owls.accepted_by() is none and owls.carry_out() fails e and e.kind is :invalid
  })
}

test "the form for figures warns that a change would end the acceptance" with scenarios, test_tabs {
  play(() => {
    owls = three_owls(:agreed)
    owls.accept(owls.cy)
    tab = owls.bo.open_tab("/groups/{owls.id}/figures")
    expect tab.is_visible("If you change a figure, the move will have to be accepted again.")
  })
}
