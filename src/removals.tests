import calls { Seen }
import test_tabs { BrowserTab, css }
import server/scenarios { TestClient, becomes_true, wait }
import ./confirming { correct, two_owls }
import ./groups
import ./main { play }
import ./membership { add_friend, id_of, join_by_link }
import ./moves { send_offer }
import ./moving { carry_out }
import ./owls { TestGroup }
import ./requests

fn remove(owls: TestGroup, name: Str) {
  owls.ann.send(Server.membership.remove(owls.id, id_of(owls.report(), name)))
}

fn rejoin(owls: TestGroup, player: TestClient) {
  join_by_link(player, owls.ann.send(Server.membership.invite_code(owls.id)), "Leeds")
}

fn ask(owls: TestGroup) { owls.ann.send(Server.requests.ask(owls.id, "Please")) }

fn withdraw(owls: TestGroup) {
  owls.ann.send(Server.requests.withdraw(Seen.of(owls.report().terms.step)))
}

fn move_to(owls: TestGroup, server: Str) {
  send_offer(owls, server)
  owls.ann.send(Server.requests.accept(Seen.of(owls.report().terms)))
  carry_out(owls)
}

pub fn named(owls: TestGroup) -> List<Text> {
  owls.admin.send(Server.removals.since_move(owls.id)).map(it => it.name)
}

fn shown(tab: BrowserTab) -> List<Text> { tab.texts(css(".removals li")) }

test "the engineer is told who was removed, until they're back or the group has moved"
    with scenarios, test_tabs {
  play(() => {
    owls = two_owls()
    ask(owls)
    send_offer(owls, "Dallas")
    owls.ann.send(Server.requests.turn_down(Seen.of(owls.report().terms.step)))
    wait(1h)
    remove(owls, "bo")
    wait(3h)
    tab = owls.admin.open_tab("/desk/{owls.id}")
    expect shown(tab) == ["bo, removed 3 hours ago"]
    withdraw(owls)
    expect becomes_true(5s, () => not tab.is_visible(css(".removals")))
    ask(owls)
    expect becomes_true(5s, () => shown(tab) == ["bo, removed 3 hours ago"])

    is_back = each(true, false)
    if is_back {
      rejoin(owls, owls.bo)
    } else {
      move_to(owls, "Dallas")
      ask(owls)
    }

    tab.reload()
    status = if is_back { "Waiting for figures" } else { "Needs an answer" }
    expect tab.is_visible(status) and not tab.is_visible(css(".removals"))
  })
}

test "the latest five are named, each once, and not someone who is back or only left"
    with scenarios {
  play(() => {
    owls = two_owls()
    ask(owls)
    friends = Map.of(["di", "ed", "flo", "gus", "hal", "ivy", "jo"], name => {
      wait(10m)  // The server limits how fast accounts are made.
      (Text(name), add_friend(owls.ann, owls.id, name))
    })

    for name, _ in friends { remove(owls, name) }
    expect named(owls) == ["jo", "ivy", "hal", "gus", "flo"]

    for name in ["gus", "hal", "jo"] { rejoin(owls, friends[name]) }
    wait(1h)
    again_at = Clock.now()
    remove(owls, "gus")
    for leaver in [copy owls.bo, copy friends["hal"]] {
      leaver.send(Server.membership.leave(owls.id, Seen.of(false)))
    }

    expect named(owls) == ["gus", "ivy", "hal", "flo", "ed"]
    expect owls.admin.send(Server.removals.since_move(owls.id)).map(it => it.at >= again_at)
      == [true, false, false, false, false]
  })
}

test "a removal from before the first request counts, even after a correction, and only in its group"
    with scenarios {
  play(() => {
    owls = two_owls()
    larks = TestGroup {
      ..owls,
      id: owls.ann.send(Server.groups.start("Larks", owls.server_ids["London"], "Lima")),
    }

    rejoin(larks, owls.cy)
    remove(larks, "cy")
    remove(owls, "bo")
    correct(owls, owls.ann, "Tokyo")
    expect named(owls) fails e and e.kind is :not_found
    ask(owls)
    expect named(owls) == ["bo"]
    expect owls.ann.send(Server.removals.since_move(owls.id)) fails e and e.kind is :forbidden
  })
}
