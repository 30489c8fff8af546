import test_tabs { BrowserTab, css }
import server/scenarios { becomes_true, wait }
import ./main { play }
import ./scenes/owls { two_owls }
import ./scenes/steps { add_friend }

fn shown(tab: BrowserTab) -> List<Text> { tab.texts(css(".removals li")) }

test "the engineer is told who was removed, until they're back or the group has moved"
    with scenarios, test_tabs {
  play(() => {
    owls = two_owls(:offered)
    owls.turn_down(owls.ann)
    wait(1h)
    owls.remove("bo")
    wait(3h)
    tab = owls.admin.open_tab("/desk/{owls.id}")
    expect shown(tab) == ["bo, removed 3 hours ago"]
    owls.withdraw(owls.ann)
    expect becomes_true(5s, () => not tab.is_visible(css(".removals")))
    owls.ask(owls.ann)
    expect becomes_true(5s, () => shown(tab) == ["bo, removed 3 hours ago"])

    is_back = each(true, false)
    if is_back {
      owls.join(owls.bo, "Leeds")
    } else {
      owls.advance(from: :asked, to: :moved)
      owls.ask(owls.ann)
    }

    tab.reload()
    status = if is_back { "Waiting for figures" } else { "Needs an answer" }
    expect tab.is_visible(status) and not tab.is_visible(css(".removals"))
  })
}

test "the latest five are named, each once, and not someone who is back or only left"
    with scenarios {
  play(() => {
    owls = two_owls(:asked)
    friends = Map.of(["di", "ed", "flo", "gus", "hal", "ivy", "jo"], name => {
      wait(10m)  // The server limits how fast accounts are made.
      (Text(name), add_friend(owls.ann, owls.id, name))
    })

    for name, _ in friends { owls.remove(name) }
    expect owls.removed_names() == ["jo", "ivy", "hal", "gus", "flo"]

    for name in ["gus", "hal", "jo"] { owls.join(friends[name], "Leeds") }
    wait(1h)
    again_at = Clock.now()
    owls.remove("gus")
    for leaver in [copy owls.bo, copy friends["hal"]] { owls.leave(leaver) }

    expect owls.removed_names() == ["gus", "ivy", "hal", "flo", "ed"]
    expect owls.admin.send(Server.removals.since_move(owls.id)).map(it => it.at >= again_at)
      == [true, false, false, false, false]
  })
}

test "a removal from before the first request counts, even after a correction, and only in its group"
    with scenarios {
  play(() => {
    owls = two_owls()
    larks = owls.start_another(owls.ann, "Larks")
    larks.join(owls.cy, "Leeds")
    larks.remove("cy")
    owls.remove("bo")
    owls.correct(owls.ann, "Tokyo")
    expect owls.removed_names() fails e and e.kind is :not_found
    owls.ask(owls.ann)
    expect owls.removed_names() == ["bo"]
    expect owls.ann.send(Server.removals.since_move(owls.id)) fails e and e.kind is :forbidden
  })
}
