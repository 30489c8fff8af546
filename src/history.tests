import test_tabs { css }
import server/scenarios { becomes_true, wait }
import ./main { play }
import ./membership
import ./scenes/accounts { joined }
import ./scenes/owls { three_owls, two_owls }
import ./scenes/screens { history_shown }
import ./scenes/steps { TestGroup }

fn latest(owls: TestGroup) -> Line { copy owls.bo.send(Server.history.page(owls.id, "")).items[0] }

test "the history tells the whole story, newest first" with scenarios, test_tabs {
  play(() => {
    owls = three_owls(:agreed)
    owls.enter(owls.cy, [("Dallas", 131), ("Lisbon", none), ("Tokyo", 300)])
    owls.agree(owls.ann)
    owls.take_back(owls.ann)
    owls.agree(owls.ann)
    owls.accept(owls.cy)

    tab = owls.bo.open_tab("/groups/{owls.id}")
    expect history_shown(tab) == [
      "cy accepted the move to Dallas",
      "ann agreed to be slowed down",
      "ann took back their agreement",
      "ann agreed to be slowed down",
      "cy changed Dallas from 130 to 131 ms, cleared Lisbon and entered 300 ms for Tokyo",
      "ann agreed to be slowed down",
      "Admin offered a move to Dallas",
      "cy asked for a move",
      "cy entered 4 figures",
      "bo entered 5 figures",
      "ann entered 5 figures",
      "cy joined",
    ]
    expect tab.texts(css(".lapse")) == ["That ended the agreement from ann."]
    expect tab.texts(css(".said")) == ["I lag in every fight."]
    tab.click("Older")
    expect history_shown(tab) == ["bo joined", "ann started the group"]
      and not tab.is_visible("Older")
  })
}

test "Newest goes back to the latest lines, and so does sending a message"
    with scenarios, test_tabs {
  play(() => {
    owls = two_owls()
    messages = List.filled_by(12, i => "Message {i + 1}")
    for text in messages { owls.bo.send(Server.history.say(owls.id, text)) }
    tab = owls.ann.open_tab("/groups/{owls.id}")
    expect tab.texts(css(".said")) == messages.reversed() and not tab.is_visible("Newest")

    tab.click("Older")
    expect tab.texts(css(".said")).is_empty()
      and history_shown(tab).last() == "ann started the group"
    tab.click("Newest")
    expect tab.texts(css(".said")) == messages.reversed()

    tab.click("Older")
    tab.type("Message", "Hello")
    tab.click("Send")
    expect tab.texts(css(".said"))[..2] == ["Hello", "Message 12"] and not tab.is_visible("Newest")
  })
}

test "a call that changes nothing adds no line" with scenarios {
  play(() => {
    owls = three_owls(:agreed)
    line = latest(owls)
    owls.agree(owls.ann)
    owls.enter(owls.bo, [("Dallas", 50)])
    owls.take_back(owls.bo)
    expect latest(owls) == line
  })
}

test "an engineer sees who turned an offer down, and who was then removed"
    with scenarios, test_tabs {
  play(() => {
    owls = three_owls(:offered)
    owls.turn_down(owls.ann)
    owls.ann.send(Server.membership.remove(owls.id, owls.report().players[1].id))
    expect history_shown(owls.admin.open_tab("/desk/{owls.id}"))[..2]
      == ["ann removed bo", "ann turned down the offer"]
  })
}

test "a stranger never reads the history, and an engineer only once the group has asked"
    with scenarios {
  play(() => {
    (owls, mal) = (three_owls(), joined("mal"))
    reading = Server.history.page(owls.id, "")
    expect owls.admin.send(reading) fails e and e.kind is :not_found
    owls.ask(owls.cy)
    expect owls.admin.send(reading).items[0].quote == "Please"
    expect mal.send(reading) fails e and e.kind is :not_found
  })
}

test "a group and an engineer write to each other" with scenarios, test_tabs {
  play(() => {
    owls = three_owls(:offered)
    (tab, desk_tab) =
      (owls.ann.open_tab("/groups/{owls.id}"), owls.admin.open_tab("/desk/{owls.id}"))
    tab.type("Message", "Could we have Lisbon?")
    tab.set_network(each(:ok, :lost_reply(1)))
    tab.click("Send")
    wait(45s)
    desk_tab.type("Message", "Not this month.")
    desk_tab.click("Send")
    expect becomes_true(
      5s,
      () => history_shown(tab)[..3]
        == ["Admin wrote from the desk", "ann wrote", "Admin offered a move to Dallas"],
    )
    expect tab.texts(css(".said"))[..2] == ["Not this month.", "Could we have Lisbon?"]
    expect tab.value("Message") == ""
  })
}

test "nobody writes to a group that they can't see" with scenarios {
  play(() => {
    owls = three_owls()
    for outsider in [joined("mal"), copy owls.admin] {
      expect outsider.send(Server.history.say(owls.id, "Hello")) fails e and e.kind is :not_found
    }
  })
}

test "deleting a group deletes its history, and no other's" {
  var db = state.empty()
  for id in ["larks", "owls", "wrens"] {
    db.history.insert((id, "1"), Entry { at: Moment.epoch(), author_id: "ann", event: :started })
  }

  delete_group(edit db, "owls")
  expect db.history.all().keys().map(key => key.0) == ["larks", "wrens"]
}
