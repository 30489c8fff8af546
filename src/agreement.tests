// Agreeing to a move, and what makes an agreement lapse. The figures are in scenes/owls.tests.
import calls { Edit, Seen }
import test_tabs { BrowserTab, css }
import server/scenarios { becomes_true, wait }
import ./figures { Sheet }
import ./main { play }
import ./progress { Consent }
import ./requests
import ./scenes/owls { three_owls }
import ./scenes/steps { TestGroup, add_friend }

fn consents(owls: TestGroup) -> List<(Text, Consent)> {
  some(:offered(offer)) = owls.report().progress?.status else panic("there's no offer")
  offer.slowed.map(it => (it.name, it.consent))
}

fn badges(tab: BrowserTab) -> List<Text> { tab.texts(css(".consents .badge")) }

test "someone who would be slowed agrees, and can take it back" with scenarios, test_tabs {
  play(() => {
    owls = three_owls(:offered)
    tab = owls.ann.open_tab("/")
    expect tab.texts(css(".group-card .badge")) == ["Your agreement is needed"]
    tab.click("Owls")
    expect badges(tab) == ["Not yet"]
    tab.click("Agree to 105 ms slower")
    expect badges(tab) == ["Agreed"]
    wait(1s)
    tab.click("Take back my agreement")
    expect badges(tab) == ["Not yet"]
  })
}

test "a changed figure asks for agreement again, on a screen that's open"
    with scenarios, test_tabs {
  play(() => {
    owls = three_owls(:agreed)
    (tab, cys_tab) =
      (owls.ann.open_tab("/groups/{owls.id}"), owls.cy.open_tab("/groups/{owls.id}/figures"))
    expect cys_tab.has_text(css("form"), "everyone who has agreed to Dallas will be asked again")
    cys_tab.type("Dallas", "131")
    cys_tab.click("Save my figures")
    expect becomes_true(5s, () => badges(tab) == ["Must agree again"])
    wait(1s)
    tab.click("Agree to 105 ms slower")
    expect badges(tab) == ["Agreed"]
  })
}

test "any member's figure for any server makes an agreement lapse, even if it's put back"
    with scenarios {
  play(() => {
    owls = three_owls(:agreed)
    (member, server, was) =
      each((0, "Dallas", 120), (0, "London", 15), (1, "Dallas", 50), (1, "Tokyo", 170))
    editor = if member == 0 { copy owls.ann } else { copy owls.bo }
    owls.enter(editor, [(server, was - 1)])
    owls.enter(editor, [(server, was)])
    expect consents(owls) == [("ann", :lapsed)]
  })
}

test "so does a first figure, a removed one, a newcomer or a leaver" with scenarios {
  play(() => {
    owls = three_owls(:agreed)
    match each(0..4) {
      0 => owls.enter(owls.cy, [("Tokyo", 300)])
      1 => owls.enter(owls.cy, [("Lisbon", none)])
      2 => _ = add_friend(owls.ann, owls.id, "di")
      else => owls.leave(owls.cy)
    }

    expect consents(owls) == [("ann", :lapsed)]
  })
}

test "saving the same figures, or only a new place, leaves an agreement standing" with scenarios {
  play(() => {
    owls = three_owls(:agreed)
    owls.enter(owls.bo, [("Dallas", 50)])
    sheet = owls.bo.send(Server.figures.mine(owls.id))
    _ = owls.bo.send(Server.figures.save(owls.id, Edit.of(sheet, Sheet {
      ..sheet,
      place: "Salem",
    })))

    expect consents(owls) == [("ann", :agreed)]
  })
}

test "an agreement doesn't pass to the next offer, even of the same server" with scenarios {
  play(() => {
    owls = three_owls(:agreed)
    agreeing = Server.requests.agree(Seen.of(owls.report().terms))
    owls.offer(each("Virginia", "Dallas"))
    expect owls.ann.send(agreeing) fails e and e.code == "changed_elsewhere"
    expect consents(owls) == [("ann", :not_given)]
  })
}

test "an agreement that's overtaken by a new figure isn't saved" with scenarios, test_tabs {
  play(() => {
    owls = three_owls(:offered)
    tab = owls.ann.open_tab("/groups/{owls.id}")
    tab.set_network(:late_request(2s))
    tab.click("Agree to 105 ms slower")
    owls.enter(owls.cy, [("London", 131)])
    expect becomes_true(10s, () => tab.has_text(css("body"), "changed since"))
    expect consents(owls) == [("ann", :not_given)]
  })
}

test "an agreement that arrives late doesn't undo taking it back" with scenarios, test_tabs {
  play(() => {
    owls = three_owls(:offered)
    stuck_tab = owls.ann.open_tab("/groups/{owls.id}")
    stuck_tab.set_network(:late_request(20s))
    stuck_tab.click("Agree to 105 ms slower")
    owls.agree(owls.ann)
    owls.take_back(owls.ann)
    wait(30s)
    expect consents(owls) == [("ann", :not_given)]
  })
}

test "an agreement from before a figure changed isn't fresh, even if that's put back"
    with scenarios {
  play(() => {
    owls = three_owls(:offered)
    agreeing = Server.requests.agree(Seen.of(owls.report().terms))
    for delay in [131, 130] { owls.enter(owls.cy, [("Dallas", delay)]) }
    expect owls.ann.send(agreeing) fails e and e.code == "changed_elsewhere"
  })
}

test "only someone who would be slowed can agree, by even 1 ms" with scenarios {
  play(() => {
    owls = three_owls(:asked)
    owls.enter(owls.bo, [("Dallas", 91)])
    owls.enter(owls.cy, [("Dallas", 210)])
    owls.offer("Dallas")
    expect owls.agree(owls.cy) fails e and e.message.contains("wouldn't slow you down")
    expect owls.admin.send(Server.requests.agree(Seen.of(owls.report().terms))) fails e
      and e.kind is :not_found
    owls.agree(owls.bo)
    owls.take_back(owls.cy)
    expect consents(owls) == [("ann", :not_given), ("bo", :agreed)]
  })
}

test "if the figures change under the button, the first press only says so"
    with scenarios, test_tabs {
  play(() => {
    owls = three_owls(:offered)
    tab = owls.ann.open_tab("/groups/{owls.id}")
    owls.enter(owls.cy, [("London", 131)])
    wait(2s)
    tab.click("Agree to 105 ms slower")
    expect tab.has_text(css("body"), "changed since") and badges(tab) == ["Not yet"]
    wait(1s)
    tab.click("Agree to 105 ms slower")
    expect badges(tab) == ["Agreed"]
  })
}
