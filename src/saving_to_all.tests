// "Save to all my groups". The figures are in scenes/owls.tests, and slow_replies.tests has what
// happens while its reply is on the way.
import calls { Edit }
import tasks
import test_tabs { css }
import server/scenarios { TestClient, becomes_true, wait }
import ./figures { Sheet }
import ./groups
import ./history
import ./main { play }
import ./moving
import ./receipts { Receipt }
import ./scenes/inbox { told }
import ./scenes/owls { owls_and_larks }
import ./scenes/screens { alerts, column, left_out, open_anns_form }
import ./scenes/steps { Milestone, TestGroup, receipt_of, send_to_all }

test "a save to all replaces my figures in each group, once, and leaves my place" with scenarios {
  play(() => {
    (owls, larks) = owls_and_larks()
    (owls_lines, larks_lines) = (owls.lines(), larks.lines())
    expect owls.save_to_all([("London", 190)]) == Receipt { changed: ["Owls", "Larks"] }
    expect owls.anns_figures() == "190 40 150" and larks.anns_figures() == "190 40 150"
    expect owls.figures_of(owls.bo) == "15 120 240" and larks.figures_of(larks.cy) == "30 100 220"
    expect larks.report().players.map(it => it.place) == ["Cairo", "Texas"]
    expect owls.lines()[0] == "ann changed London from 200 to 190 ms"
      and owls.lines()[1..] == owls_lines
    expect larks.lines()[0] == "ann entered 40 ms for Dallas and changed London from 180 to 190 ms"
      and larks.lines()[1..] == larks_lines
    expect larks.report().ranking.map(it => "{it.name} {it.worst}")
      == ["Dallas 100", "London 190", "Tokyo 220"]

    owls.enter(owls.ann, [("London", 195)])
    expect owls.anns_figures() == "195 40 150" and larks.anns_figures() == "190 40 150"
  })
}

test "figures that weren't edited are copied, and a group that has them gets no line"
    with scenarios {
  play(() => {
    (owls, larks) = owls_and_larks()
    (owls_lines, larks_lines) = (owls.lines(), larks.lines())
    for changed in [Receipt { changed: ["Larks"] }, Receipt {}] {
      expect owls.save_to_all() == changed and larks.anns_figures() == "200 40 150"
      expect owls.lines() == owls_lines and larks.lines()[1..] == larks_lines
    }
  })
}

test "a blank is saved in its own group, and isn't copied" with scenarios {
  play(() => {
    (owls, larks) = owls_and_larks()
    expect larks.save_to_all([("Tokyo", none)]) == Receipt { changed: ["Owls", "Larks"] }
    expect larks.anns_figures() == "180 - -" and owls.anns_figures() == "180 40 150"
  })
}

test "a new place is saved in its own group, which isn't named for that" with scenarios {
  play(() => {
    (owls, larks) = owls_and_larks()
    was = owls.ann.send(Server.figures.mine(owls.id))
    moved_house =
      Server.figures.save_to_all(owls.id, 1, Edit.of(was, Sheet { ..was, place: "Waco" }))
    expect send_to_all(owls.ann, moved_house).changed == ["Larks"]
    expect owls.report().players[0].place == "Waco" and larks.report().players[1].place == "Texas"
  })
}

// Ann starts the Wrens on Tokyo, which is then retired.
fn wrens_on_retired_tokyo(owls: TestGroup) -> TestGroup {
  wrens = owls.start_another(owls.ann, "Wrens", on: "Tokyo")
  owls.retire("Tokyo")
  wrens
}

test "a figure is only copied to a group whose form has its server" with scenarios {
  play(() => {
    (owls, larks) = owls_and_larks()
    wrens = wrens_on_retired_tokyo(owls)
    expect wrens.save_to_all([("London", 170), ("Tokyo", 160)]).changed
      == ["Owls", "Larks", "Wrens"]
    owls.retire("Tokyo", is_retired: false)
    expect (owls.anns_figures(), larks.anns_figures(), wrens.anns_figures())
      == ("170 40 150", "170 - 150", "170 - 160")
  })
}

test "a figure that's kept out of sight for a retired server isn't copied" with scenarios {
  play(() => {
    (owls, _) = owls_and_larks()
    wrens = wrens_on_retired_tokyo(owls)
    wrens.enter(owls.ann, [("Tokyo", 160)])
    _ = owls.save_to_all()
    expect wrens.anns_figures() == "200 40 160"
  })
}

test "my groups are those that I'm in when the save arrives" with scenarios {
  play(() => {
    (owls, larks) = owls_and_larks()
    from_owls = owls.pressing([("London", 190)])
    from_larks = larks.pressing([("London", 170)])
    larks.remove("ann")
    before = (larks.report(), larks.lines())

    expect owls.ann.send(from_larks) fails e and e.kind is :not_found
    expect send_to_all(owls.ann, from_owls) == Receipt { changed: ["Owls"] }
    expect owls.anns_figures() == "190 40 150" and (larks.report(), larks.lines()) == before

    sent_early = owls.pressing()
    larks.join(owls.ann, "Texas")
    expect send_to_all(owls.ann, sent_early).changed == ["Larks"]
      and larks.anns_figures() == "190 40 150"
  })
}

test "a form that's out of date, or has made-up servers, is saved nowhere" with scenarios {
  play(() => {
    (owls, larks) = owls_and_larks()
    late = owls.pressing([("Tokyo", 160)])
    owls.enter(owls.ann, [("London", 195)])
    expect owls.ann.send(late) fails e and e.code == "changed_elsewhere"

    was = owls.ann.send(Server.figures.mine(owls.id))
    var made_up = copy was
    made_up.figures[0].server_id = "x"
    expect owls.ann.send(Server.figures.save_to_all(owls.id, 1, Edit.of(was, made_up))) fails e
      and e.kind is :invalid
    expect owls.ann.send(Server.receipts.of_press(1)) is none
    expect owls.anns_figures() == "195 40 150" and larks.anns_figures() == "180 - 150"
  })
}

test "each of my last ten presses has its own receipt, which nobody else gets" with scenarios {
  play(() => {
    (owls, larks) = owls_and_larks()
    for press_id in 1..=10 { _ = owls.ann.send(owls.pressing(press_id: press_id)) }
    expect larks.cy.send(Server.receipts.of_press(1)) is none
    expect receipt_of(owls.ann, 1) == Receipt { changed: ["Larks"] }
    expect receipt_of(owls.ann, 10) == Receipt {}

    _ = owls.ann.send(owls.pressing(press_id: 11))
    expect owls.ann.send(Server.receipts.of_press(1)) is none
  })
}

test "the daily limit counts every group's line, and refuses them all" with scenarios {
  set_time_limit(5m)
  play(() => {
    (owls, larks) = owls_and_larks()
    fits = each(true, false)

    // She has four already, from starting the Owls, joining the Larks and her figures in each.
    for _ in 4..(if fits { 498 } else { 499 }) { owls.ann.send(Server.history.say(owls.id, "Hi")) }
    if fits {
      expect owls.save_to_all([("London", 190)]).changed == ["Owls", "Larks"]
      return
    }

    before = (owls.lines(), larks.lines())
    expect owls.save_to_all([("London", 190)]) fails e and e.message.contains("try again tomorrow")
    expect owls.anns_figures() == "200 40 150" and larks.anns_figures() == "180 - 150"
    expect (owls.lines(), larks.lines()) == before
    owls.enter(owls.ann, [("London", 190)])
    expect owls.anns_figures() == "190 40 150" and larks.anns_figures() == "180 - 150"
  })
}

test "a copied figure ends that group's agreements and its acceptance, if it differs"
    with scenarios {
  play(() => {
    (owls, larks) = owls_and_larks(:agreed)
    owls.accept(owls.bo)
    (accepted, since) = (owls.report(), scenarios.checkpoint())
    expect larks.save_to_all([("London", 200)]).changed == ["Larks"] and owls.report() == accepted

    expect larks.save_to_all([("Tokyo", 151)]).changed == ["Owls", "Larks"]
    some(:offered(offer)) = owls.report().progress?.status else never
    expect offer.accepted is none and offer.slowed[0].consent is :lapsed
    expect owls.bo.send(Server.history.page(owls.id, "")).items[0].lapse
      == "That ended the agreement from bo."
    expect told(since, "since you agreed") == ["bo"]
    expect told(since, "The move that you accepted") == ["bo"]
  })
}

test "a group whose move is under way is left as it was, and named if it differs" with scenarios {
  play(() => {
    (owls, larks) = owls_and_larks(:moving)
    before = (owls.report(), owls.lines())
    expect larks.save_to_all([("London", 200)]) == Receipt { changed: ["Larks"] }
    expect larks.save_to_all([("London", 170)])
      == Receipt { changed: ["Larks"], held_still: ["Owls"] }
    expect larks.anns_figures() == "170 - 150" and (owls.report(), owls.lines()) == before

    owls.mark_done()
    expect owls.anns_figures() == "200 40 150"
    expect larks.save_to_all() == Receipt { changed: ["Owls"] }
      and owls.anns_figures() == "170 40 150"
  })
}

test "a moving group's own form can be copied, but not changed" with scenarios {
  play(() => {
    (owls, larks) = owls_and_larks(:moving)
    expect owls.save_to_all([("London", 190)]) fails e and e.message.contains("move is under way")
    expect larks.anns_figures() == "180 - 150"
    expect owls.save_to_all() == Receipt { changed: ["Larks"] }
      and larks.anns_figures() == "200 40 150"
  })
}

// ## Races and crashes

test "a save to all that races a start either ends the acceptance or leaves the group alone"
    with scenarios {
  set_time_limit(5m)
  play(() => {
    (owls, larks) = owls_and_larks(:agreed)
    owls.accept(owls.bo)
    racing = [
      owls.admin.new_call(Server.moving.start(owls.at_desk())),
      owls.ann.new_call(larks.pressing([("London", 30)])),
    ]
    succeeded = simulate(only: [], () => tasks.map_index(2, i => racing[i].send().status() == 200))
    expect succeeded[1] and larks.anns_figures() == "30 - 150"
    expect owls.anns_figures() == if succeeded[0] { "200 40 150" } else { "30 40 150" }
    expect owls.report().handover.is_accepted == succeeded[0]
  })
}

test "of two saves to all at once, one wins in both groups, and a friend's save is kept"
    with scenarios {
  set_time_limit(5m)
  play(() => {
    (owls, larks) = owls_and_larks()
    cys = larks.typing(larks.cy, [("London", 31)])
    racing = [
      owls.ann.new_call(owls.pressing([("London", 190)])),
      owls.ann.new_call(larks.pressing([("London", 170)])),
      larks.cy.new_call(Server.figures.save(larks.id, cys)),
    ]
    succeeded = simulate(only: [], () => tasks.map_index(3, i => racing[i].send().status() == 200))
    expect succeeded[0] != succeeded[1] and succeeded[2]
    expect (owls.anns_figures(), larks.anns_figures())
      == if succeeded[0] { ("190 40 150", "190 40 150") } else { ("170 40 150", "170 - 150") }
    expect larks.figures_of(larks.cy) == "31 100 220"
  })
}

test "a crash or a failing disk saves every group or none, and a retry names them" with scenarios {
  set_time_limit(5m)
  play(() => {
    (owls, larks) = owls_and_larks()
    (owls_lines, larks_lines) = (owls.lines(), larks.lines())
    saving = owls.pressing([("London", 190)])
    same_call = owls.ann.with_header("idempotency-key", "save")
    _ = simulate(() => same_call.post_call(saving))
    expect (owls.anns_figures(), larks.anns_figures()) is ("200 40 150", "180 - 150")
      | ("190 40 150", "190 40 150")
    _ = same_call.send(saving)
    expect receipt_of(owls.ann) == Receipt { changed: ["Owls", "Larks"] }
    expect owls.lines()[1..] == owls_lines and larks.lines()[1..] == larks_lines
  })
}

// ## The form

test "the form names the groups that changed, and then goes on from what it saved"
    with scenarios, test_tabs {
  play(() => {
    (owls, larks) = owls_and_larks()
    tab = open_anns_form(owls)
    tab.type("London", "190")
    tab.click("Save to all my groups")
    expect alerts(tab) == ["Your figures changed in Owls and Larks."]
    expect tab.value("London") == "190" and column(tab, 2) == ["40", "190", "150"]
    expect larks.anns_figures() == "190 40 150"

    tab.type("London", "195")
    if each(true, false) { tab.click("Save my figures") } else { tab.press_in("London", "enter") }
    expect alerts(tab) == ["Your figures are saved."]
    expect owls.anns_figures() == "195 40 150" and larks.anns_figures() == "190 40 150"
    wait(10s)

    tab.click("Save to all my groups")
    expect alerts(tab) == ["Your figures changed in Larks."]
    tab.click("Save to all my groups")
    expect alerts(tab) == ["No group's figures changed."]
    tab.click("OK")
    expect alerts(tab).is_empty()
    tab.click("Overview")
    expect alerts(tab).is_empty()
  })
}

test "signing out takes the receipt off the screen" with scenarios, test_tabs {
  play(() => {
    (owls, _) = owls_and_larks()
    tab = open_anns_form(owls)
    tab.click("Save to all my groups")
    expect alerts(tab) == ["Your figures changed in Larks."]
    tab.click("Sign out")
    expect tab.is_visible("Sign in") and not tab.has_text(css("body"), "Your figures changed")
  })
}

test "an invalid figure is saved in no group, and what was typed stays" with scenarios, test_tabs {
  play(() => {
    (owls, larks) = owls_and_larks()
    tab = open_anns_form(owls)
    tab.type("London", "190")
    tab.type("Tokyo", "0")
    tab.click("Save to all my groups")
    expect tab.is_visible("Enter a whole number from 1 to 9,999.") and alerts(tab).is_empty()
    expect owls.anns_figures() == "200 40 150" and larks.anns_figures() == "180 - 150"

    tab.type("Tokyo", "")
    tab.click("Save to all my groups")
    expect owls.anns_figures() == "190 40 -"
      and larks.anns_figures() == "190 40 150"
      and tab.value("Tokyo") == ""

    // The last save's news mustn't be taken for this one's.
    tab.type("Tokyo", "0")
    tab.click("Save to all my groups")
    expect alerts(tab).is_empty()
  })
}

test "only someone in more than one group has the button" with scenarios, test_tabs {
  play(() => {
    (owls, larks) = owls_and_larks()
    expect owls.bo.open_tab("/groups/{owls.id}/figures").texts(css("form button"))
      == ["Save my figures"]

    tab = open_anns_form(owls)
    tab.type("London", "190")
    tab.set_network(:late_request(5s))
    tab.click("Save to all my groups")
    larks.remove("ann")
    tab.set_network(:ok)
    wait(30s)
    expect alerts(tab) == ["Your figures changed in Owls."]
    expect tab.texts(css("form button")) == ["Save my figures"]
  })
}

test "the form says which group was held still, and why a save is refused"
    with scenarios, test_tabs {
  play(() => {
    (owls, larks) = owls_and_larks(:moving)
    tab = open_anns_form(larks)
    tab.click("Save to all my groups")
    expect alerts(tab) == ["No group's figures changed. {left_out}"]

    tab.visit("/groups/{owls.id}/figures")
    tab.type("London", "190")
    tab.click("Save to all my groups")
    expect alerts(tab) == [
      "Figures can't be changed while the move is under way.",
      "The group's move is under way, so that has to wait until it has ended. Dismiss",
    ]
    expect tab.value("London") == "190"
  })
}

fn warning_about(groups: Str) -> Text {
  "An agreement or an acceptance stands in {groups}. If saving to all your groups changes a figure there, that group's agreements and acceptance end."
}

test "the form warns that a save to all would end another group's agreements, and still saves"
    with scenarios, test_tabs {
  play(() => {
    (owls, larks) = owls_and_larks(:agreed)
    owls.accept(owls.bo)
    tab = open_anns_form(larks)
    expect alerts(tab) == [warning_about("Owls")]
    tab.click("Save to all my groups")
    some(:offered(offer)) = owls.report().progress?.status else never
    expect owls.anns_figures() == "180 40 150"
      and offer.accepted is none
      and offer.slowed[0].consent is :lapsed
    expect alerts(tab) == ["Your figures changed in Owls."]
  })
}

test "the warning comes with an agreement, and goes when the move starts"
    with scenarios, test_tabs {
  play(() => {
    (owls, larks) = owls_and_larks(:offered)
    tab = open_anns_form(larks)
    expect alerts(tab).is_empty()
    owls.agree(owls.bo)
    expect becomes_true(5s, () => alerts(tab) == [warning_about("Owls")])
    owls.accept(owls.ann)
    owls.start_move()
    expect becomes_true(5s, () => alerts(tab).is_empty())
  })
}

table Stage  | after: Milestone {
  no_request | :no_request
  offered    | :offered
  agreed     | :agreed
  taken_back | :agreed
  lapsed     | :agreed
  accepted   | :accepted
  moving     | :moving
}

// `slowed` has the member whom Dallas slows, if there is one.
fn Stage.reach(self, group: TestGroup, slowed: [TestClient]) {
  group.advance(to: @after, agreeing: slowed)
  if self is :taken_back { group.take_back(slowed.first() else group.ann) }
  if self is :lapsed { group.enter(group.ann, [("Tokyo", 151)]) }
}

// This goes by what the save then ends, and not by a rule about offers.
test "the form names just the other groups that a save to all would set back" (
  owls_stage: Stage,
  wrens_stage: Stage,
  larks_stage: Stage,
  is_offer_retired: Bool,
) with scenarios, test_tabs {
  set_time_limit(5m)
  play(() => {
    (owls, larks) = owls_and_larks()
    wrens = owls.start_another(owls.ann, "Wrens")
    for group in [copy wrens, copy larks] {
      group.enter(owls.ann, [("London", 180), ("Dallas", 40)])
    }

    owls_stage.reach(owls, [owls.bo])
    wrens_stage.reach(wrens, [])
    own_stage: Stage = if larks_stage is :moving { :accepted } else { larks_stage }
    own_stage.reach(larks, [larks.cy])
    if is_offer_retired and owls_stage is not :moving and wrens_stage is not :moving {
      owls.retire("Dallas")
    }

    warnings = alerts(open_anns_form(larks)).filter(it => it.contains("all your groups"))
    others = [copy owls, copy wrens]
    before = others.map(group => consents(group))
    _ = larks.save_to_all([("London", 170)])
    set_back = [0, 1].filter(i => consents(others[i]) < before[i]).map(i => others[i].report().name)
    expect warnings.join("")
      == if set_back.is_empty() { "" } else { warning_about(set_back.join(" and ")) }
  })
}

// How many agreements and acceptances stand.
fn consents(group: TestGroup) -> Int {
  some(:offered(offer)) = group.report().progress?.status else return 0
  offer.slowed.count(it => it.consent is :agreed) + if offer.accepted is none { 0 } else { 1 }
}

test "a figure that was saved on another device isn't undone by a save to all"
    with scenarios, test_tabs {
  play(() => {
    (owls, larks) = owls_and_larks()
    tab = open_anns_form(owls)
    tab.type("London", "190")
    is_in_flight = each(true, false)
    if is_in_flight {
      tab.set_network(:late_request(5s))
      tab.click("Save to all my groups")
      owls.enter(owls.ann, [("Tokyo", 155)])
      tab.set_network(:ok)
      wait(30s)
      expect alerts(tab)[0].contains("changed since you saw it")
    } else {
      owls.enter(owls.ann, [("Tokyo", 155)])
      wait(5s)
    }

    // The form stops one press to mark the change, even if the server has already refused one.
    tab.click("Save to all my groups")
    expect tab.is_visible("This changed while you were editing.")
    expect owls.anns_figures() == "200 40 155" and larks.anns_figures() == "180 - 150"
    expect tab.value("London") == "190" and tab.value("Tokyo") == "155"
    tab.click("Save to all my groups")
    expect owls.anns_figures() == "190 40 155" and larks.anns_figures() == "190 40 155"
  })
}

test "twenty groups with the longest names are all named, and fit a phone"
    with scenarios, test_tabs {
  play(() => {
    (owls, larks) = owls_and_larks(:moving)
    names = List.filled_by(18, i => "{i.zero_pad(2)}{"W".repeat(58)}")
    for name in names {
      _ = owls.ann.send(Server.groups.start(name, owls.server_ids["London"], "Austin"))
    }

    tab = open_anns_form(larks)
    tab.resize(390, 800)
    tab.type("London", "170")
    tab.click("Save to all my groups")
    expect alerts(tab)[0]
      == "Your figures changed in Larks, {names[..17].join(", ")} and {names[17]}. {left_out}"
    expect not tab.overflows_horizontally(css("html"))
      and not tab.overflows_horizontally(css(".toast"))
    toast = tab.bounding_box(css(".toast"))
    expect toast.x >= 0 and toast.x + toast.width <= 390 and toast.y >= 0
    expect toast.y + toast.height <= tab.bounding_box(css(".shell > header nav")).y
  })
}
