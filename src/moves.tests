// Making an offer and turning one down. The figures are in scenes/owls.tests.
import test_tabs { css }
import server/scenarios { becomes_true }
import ./desk
import ./groups
import ./main { play }
import ./membership
import ./scenes/owls { three_owls, two_owls }
import ./scenes/screens { headline }
import ./scenes/steps { id_of }

test "an engineer offers a server, and the group sees whom it slows" with scenarios, test_tabs {
  play(() => {
    owls = three_owls(:asked)
    (tab, bos_tab) = (owls.admin.open_tab("/desk/{owls.id}"), owls.bo.open_tab("/groups/{owls.id}"))
    tab.click("Compare London")
    expect not tab.is_visible("Offer London…")
    tab.click("Compare Virginia")
    tab.click("Offer Virginia…")
    tab.type("Message (optional)", "Dallas isn't possible.")
    tab.click("Send the offer")

    expect becomes_true(5s, () => headline(bos_tab) == "Admin offers a move to Virginia")
    expect bos_tab.is_visible("Dallas isn't possible.")
      and bos_tab.is_visible("If the group moved to Virginia")
    expect bos_tab.texts(css(".consents .two-lines > *")) == ["ann", "75 ms slower"]
  })
}

test "the engineer is told when an offer would replace another" with scenarios, test_tabs {
  play(() => {
    owls = two_owls(:asked)
    tab = owls.admin.open_tab("/desk/{owls.id}")
    tab.click("Offer Dallas…")
    expect tab.has_text(css("dialog"), "Offer a move to Dallas")
      and not tab.has_text(css("dialog"), "replace")
    tab.click("Send the offer")

    tab.click("Compare Tokyo")
    tab.click("Offer Tokyo…")
    expect tab.has_text(css("dialog"), "This replaces the offer of Dallas.")
  })
}

test "only a ranked server that the group isn't on can be offered" with scenarios {
  play(() => {
    owls = three_owls(:asked)
    owls.retire("Lisbon")
    expect owls.offer("Tokyo") fails e and e.message.starts_with("Everyone has to give a figure")
    expect owls.offer("London") fails e and e.message == "The group is on that server already."
    expect owls.offer("Lisbon") fails e and e.message == "Lisbon has been retired."
    owls.enter(owls.ann, [("London", none)])
    expect owls.offer("Dallas") fails e and e.message.starts_with("Everyone has to give a figure")
  })
}

test "an offer isn't made by a player, on old figures, or over another unseen" with scenarios {
  play(() => {
    owls = three_owls(:asked)
    offering = Server.desk.offer(owls.at_desk(), owls.server_ids["Lisbon"], "")
    expect owls.ann.send(offering) fails e and e.kind is :forbidden
    if each(true, false) { owls.enter(owls.cy, [("Lisbon", 300)]) } else { owls.offer("Dallas") }

    expect owls.admin.send(offering) fails e and e.code == "changed_elsewhere"
  })
}

test "someone who would be slowed turns an offer down, and it's back at the desk"
    with scenarios, test_tabs {
  play(() => {
    owls = three_owls(:asked)
    owls.enter(owls.bo, [("Lisbon", 91)])
    owls.offer("Lisbon")
    tab = owls.bo.open_tab("/groups/{owls.id}")
    tab.click("Turn down…")
    tab.click("Turn it down")
    expect headline(tab) == "Your request is with the engineers"
    expect owls.admin.send(Server.desk.queue())[0].status is :waiting
  })
}

test "someone who would only gain can't turn an offer down" with scenarios {
  play(() => {
    owls = three_owls(:offered)
    expect not owls.bo.send(Server.groups.show(owls.id)).may.turn_down
    expect owls.turn_down(owls.bo) fails e and e.kind is :forbidden
  })
}

test "the captain can't remove anyone while an offer is open" with scenarios {
  play(() => {
    owls = three_owls(:offered)
    removing = Server.membership.remove(owls.id, id_of(owls.report(), "bo"))
    expect not owls.report().may.remove_members
    expect owls.ann.send(removing) fails e and e.message.contains("while an offer is open")
    owls.turn_down(owls.ann)
    owls.ann.send(removing)
  })
}
