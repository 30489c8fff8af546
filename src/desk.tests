import calls { Edit }
import test_tabs { css }
import server/scenarios { becomes_true, wait }
import ./main { play }
import ./membership
import ./scenes/accounts { invited, joined }
import ./scenes/owls { three_owls, two_owls }
import ./scenes/screens { column }
import ./servers { Details }

test "the desk lists a request, with what the fairest server would save" with scenarios, test_tabs {
  play(() => {
    owls = three_owls(:asked)
    wait(3h)
    tab = owls.admin.open_tab("/desk")
    expect tab.is_visible("1 request needs an answer.")
    expect tab.texts(css("tbody tr > :first-child .two-lines > *"))
      == ["Owls", "Leeds · Boston · Lima"]
    expect [2, 3, 4, 5, 6, 7].flat_map(number => column(tab, number))
      == ["London", "210 ms", "Dallas", "80 ms", "3 hours ago", "Needs an answer"]
  })
}

test "open requests come first, and the one that has waited longest leads" with scenarios {
  play(() => {
    owls = three_owls(:asked)
    for name in ["Second", "Third"] {
      wait(1m)
      another = owls.start_another(owls.bo, name)
      another.enter(owls.bo, [("London", 90), ("Dallas", 50)])
      another.ask(owls.bo)
    }

    owls.decline("No.")
    expect owls.admin.send(Server.desk.queue()).map(it => it.group) == ["Second", "Third", "Owls"]
  })
}

test "the desk lists the latest hundred closed requests, and an earlier one can still be opened"
    with scenarios, test_tabs {
  set_time_limit(5m)
  play(() => {
    owls = two_owls(:asked)
    captains = List.filled_by(6, i => joined("captain{i}"))  // Each can be in 20 groups.
    others = List.filled_by(101, i => {
      wait(1s)
      group = owls.start_another(captains[i % 6], "Group {i + 1}")
      group.enter(group.captain, [("London", 90), ("Dallas", 50)])
      group.ask(group.captain)
      group.withdraw(group.captain)
      group
    })

    listed = owls.admin.send(Server.desk.queue()).map(it => it.group)
    expect listed[0] == "Owls" and listed[1..] == List.filled_by(100, i => "Group {101 - i}")
    tab = owls.admin.open_tab("/desk/{others[0].id}")
    expect tab.texts(css("main > header :is(h1, .badge)")) == ["Group 1", "Withdrawn"]
  })
}

test "an engineer sees the capacity notes beside the ranking, and a player never gets them"
    with scenarios, test_tabs {
  play(() => {
    owls = three_owls(:asked)
    noted = Details { name: "Dallas", headroom: :full, note: "Two racks are down" }
    _ = owls.admin.send(
      Server.servers.update(owls.server_ids["Dallas"], Edit.of(Details { name: "Dallas" }, noted))
    )
    tab = owls.admin.open_tab("/desk")
    tab.click("Owls")
    expect column(tab, 5, within: ".ranking") == ["Full", "Not known", "Not known", "Not known"]
    expect tab.has_text(css(".comparison"), "Two racks are down")
    tab.click("Compare Virginia")
    expect not tab.has_text(css(".comparison"), "Two racks are down")

    anns_tab = owls.ann.open_tab("/groups/{owls.id}")
    expect not anns_tab.received_text().contains("racks") and not anns_tab.is_visible("Full")
  })
}

test "an engineer declines, and the group reads why and can ask again" with scenarios, test_tabs {
  play(() => {
    owls = three_owls(:asked)
    tab = owls.admin.open_tab("/desk/{owls.id}")
    tab.click("Decline…")
    tab.type("Reason", "Ask again in April.")
    tab.click("Decline")
    expect tab.is_visible("Declined") and not tab.is_visible("Decline…")

    bos_tab = owls.bo.open_tab("/groups/{owls.id}")
    expect bos_tab.texts(css(".quote > *")) == ["Ask again in April.", "Admin declined the request"]
    expect bos_tab.is_enabled("Ask for a move")
  })
}

test "engineers can't see a group until it asks, and players can't use the desk" with scenarios {
  play(() => {
    owls = three_owls()
    expect owls.admin.send(Server.desk.queue()).is_empty()
    expect owls.admin.send(Server.desk.review(owls.id)) fails e and e.kind is :not_found

    owls.ask(owls.cy)
    declining = Server.desk.decline(owls.at_desk(), "No.")
    expect owls.ann.send(Server.desk.queue()) fails e and e.kind is :forbidden
    expect owls.ann.send(Server.desk.review(owls.id)) fails e and e.kind is :forbidden
    expect owls.ann.send(declining) fails e and e.kind is :forbidden
    expect owls.admin.send(Server.membership.invite_code(owls.id)) fails e and e.kind is :not_found
  })
}

test "an engineer can't answer their own group" with scenarios {
  play(() => {
    (owls, (gus, _)) = (three_owls(:asked), invited("gus", :engineer))
    owls.join(gus, "Oslo")
    review = gus.send(Server.desk.review(owls.id))
    expect not review.may.answer
    expect gus.send(Server.desk.decline(owls.at_desk(), "No.")) fails e and e.kind is :forbidden
  })
}

test "a request isn't declined on old figures, or after it was withdrawn" with scenarios {
  play(() => {
    owls = three_owls(:asked)
    declining = Server.desk.decline(owls.at_desk(), "That's fast enough.")
    owls.enter(owls.cy, [("London", 400)])
    expect owls.admin.send(declining) fails e and e.code == "changed_elsewhere"
    owls.withdraw(owls.cy)
    expect owls.admin.send(declining) fails e and e.message == "That request has been closed."
  })
}

test "if the figures change while an engineer is reading, their first answer only says so"
    with scenarios, test_tabs {
  (opener, field, sender, outcome) = each(
    ("Decline…", "Reason", "Decline", "Declined"),
    ("Offer Dallas…", "Message (optional)", "Send the offer", "Offer made"),
  )
  play(() => {
    owls = three_owls(:asked)
    tab = owls.admin.open_tab("/desk/{owls.id}")
    owls.enter(owls.cy, [("London", 400)])
    wait(3s)
    tab.click(opener)
    tab.type(field, "210 ms isn't so bad.")
    tab.click(sender)
    expect owls.report().progress?.status is some(:waiting)
    expect tab.has_text(css("body"), "changed since") and tab.value(field) == "210 ms isn't so bad."
    wait(1s)
    tab.click(sender)
    expect tab.is_visible(outcome)
  })
}

test "a request needs an answer again if the server on offer is retired" with scenarios, test_tabs {
  play(() => {
    owls = three_owls(:offered)
    tab = owls.admin.open_tab("/desk")
    expect column(tab, 7) == ["Offer made"] and tab.is_visible("0 requests need an answer.")
    owls.retire("Dallas")
    expect becomes_true(5s, () => column(tab, 7) == ["Needs an answer"])
  })
}
