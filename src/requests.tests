import tasks
import test_tabs { css }
import server/scenarios
import ./groups
import ./main { play }
import ./scenes/accounts { joined }
import ./scenes/owls { three_owls, three_owls_without_figures }
import ./scenes/screens { headline }

test "a member asks for a move, and later withdraws the request" with scenarios, test_tabs {
  play(() => {
    owls = three_owls()
    tab = owls.cy.open_tab("/groups/{owls.id}")
    expect headline(tab) == "Dallas would cut the worst delay by 80 ms"
    tab.click("Ask for a move")
    tab.type("What's going wrong?", "I lag in every fight.")
    tab.click("Send the request")
    expect headline(tab) == "Your request is with the engineers"
    expect tab.texts(css(".request-panel blockquote")) == ["I lag in every fight."]
    expect tab.texts(css("[aria-current=step]")) == ["Offer"]

    tab.click("Withdraw the request")
    tab.click("Withdraw")
    expect tab.is_visible("Ask for a move")
  })
}

test "the advice says when only the gap would narrow, or nothing is fairer"
    with scenarios, test_tabs {
  play(() => {
    owls = three_owls()
    owls.enter(owls.cy, [("London", 130)])
    tab = owls.cy.open_tab("/groups/{owls.id}")
    expect headline(tab) == "Dallas would narrow the gap by 35 ms"
    owls.enter(owls.ann, [("London", 50)])
    tab.reload()
    expect headline(tab) == "No ranked server is fairer than London"
  })
}

test "each member is told whether it's their figures that are missing" with scenarios, test_tabs {
  play(() => {
    owls = three_owls()
    owls.enter(owls.bo, [("London", none)])
    expect owls.bo.open_tab("/").texts(css(".group-card .badge")) == ["Your figures are needed"]
    expect owls.ann.open_tab("/").texts(css(".group-card .badge")) == ["Waiting for figures"]
    expect owls.ask(owls.ann) fails e and e.kind is :invalid
  })
}

test "a group can't ask until a second server is ranked" with scenarios {
  play(() => {
    owls = three_owls_without_figures()
    for member in [copy owls.ann, copy owls.bo, copy owls.cy] {
      owls.enter(member, [("London", 50)])
    }

    expect not owls.report().may.ask
    expect owls.ask(owls.ann) fails e
      and e.message.starts_with("First everyone has to give a figure")
  })
}

test "of three members who ask at once, two are told that a request is open" with scenarios {
  play(() => {
    owls = three_owls()
    members = [copy owls.ann, copy owls.bo, copy owls.cy]
    replies = tasks.map_index(3, i => members[i].post_call(Server.requests.ask(owls.id, "Please")))
    expect replies.count(reply => reply.contains("has a request open already")) == 2
  })
}

test "only the captain or whoever asked can withdraw, and only once" with scenarios {
  play(() => {
    owls = three_owls(:asked)
    withdrawing = Server.requests.withdraw(Seen.of(owls.report().terms.step))
    expect not owls.bo.send(Server.groups.show(owls.id)).may.withdraw
    expect owls.bo.send(withdrawing) fails e and e.kind is :forbidden
    expect joined("mal").send(withdrawing) fails e and e.kind is :not_found
    owls.ann.send(withdrawing)
    expect owls.withdraw(owls.ann) fails e and e.message == "That request has been closed."
  })
}

test "a button for an old request doesn't withdraw the next one" with scenarios {
  play(() => {
    owls = three_owls(:asked)
    withdrawing = Server.requests.withdraw(Seen.of(owls.report().terms.step))
    owls.cy.send(withdrawing)
    owls.ask(owls.bo, "Me too.")
    expect owls.ann.send(withdrawing) fails e and e.code == "changed_elsewhere"
  })
}
