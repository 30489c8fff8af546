import calls { Edit }
import test_tabs { BrowserTab, css }
import server/scenarios { becomes_true }
import ./main { play }
import ./moving
import ./scenes/accounts { invited }
import ./scenes/owls { two_owls }

fn shown(tab: BrowserTab) -> List<Text> { tab.texts(css(".contacts .two-lines > *")) }

test "the engineer has each member's address just while a move is accepted or under way"
    with scenarios, test_tabs {
  play(() => {
    (owls, (fay, _)) = (two_owls(:agreed), invited("fay", :engineer))
    _ = owls.bo.send(Server.account.rename(Edit.of("bo", "ann")))
    (tab, asking) = (fay.open_tab("/desk/{owls.id}"), Server.contacts.for_move(owls.id))
    expect shown(tab).is_empty() and fay.send(asking).is_empty()

    owls.accept(owls.ann)
    both: List<Text> = ["ann", "ann@example.com", "ann", "bo@example.com"]
    expect becomes_true(5s, () => shown(tab) == both)
    fay.send(Server.moving.start(owls.at_desk()))
    tab.reload()
    expect shown(tab) == both

    fay.send(
      each(
        Server.moving.mark_done(owls.at_desk()),
        Server.moving.mark_failed(owls.at_desk(), "No."),
      )
    )
    expect becomes_true(5s, () => shown(tab).is_empty()) and fay.send(asking).is_empty()
  })
}

test "a player is never sent another's address" with scenarios, test_tabs {
  play(() => {
    owls = two_owls(:accepted)
    if each(false, true) { owls.start_move() }
    expect owls.ann.send(Server.contacts.for_move(owls.id)) fails e and e.kind is :forbidden

    tab = owls.ann.open_tab("/")
    for link in ["Owls", "Figures", "Members"] {
      tab.click(link)
      expect not tab.received_text().contains("bo@")
    }
  })
}

test "an engineer can't tell from it that a group exists, until that has asked" with scenarios {
  play(() => {
    owls = two_owls()
    expect owls.admin.send(Server.contacts.for_move(owls.id)) fails e and e.kind is :not_found
  })
}
