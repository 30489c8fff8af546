import calls { Edit }
import test_tabs { BrowserTab, css }
import server/scenarios { TestClient, wait }
import ./account
import ./main { play }
import ./scenes/owls { alone_with_offer, two_owls }
import ./scenes/screens { column }
import ./servers { Details }

// A desk that's showing asks for the list every two seconds, which would make a long wait slow.
fn hide_for(tab: BrowserTab, time: Duration) {
  tab.hide()
  wait(time)
  tab.show()
  wait(3s)
}

fn shown(tab: BrowserTab, number: Int) -> List<Text> { column(tab, number, within: ".moves") }

test "the desk lists a move above the requests, from its acceptance until it's done"
    with scenarios, test_tabs {
  set_time_limit(5m)
  play(() => {
    owls = two_owls(:agreed)
    tab = owls.admin.open_tab("/desk")
    expect tab.is_visible("No group is waiting to be moved.")
    hide_for(tab, 1h)
    owls.accept(owls.ann)
    hide_for(tab, 3h)
    expect tab.texts(css("main h2")) == ["Moves to make", "Requests"]
    expect tab.texts(css(".moves tbody tr > *"))
      == ["Owls", "2", "London", "Dallas", "3 hours ago", "–", "Ready to start"]
    expect owls.ann.send(Server.move_list.all()) fails e and e.kind is :forbidden

    tab.click(css(".moves .row-link"))
    expect tab.is_visible("Start…")
    owls.carry_out()
    expect owls.moves_to_make().is_empty()
  })
}

test "a move under way goes first, and after an hour it's overdue" with scenarios, test_tabs {
  set_time_limit(5m)
  play(() => {
    owls = two_owls(:agreed)
    alone_with_offer(owls, "Larks").accept(owls.ann)
    wait(5m)
    owls.accept(owls.ann)
    owls.retire("Dallas")
    tab = owls.admin.open_tab("/desk")
    expect shown(tab, 1) == ["Larks", "Owls"]
      and shown(tab, 7) == ["Ready to start", "Server retired"]

    owls.retire("Dallas", is_retired: false)
    hide_for(tab, 5m)
    owls.start_move()
    hide_for(tab, 59m)
    expect shown(tab, 1) == ["Owls", "Larks"] and shown(tab, 7) == ["Under way", "Ready to start"]
    expect tab.texts(css(".moves .two-lines small")) == ["by Admin"]
    wait(2m)
    expect shown(tab, 7) == ["Overdue", "Ready to start"] and owls.report().handover.is_moving
    expect tab.texts(css(".moves .two-lines time")) == ["1 hour ago"]
  })
}

test "moves go by when they started, and then by when they were last accepted" with scenarios {
  play(() => {
    owls = two_owls(:agreed)
    (larks, wrens) = (alone_with_offer(owls, "Larks"), alone_with_offer(owls, "Wrens"))
    for group in [copy wrens, copy owls, copy larks, copy wrens] {
      wait(1m)
      group.accept(owls.ann)
    }

    expect owls.moves_to_make() == ["Wrens", "Owls", "Larks"]
    for delay in [151, 150] { owls.enter(owls.ann, [("Tokyo", delay)]) }
    expect owls.moves_to_make() == ["Wrens", "Larks"]
    owls.agree(owls.bo)
    owls.accept(owls.bo)
    expect owls.moves_to_make() == ["Wrens", "Larks", "Owls"]

    for group in [copy owls, copy larks] {
      wait(1m)
      group.start_move()
    }

    expect owls.moves_to_make() == ["Owls", "Larks", "Wrens"]
    owls.mark_failed("It timed out.")
    expect owls.moves_to_make() == ["Larks", "Wrens"]
  })
}

test "the longest names don't push a move's screens wider than a phone" with scenarios, test_tabs {
  play(() => {
    (owls, long) = (two_owls(:agreed), "W".repeat(40))
    group = alone_with_offer(owls, long)
    _ = owls.admin.send(
      Server.servers.update(
        owls.server_ids["Tokyo"],
        Edit.of(Details { name: "Tokyo" }, Details { name: long }),
      )
    )
    _ = owls.admin.send(Server.account.rename(Edit.of("Admin", long)))
    _ = owls.ann.send(Server.account.rename(Edit.of("ann", long)))
    group.accept(owls.ann)
    group.start_move()
    screens: List<(TestClient, Text)> = [
      (owls.admin, "/desk"),
      (owls.admin, "/desk/{group.id}"),
      (owls.ann, "/groups/{group.id}"),
    ]
    for (viewer, path) in screens {
      tab = viewer.open_tab(path)
      tab.resize(390, 800)
      expect not tab.overflows_horizontally(css("html"))
    }
  })
}
