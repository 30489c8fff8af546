import test_tabs { css }
import server/scenarios { anonymous, kill, start, wait }
import ./account
import ./main { play }
import ./membership
import ./requests
import ./scenes/accounts { joined, signed_in }
import ./scenes/owls { three_owls, two_owls }
import ./scenes/steps { TestGroup, add_server, join_by_link, retire }

test "a player starts a group, and finds it on their first screen" with scenarios, test_tabs {
  play(() => {
    admin = signed_in("admin")
    _ = (add_server(admin, "London"), add_server(admin, "Virginia"))
    tab = joined("ann").open_tab("/")
    tab.click("Start a group")
    tab.type("Group name", "Night Owls")
    tab.type("Server you play on now", "Virginia")
    tab.type("Where you play from", "Leeds")
    tab.click("Start")
    expect tab.texts(css("h1")) == ["Night Owls"]
    expect tab.is_visible("1 player, on Virginia")
    tab.click("Groups")
    expect tab.texts(css(".group-card h2")) == ["Night Owls"]
  })
}

test "with no servers listed, a player is told why they can't start a group"
    with scenarios, test_tabs {
  play(() => {
    tab = joined("ann").open_tab("/")
    expect tab.is_disabled("Start a group")
    expect tab.has_text(css("main"), "The engineers haven't listed any servers yet")
  })
}

test "a group can't start on a server that's retired or made up" with scenarios {
  play(() => {
    (admin, ann) = (signed_in("admin"), joined("ann"))
    london = add_server(admin, "London")
    retire(admin, london)
    for id in [london, "atlantis"] {
      expect ann.send(Server.groups.start("Owls", id, "Leeds")) fails e and e.kind is :invalid
    }
  })
}

test "a group is started once, even if the call is sent again after a restart" with scenarios {
  play(() => {
    (ann, london) = (joined("ann"), add_server(signed_in("admin"), "London"))
    same_call = ann.with_header("idempotency-key", "k1")
    id = same_call.send(Server.groups.start("Owls", london, "Leeds"))
    kill()
    start([])
    expect same_call.send(Server.groups.start("Owls", london, "Leeds")) == id
    expect ann.send(Server.groups.mine()).map(it => it.name) == ["Owls"]
  })
}

test "nobody outside a group sees it" with scenarios {
  play(() => {
    (admin, ann, mal) = (signed_in("admin"), joined("ann"), joined("mal"))
    id = ann.send(Server.groups.start("Owls", add_server(admin, "London"), "Leeds"))
    expect anonymous().send(Server.groups.show(id)) fails e and e.kind is :signed_out
    for outsider in [mal, admin] {
      expect outsider.send(Server.groups.show(id)) fails e and e.kind is :not_found
      expect outsider.send(Server.groups.mine()).is_empty()
    }
  })
}

test "a player is in at most 20 groups" with scenarios {
  play(() => {
    (ann, london) = (joined("ann"), add_server(signed_in("admin"), "London"))
    for _ in 0..20 { _ = ann.send(Server.groups.start("Owls", london, "Leeds")) }
    expect ann.send(Server.groups.start("Owls", london, "Leeds")) fails e
      and e.message == "You're in 20 groups already. Leave one first."

    bo = joined("bo")
    code = bo.send(
      Server.membership.invite_code(bo.send(Server.groups.start("Larks", london, "Boston")))
    )
    expect join_by_link(ann, code, "Leeds") fails e and e.message.contains("20 groups")
  })
}

test "the captain renames the group, and corrects its server" with scenarios, test_tabs {
  play(() => {
    owls = three_owls()
    tab = owls.ann.open_tab("/groups/{owls.id}/members")
    tab.type("Group name", "Larks")
    tab.type("Server you play on now", "Lisbon")
    tab.click("Save")
    expect tab.texts(css("h1")) == ["Larks"] and tab.is_visible("3 players, on Lisbon")
  })
}

test "nobody else can, and the server is fixed while a request is open" with scenarios, test_tabs {
  play(() => {
    owls = three_owls(:asked)
    saved = Settings { name: "Owls", home_id: owls.server_ids["London"] }
    renaming = Server.groups.update(owls.id, Edit.of(saved, Settings { ..saved, name: "Larks" }))
    moving = Server.groups.update(owls.id, Edit.of(saved, Settings {
      ..saved,
      home_id: owls.server_ids["Dallas"],
    }))

    expect not owls.bo.open_tab("/groups/{owls.id}/members").is_visible("Group name")
    expect owls.bo.send(renaming) fails e and e.kind is :forbidden
    expect not owls.ann.open_tab("/groups/{owls.id}/members").is_visible("Server you play on now")
    expect owls.ann.send(moving) fails e and e.message.starts_with("While a request is open")
    expect owls.ann.send(renaming).name == "Larks"
  })
}

test "settings that name a retired server are refused whole" with scenarios {
  play(() => {
    owls = two_owls()
    owls.retire("Tokyo")
    lines = owls.lines()
    saved = Settings { name: "Owls", home_id: owls.server_ids["London"] }
    typed = Settings { name: "Night Owls", home_id: owls.server_ids["Tokyo"] }
    expect owls.ann.send(Server.groups.update(owls.id, Edit.of(saved, typed))) fails e
      and e.message == "Tokyo has been retired."
    group = owls.report()
    expect (group.name, group.home.name) == ("Owls", "London") and owls.lines() == lines
  })
}

test "the captain can still rename the group if it asks while they're correcting its server"
    with scenarios, test_tabs {
  play(() => {
    owls = three_owls()
    tab = owls.ann.open_tab("/groups/{owls.id}/members")
    tab.type("Group name", "Larks")
    tab.type("Server you play on now", "Lisbon")
    owls.ask(owls.cy)
    wait(3s)
    tab.click("Save")
    expect tab.texts(css("h1")) == ["Larks"] and tab.is_visible("3 players, on London")
  })
}

test "the longest names don't push any of a group's screens wider than a phone"
    with scenarios, test_tabs {
  play(() => {
    (owls, long) = (three_owls(), "W".repeat(40))
    home_id = add_server(owls.admin, long)
    _ = owls.ann.send(Server.account.rename(Edit.of("ann", long)))
    id = owls.ann.send(Server.groups.start(long, home_id, long))
    TestGroup { ..owls, id }.enter(owls.ann, [(long, 9_999), ("Tokyo", 1)])
    owls.ann.send(Server.requests.ask(id, long.repeat(25)))
    tab = owls.ann.open_tab("/")
    tab.resize(390, 800)
    paths: List<Text> = ["/", "/groups/{id}", "/groups/{id}/figures", "/groups/{id}/members"]
    for path in paths {
      tab.visit(path)
      expect not tab.overflows_horizontally(css("html"))
    }
  })
}
