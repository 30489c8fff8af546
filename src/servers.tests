import test_tabs
import server/scenarios
import ./main { play }
import ./scenes/accounts { joined, signed_in }
import ./scenes/screens { column }
import ./scenes/steps { add_server }

test "an engineer adds servers, which are listed by name" with scenarios, test_tabs {
  play(() => {
    tab = signed_in("admin").open_tab("/servers")
    for name in ["Singapore", "frankfurt", "São Paulo", "London"] {
      tab.click("Add a server")
      tab.type("Name", name)
      tab.click("Add")
    }

    expect column(tab, 1) == ["frankfurt", "London", "São Paulo", "Singapore"]
    expect joined("ann").send(Server.servers.list()).map(it => it.name) == column(tab, 1)
  })
}

test "an engineer writes a capacity note, and retires a server" with scenarios, test_tabs {
  play(() => {
    admin = signed_in("admin")
    _ = (add_server(admin, "London"), add_server(admin, "Tokyo"))
    tab = admin.open_tab("/servers")
    tab.click("Edit London")
    tab.type("Room", "tight")
    tab.type("Capacity note", "Two racks are down")
    tab.click("Retired")
    tab.click("Save")
    expect column(tab, 2) == ["Retired", "In service"]
    expect column(tab, 3) == ["Tight", "Not known"]
    expect column(tab, 4) == ["Two racks are down", ""]
    expect joined("ann").send(Server.servers.list()).map(it => it.name) == ["Tokyo"]
  })
}

test "one engineer's note doesn't overwrite another's unseen" with scenarios {
  play(() => {
    admin = signed_in("admin")
    (id, blank) = (add_server(admin, "London"), Details { name: "London" })
    _ = admin.send(Server.servers.update(id, Edit.of(blank, Details { ..blank, note: "Full" })))
    expect admin.send(Server.servers.update(id, Edit.of(blank, Details {
      ..blank,
      note: "Fine",
    }))) fails e and e.code == "changed_elsewhere"
  })
}

test "two servers can't share a name, however it's typed" with scenarios {
  play(() => {
    admin = signed_in("admin")
    _ = add_server(admin, "London")
    expect add_server(admin, " LONDON ") fails e
      and e.message == "There's already a server called London."
  })
}

test "a player can't add a server, change one, or read the notes" with scenarios {
  play(() => {
    (ann, id) = (joined("ann"), add_server(signed_in("admin"), "London"))
    renaming = Edit.of(Details { name: "London" }, Details { name: "Mine" })
    expect add_server(ann, "Mine") fails e and e.kind is :forbidden
    expect ann.send(Server.servers.update(id, renaming)) fails e and e.kind is :forbidden
    expect ann.send(Server.servers.managed()) fails e and e.kind is :forbidden
  })
}
