import test_tabs { css }
import server/scenarios
import ./account { joined, signed_in }
import ./main { play }

test "an engineer adds servers, which are listed by name" with scenarios, test_tabs {
  play(() => {
    tab = signed_in("admin").open_tab("/servers")
    for name in ["Virginia", "frankfurt", "London"] {
      tab.type("Name", name)
      tab.click("Add")
    }

    expect tab.texts(css("main li")) == ["frankfurt", "London", "Virginia"]
  })
}

test "two servers can't share a name, however it's typed" with scenarios {
  play(() => {
    admin = signed_in("admin")
    _ = admin.send(Server.servers.add("London"))
    expect admin.send(Server.servers.add(" LONDON ")) fails e
      and e.message == "There's already a server called London."
  })
}

test "a player can't add a server" with scenarios {
  play(() => {
    expect joined("ann").send(Server.servers.add("Mine")) fails e and e.kind is :forbidden
  })
}
