import tasks
import test_tabs { css }
import server/scenarios { becomes_true }
import ./groups
import ./main { play }
import ./scenes/accounts { joined }
import ./scenes/owls { three_owls, three_owls_without_figures }
import ./scenes/screens { column }
import ./scenes/steps { add_server, with_delays }

test "a member enters their figures, and a friend's screen shows them" with scenarios, test_tabs {
  play(() => {
    owls = three_owls_without_figures()
    (tab, bos_tab) = (
      owls.ann.open_tab("/groups/{owls.id}/figures"),
      owls.bo.open_tab("/groups/{owls.id}/figures"),
    )
    tab.type("London", "15")
    tab.type("Virginia", "90")
    tab.click("Save my figures")
    expect column(bos_tab, 1) == ["Dallas", "Lisbon", "London Now", "Tokyo", "Virginia"]
    expect becomes_true(5s, () => column(bos_tab, 2) == ["–", "–", "15", "–", "90"])
    expect column(bos_tab, 3) == ["–", "–", "–", "–", "–"] and bos_tab.value("London") == ""
  })
}

test "the table has everyone's figures, and marks each server's worst" with scenarios, test_tabs {
  play(() => {
    owls = three_owls()
    tab = owls.bo.open_tab("/groups/{owls.id}/figures")
    expect tab.texts(css("thead th")) == ["Server", "ann", "bo", "cy"]
    expect column(tab, 2) == ["120", "35", "15", "240", "90"]
    expect column(tab, 3) == ["50", "50", "90", "170", "30"]
    expect column(tab, 4) == ["130", "150", "210", "–", "130"]

    // Tokyo has no worst yet, since Cy's figure might be worse than Ann's.
    expect tab.texts(css("td .worst")) == ["130", "150", "210", "130"]
  })
}

test "a figure that makes no sense is explained, and a blank removes one"
    with scenarios, test_tabs {
  play(() => {
    owls = three_owls()
    tab = owls.ann.open_tab("/groups/{owls.id}/figures")
    tab.type("London", each("0", "10000"))
    tab.click("Save my figures")
    expect tab.is_visible("Enter a whole number from 1 to 9,999.")
    tab.type("London", "")
    tab.click("Save my figures")
    expect column(tab, 2) == ["120", "35", "–", "240", "90"]
  })
}

test "friends who save at once each keep their own figures" with scenarios {
  play(() => {
    owls = three_owls_without_figures()
    friends = [copy owls.ann, copy owls.bo, copy owls.cy]
    _ = tasks.map_index(3, i => owls.enter(friends[i], [("Tokyo", 100 + i)]))
    expect owls.report().players.map(it => it.delays.values()) == [[100], [101], [102]]
  })
}

test "a save from an old screen doesn't undo a newer one" with scenarios {
  play(() => {
    owls = three_owls()
    old_sheet = owls.ann.send(Server.figures.mine(owls.id))
    owls.enter(owls.ann, [("London", 20)])
    late = Edit.of(old_sheet, with_delays(old_sheet, [("Tokyo", 250)]))
    expect owls.ann.send(Server.figures.save(owls.id, late)) fails e
      and e.code == "changed_elsewhere"
  })
}

test "an outsider can't enter figures, and a member can't make up a server" with scenarios {
  play(() => {
    owls = three_owls()
    sheet = owls.ann.send(Server.figures.mine(owls.id))
    saving = Server.figures.save(owls.id, Edit.of(sheet, with_delays(sheet, [("London", 1)])))
    for outsider in [joined("mal"), copy owls.admin] {
      expect outsider.send(saving) fails e and e.kind is :not_found
    }

    made_up = Sheet { ..sheet, figures: [Figure { server_id: "x", server_name: "X", delay: 1 }] }
    expect owls.ann.send(Server.figures.save(owls.id, Edit.of(sheet, made_up))) fails e
      and e.kind is :invalid
  })
}

test "the form lists a new server, and a retired one only if the group is on it" with scenarios {
  play(() => {
    owls = three_owls()
    _ = add_server(owls.admin, "Paris")
    for name in ["London", "Tokyo"] { owls.retire(name) }
    expect owls.ann.send(Server.figures.mine(owls.id)).figures.map(it => it.server_name)
      == ["Dallas", "Lisbon", "London", "Paris", "Virginia"]
  })
}

test "a player fills the blanks from another group, and nothing is saved until they say"
    with scenarios, test_tabs {
  play(() => {
    owls = three_owls()
    id = owls.cy.send(Server.groups.start("Larks", owls.server_ids["Dallas"], "Lima"))
    tab = owls.cy.open_tab("/groups/{id}/figures")
    tab.type("Lisbon", "149")
    tab.click("Fill the blanks from Owls")
    expect column(tab, 2) == ["–", "–", "–", "–", "–"]
    tab.click("Save my figures")
    expect column(tab, 2) == ["130", "149", "210", "–", "130"]
  })
}

test "a figure for a retired server outlasts a save" with scenarios {
  play(() => {
    owls = three_owls()
    owls.retire("Tokyo")
    owls.enter(owls.ann, [("London", 16)])
    expect owls.report().players[0].delays.get(owls.server_ids["Tokyo"]) == 240
  })
}
