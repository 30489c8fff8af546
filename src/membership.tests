import tasks
import test_tabs { BrowserTab, css, open_tab }
import server/scenarios { TestClient, becomes_true, kill, start, wait }
import ./main { play }
import ./scenes/accounts { join_by_form, joined, signed_in }
import ./scenes/owls { two_owls }
import ./scenes/steps { add_friend, add_server, id_of, join_by_link }

fn seen_home(member: TestClient, id: Str) -> Seen<Text> {
  Seen.of(member.send(Server.groups.show(id)).home.id)
}

// Ann, and the id of a group that she has just started.
fn new_group() -> (TestClient, Text) {
  (ann, london) = (joined("ann"), add_server(signed_in("admin"), "London"))
  id = ann.send(Server.groups.start("Owls", london, "Leeds"))
  (ann, id)
}

fn names(member: TestClient, id: Str) -> List<Text> {
  member.send(Server.groups.show(id)).players.map(player => player.name)
}

// Each of a scene's browsers reaches the app by its own host, so only a link's code can be
// compared.
fn code_shown(tab: BrowserTab) -> Text {
  tab.value("The group's link").cut_text("/join/").1 else panic("that isn't an invitation")
}

test "a friend with no account joins by the link that a member copied" with scenarios, test_tabs {
  play(() => {
    (ann, id) = new_group()
    anns_tab = ann.open_tab("/groups/{id}/members")
    anns_tab.click("Copy link")
    code = (anns_tab.copied() else "").cut_text("/join/").1 else never

    tab = open_tab("/join/{code}", browser: "bo's")
    expect tab.has_text(css("main"), "You've been invited to a group.")
    join_by_form(tab, "bo")
    expect tab.is_visible("ann's group has 1 player, on London.")
    tab.type("Where you play from", "Boston")
    tab.click("Join the group")
    expect tab.is_visible("2 players, on London")
    expect becomes_true(5s, () => anns_tab.texts(css(".members small")) == ["Leeds", "Boston"])
  })
}

test "joining twice changes nothing" with scenarios {
  play(() => {
    (ann, id) = new_group()
    join_by_link(ann, ann.send(Server.membership.invite_code(id)), "Mars")
    expect ann.send(Server.groups.show(id)).players.map(player => player.place) == ["Leeds"]
  })
}

test "a group's id, or a link that was replaced, lets nobody in" with scenarios {
  play(() => {
    ((ann, id), mal) = (new_group(), joined("mal"))
    old_code = ann.send(Server.membership.invite_code(id))
    ann.send(Server.membership.replace_link(id))
    for code in [copy id, old_code, ""] {
      expect mal.send(Server.membership.join(code, seen_home(ann, id), "Mars")) fails e
        and e.kind is :not_found
    }

    expect mal.send(Server.membership.invite_code(id)) fails e and e.kind is :not_found
  })
}

test "the captain replaces the link once they've said so, and every screen has the new one"
    with scenarios, test_tabs {
  play(() => {
    owls = two_owls()
    (tab, bos_tab) = (
      owls.ann.open_tab("/groups/{owls.id}/members"),
      owls.bo.open_tab("/groups/{owls.id}/members"),
    )
    old_code = code_shown(tab)
    tab.click("Replace the link")
    tab.click("Cancel")
    expect code_shown(tab) == old_code and owls.invite_code() == old_code

    tab.click("Replace the link")
    tab.click("Replace")
    expect code_shown(tab) != old_code and code_shown(tab) == owls.invite_code()
    expect becomes_true(5s, () => code_shown(bos_tab) == code_shown(tab))
    expect owls.cy.open_tab("/join/{old_code}")
      .is_visible("That link no longer works. Ask the group for a new one.")
  })
}

test "someone whom the captain removes can't see the group or come back" with scenarios, test_tabs {
  play(() => {
    (ann, id) = new_group()
    bo = add_friend(ann, id, "bo")
    code = bo.send(Server.membership.invite_code(id))
    tab = ann.open_tab("/groups/{id}/members")
    tab.click("Remove bo")
    tab.click("Remove")
    expect names(ann, id) == ["ann"]
    expect bo.send(Server.groups.show(id)) fails e and e.kind is :not_found
    expect bo.send(Server.membership.join(code, seen_home(ann, id), "Boston")) fails e
      and e.kind is :not_found
  })
}

test "only the captain removes someone or replaces the link" with scenarios, test_tabs {
  play(() => {
    (ann, id) = new_group()
    bo = add_friend(ann, id, "bo")
    tab = bo.open_tab("/groups/{id}/members")
    expect not tab.is_visible("Remove ann") and not tab.is_visible("Replace the link")
    ann_id = id_of(bo.send(Server.groups.show(id)), "ann")
    expect bo.send(Server.membership.remove(id, ann_id)) fails e and e.kind is :forbidden
    expect bo.send(Server.membership.replace_link(id)) fails e and e.kind is :forbidden
  })
}

test "the captain can't remove themselves" with scenarios {
  play(() => {
    owls = two_owls()
    lines = owls.lines()
    expect owls.remove("ann") fails e and e.message == "To take yourself out, leave the group."
    expect names(owls.ann, owls.id) == ["ann", "bo"] and owls.lines() == lines
  })
}

test "when the captain leaves, whoever joined next takes over" with scenarios, test_tabs {
  play(() => {
    (ann, id) = new_group()
    (bo, _) = (add_friend(ann, id, "bo"), add_friend(ann, id, "cy"))
    tab = ann.open_tab("/groups/{id}/members")
    tab.click("Leave the group")
    tab.click("Leave")
    expect tab.address() == "/" and tab.is_visible("You aren't in a group yet")
    players = bo.send(Server.groups.show(id)).players
    expect players.map(it => (it.name, it.is_captain)) == [("bo", true), ("cy", false)]
  })
}

test "a group ends when its last member leaves" with scenarios {
  play(() => {
    (ann, id) = new_group()
    code = ann.send(Server.membership.invite_code(id))
    ann.send(Server.membership.leave(id, Seen.of(true)))
    expect ann.send(Server.membership.invitation(code)) fails e and e.kind is :not_found
  })
}

test "a group doesn't outlive someone who was told that it would be deleted" with scenarios {
  play(() => {
    (ann, id) = new_group()
    _ = add_friend(ann, id, "bo")
    expect ann.send(Server.membership.leave(id, Seen.of(true))) fails e
      and e.code == "changed_elsewhere"
  })
}

test "a group isn't deleted by someone who was told that they could come back"
    with scenarios, test_tabs {
  play(() => {
    (ann, id) = new_group()
    bo = add_friend(ann, id, "bo")
    tab = ann.open_tab("/groups/{id}/members")
    tab.click("Leave the group")
    expect tab.has_text(css("dialog"), "You'd need the group's link to come back.")
    bo.send(Server.membership.leave(id, Seen.of(false)))
    wait(2s)
    tab.click("Leave")
    expect ann.send(Server.groups.mine()).size == 1 and tab.has_text(css("body"), "changed since")

    wait(1s)
    tab.click("Leave the group")
    expect tab.has_text(css("dialog"), "it will be deleted")
    tab.click("Leave")
    expect ann.send(Server.groups.mine()).is_empty()
  })
}

test "three people race for the last place, and one gets it" with scenarios {
  play(() => {
    (ann, id) = new_group()
    for number in 2..max_members {
      _ = add_friend(ann, id, "friend{number}")
      wait(10m)  // The server limits how fast accounts are made.
    }

    code = ann.send(Server.membership.invite_code(id))
    joining = Server.membership.join(code, seen_home(ann, id), "Mars")
    racers = ["bo", "cy", "di"].map(name => joined(name))
    replies = tasks.map_index(racers.size, i => racers[i].post_call(joining))
    expect replies.count(reply => reply.contains("This group is full")) == 2
    expect names(ann, id).size == 16
  })
}

test "the order of joining lasts through a restart, whoever's account is older" with scenarios {
  play(() => {
    (older, (ann, id)) = (joined("older"), new_group())
    bo = add_friend(ann, id, "bo")
    join_by_link(older, ann.send(Server.membership.invite_code(id)), "Oslo")
    kill()
    start([])
    ann.send(Server.membership.leave(id, Seen.of(false)))
    expect bo.send(Server.groups.show(id)).players.map(it => (it.name, it.is_captain))
      == [("bo", true), ("older", false)]
  })
}
