// An engineer sees an accepted move through. These use the two Owls of confirming.tests.
import test_tabs { css }
import server/scenarios { TestClient }
import ./agreement { agree }
import ./confirming { correct, lines, two_owls }
import ./main { play }
import ./membership { id_of }
import ./moves { send_offer }
import ./owls { Owls }
import ./people { invited }
import ./progress { Route }
import ./requests

// Ann has asked, Eve has offered Dallas, and Bo has agreed.
pub fn owls_to_accept() -> Owls {
  owls = two_owls()
  owls.ann.send(Server.requests.ask(owls.id, "Please"))
  send_offer(owls, "Dallas")
  agree(owls, owls.bo)
  owls
}

pub fn accept_as(owls: Owls, member: TestClient) {
  member.send(Server.requests.accept(Seen.of(owls.report().terms)))
}

// Eve sees the accepted move through.
pub fn carry_out(owls: Owls) {
  owls.eve.send(Server.moving.mark_done(Seen.of(owls.report().terms)))
}

test "an accepted move waits for an engineer, who sees it through" with scenarios, test_tabs {
  play(() => {
    (owls, (fay, _)) = (owls_to_accept(), invited("fay", :engineer))
    accept_as(owls, owls.ann)
    expect owls.report().home.name == "London"
    expect correct(owls, owls.ann, "Tokyo") fails e and e.message.starts_with("While a request")
    expect owls.ann.send(Server.membership.remove(owls.id, id_of(owls.report(), "bo"))) fails e
      and e.message.contains("while an offer is open")

    tab = fay.open_tab("/desk/{owls.id}")
    expect tab.texts(css("main > header .row > *")) == ["Accepted"]
    tab.click("Done…")
    tab.click("Mark it done")
    expect tab.texts(css("main > header .row > *")) == ["Moved", "from London to Dallas"]

    group = owls.report()
    expect group.home.name == "Dallas" and group.players.all(it => it.has_confirmed)
    expect group.progress?.status == some(:moved(Route { from: "London", to: "Dallas" }))
    expect lines(owls)[..2]
      == ["fay marked the move to Dallas as done", "ann accepted the move to Dallas"]
    owls.bo.send(Server.requests.ask(owls.id, "Again"))
  })
}
