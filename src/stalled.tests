// A request that needs an answer, while missing figures leave nothing that can be offered. These
// use the two Owls of confirming.tests.
import test_tabs { css }
import server/scenarios { TestClient }
import ./confirming { two_owls }
import ./desk
import ./main { play }
import ./membership { add_friend }
import ./owls { Owls }
import ./requests { headline }
import ./servers { column }

// Returns the Owls, and Dee.
fn joined_after_asking() -> (Owls, TestClient) {
  owls = two_owls()
  owls.ann.send(Server.requests.ask(owls.id, "Please"))
  (owls, add_friend(owls.ann, owls.id, "dee"))
}

// A member's card, the heading of their overview, and its links and buttons.
fn seen_by(member: TestClient) -> List<Text> {
  tab = member.open_tab("/")
  card = tab.texts(css(".group-card .badge"))
  tab.click("Owls")
  card + tab.texts(css(".request-panel :is(h2, a, button)"))
}

// The desk's count, the request's status there, and its status on the engineer's screen.
fn seen_at_desk(owls: Owls) -> List<Text> {
  tab = owls.eve.open_tab("/desk")
  listed = tab.texts(css("main > header p")) + column(tab, 7, within: "main > :last-child")
  tab.visit("/desk/{owls.id}")
  listed + tab.texts(css("main > header .badge"))
}

test "a newcomer is asked for the figures that a request waits for, and the rest are told"
    with scenarios, test_tabs {
  set_time_limit(5m)
  play(() => {
    (owls, dee) = joined_after_asking()
    if each(false, true) { owls.enter(dee, [("London", 60)]) }
    expect seen_by(dee)
      == ["Your figures are needed", "Your figures are needed", "Enter my figures"]
    expect seen_by(owls.ann)
      == ["Waiting for figures", "Waiting for figures", "Withdraw the request"]
    expect seen_at_desk(owls)
      == ["0 requests need an answer.", "Waiting for figures", "Waiting for figures"]

    owls.enter(dee, [("London", 60), ("Dallas", 70)])
    for member in [copy owls.ann, copy owls.bo, copy dee] {
      expect seen_by(member)[..2] == ["With the engineers", "Your request is with the engineers"]
    }

    expect seen_at_desk(owls)
      == ["1 request needs an answer.", "Needs an answer", "Needs an answer"]
    owls.eve.send(Server.desk.offer(owls.at_desk(), owls.server_ids["Dallas"], ""))
  })
}
