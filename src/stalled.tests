// A request that needs an answer, while missing figures leave nothing that can be offered. These
// use the two Owls of scenes/owls.tests.
import test_tabs { css }
import server/scenarios { TestClient }
import ./desk
import ./figures
import ./main { play }
import ./progress { Phase }
import ./scenes/owls { two_owls }
import ./scenes/screens { column }
import ./scenes/steps { Milestone, TestGroup, add_friend, retire }
import ./servers

// Returns the Owls, and Dee.
fn joined_after_asking() -> (TestGroup, TestClient) {
  owls = two_owls(:asked)
  (owls, add_friend(owls.ann, owls.id, "dee"))
}

// A member's card, the headings of their overview, and its links and buttons.
fn seen_by(member: TestClient) -> List<Text> {
  tab = member.open_tab("/")
  card = tab.texts(css(".group-card .badge"))
  tab.click("Owls")
  panel = tab.texts(css(".request-panel :is(h2, a, button)"))
  tab.close()
  card + panel
}

// The desk's count, the request's status there, and its status on the engineer's screen.
fn seen_at_desk(owls: TestGroup) -> List<Text> {
  tab = owls.admin.open_tab("/desk")
  listed = tab.texts(css("main > header p")) + column(tab, 7, within: "main > :last-child")
  tab.click(css("main > :last-child .row-link"))
  reviewed = tab.texts(css("main > header .badge"))
  tab.close()
  listed + reviewed
}

test "a newcomer is asked for the figures that a request waits for, and the rest are told"
    with scenarios, test_tabs {
  set_time_limit(5m)
  play(() => {
    (owls, dee) = joined_after_asking()
    if each(false, true) { owls.enter(dee, [("London", 60)]) }
    expect seen_by(dee)
      == ["Your figures are needed", "Your figures are needed", "Enter my figures"]
    expect seen_by(owls.ann)
      == ["Waiting for figures", "Waiting for figures", "Withdraw the request"]
    expect seen_at_desk(owls)
      == ["0 requests need an answer.", "Waiting for figures", "Waiting for figures"]

    owls.enter(dee, [("London", 60), ("Dallas", 70)])
    for member in [copy owls.ann, copy owls.bo, copy dee] {
      expect seen_by(member)[..2] == ["With the engineers", "Your request is with the engineers"]
    }

    expect seen_at_desk(owls)
      == ["1 request needs an answer.", "Needs an answer", "Needs an answer"]
    owls.offer("Dallas")
  })
}

test "a request that waits for figures can still be declined or withdrawn"
    with scenarios, test_tabs {
  set_time_limit(5m)
  play(() => {
    (owls, _) = joined_after_asking()
    if each(false, true) {
      tab = owls.ann.open_tab("/groups/{owls.id}")
      expect tab.texts(css(".steps [aria-current]")) == ["Offer"]
      tab.click("Withdraw the request")
      tab.click("Withdraw")
      expect seen_at_desk(owls)[1] == "Withdrawn"
    } else {
      tab = owls.admin.open_tab("/desk/{owls.id}")
      tab.click("Decline…")
      tab.type("Reason", "Ask again once Dee has figures.")
      tab.click("Decline")
      expect seen_at_desk(owls)[1] == "Declined"
    }
  })
}

test "a failed move and its reason are still shown while figures are missing"
    with scenarios, test_tabs {
  play(() => {
    owls = needing_answer(:move_failed)
    tab = add_friend(owls.ann, owls.id, "dee").open_tab("/groups/{owls.id}")
    expect tab.texts(css(".request-panel :is(h2, blockquote, a)")) == [
      "The move to Dallas failed",
      "It timed out.",
      "Your figures are needed",
      "Enter my figures",
      "Please",
    ]
    expect not tab.has_text(css("body"), "with the engineers")
    tab.click("Enter my figures")
    expect tab.is_visible("Save my figures")

    review = owls.admin.open_tab("/desk/{owls.id}")
    expect review.is_visible("Waiting for figures") and review.is_visible("It timed out.")
  })
}

test "a request needs an answer if no other server is in service, since figures wouldn't help"
    with scenarios {
  play(() => {
    (owls, _) = joined_after_asking()
    for (name, phase) in [("Dallas", Phase.stalled), ("Tokyo", Phase.needs_answer)] {
      owls.retire(name)
      expect owls.admin.send(Server.desk.queue())[0].phase == phase
    }
  })
}

// The ways in which a request comes to need an answer.
table Cause              | after: Milestone {
  asked                  | :asked
  move_failed            | :moving
  offer_retired          | :agreed
  accepted_offer_retired | :accepted
}

fn needing_answer(cause: Cause) -> TestGroup {
  owls = two_owls(cause.after)
  match cause {
    :asked => {}
    :move_failed => owls.mark_failed("It timed out.")
    :offer_retired | :accepted_offer_retired => owls.retire("Dallas")
  }

  owls
}

table Location | title: Str {
  london       | "London"
  dallas       | "Dallas"
  tokyo        | "Tokyo"
}

// This goes by whether the server then takes an offer, and not by a rule about figures.
test "the screens wait for figures just when those are why no offer goes through" (
  cause: Cause,
  anns_blank: Location?,
  bos_blank: Location?,
  retired: Location?,
) with scenarios, test_tabs {
  set_time_limit(5m)
  play(() => {
    owls = needing_answer(cause)
    members = [copy owls.ann, copy owls.bo]
    for i, blank in [anns_blank, bos_blank] {
      if blank is some(at) { owls.enter(members[i], [(at.title, none)]) }
    }

    in_service = owls.admin.send(Server.servers.list())
    if in_service.first_where(it => it.name == retired?.title) is some(server) {
      retire(owls.admin, server.id)
    }

    (at_desk, screens) = (seen_at_desk(owls), members.map(member => seen_by(member)))
    others = owls.admin.send(Server.servers.list()).filter(it => it.name != "London")
    is_stalled = not others.is_empty() and others.all(server => {
      owls.admin.post_call(Server.desk.offer(owls.at_desk(), server.id, "")).status() == 400
    })

    expect at_desk
      == if is_stalled {
        ["0 requests need an answer.", "Waiting for figures", "Waiting for figures"]
      } else {
        ["1 request needs an answer.", "Needs an answer", "Needs an answer"]
      }

    for i, screen in screens {
      has_blank = members[i].send(Server.figures.mine(owls.id)).figures.any(it => it.delay is none)
      label = match (is_stalled, has_blank) {
        (false, _) => "With the engineers"
        (true, false) => "Waiting for figures"
        (true, true) => "Your figures are needed"
      }

      expect screen[0] == label and screen[1..].has(label) == is_stalled
      expect screen.has("Enter my figures") == (is_stalled and has_blank)
    }
  })
}
