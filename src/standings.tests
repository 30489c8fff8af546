// The expected figures are worked out in scenes/owls.tests.
import test_tabs { BrowserTab, css }
import server/scenarios { becomes_true }
import ./main { play }
import ./scenes/owls { three_owls, three_owls_without_figures }
import ./scenes/screens { column }
import ./scenes/steps { add_friend }

fn ranked_names(tab: BrowserTab) -> List<Text> { tab.texts(css(".ranking .row-link")) }
fn changes(tab: BrowserTab) -> List<Text> { tab.texts(css(".outcomes .change")) }

test "the ranking has each server's place, worst delay and gap" with scenarios, test_tabs {
  play(() => {
    owls = three_owls()
    tab = owls.bo.open_tab("/groups/{owls.id}")
    expect ranked_names(tab) == ["Dallas", "Virginia", "Lisbon", "London"]
    expect tab.texts(css(".place")) == ["1", "2", "3", "4"]
    expect column(tab, 3) == ["130 ms", "130 ms", "150 ms", "210 ms"]
    expect column(tab, 4) == ["80 ms", "100 ms", "115 ms", "195 ms"]
    expect tab.texts(css(".ranked-name:has(.badge) .row-link")) == ["London"]
    expect tab.texts(css(".unranked li")) == ["Tokyo: waiting for cy"]
  })
}

test "each member is drawn at their delay, on a scale that the servers share"
    with scenarios, test_tabs {
  play(() => {
    owls = three_owls()
    tab = owls.bo.open_tab("/groups/{owls.id}")
    dallas = "[aria-label='ann 120 ms, bo 50 ms, cy 130 ms']"
    line = tab.bounding_box(css(dallas))
    dots = tab.bounding_boxes(css("{dallas} .spread-dot"))
    for i, delay in [120.0, 50.0, 130.0] {
      expect ((dots[i].x + dots[i].width / 2.0 - line.x) / line.width - delay / 210.0).abs() < 0.011
    }

    expect tab.texts(css(".spread-dot .avatar")) == ["c", "c", "c", "c"]
    initial = tab.bounding_box(css("{dallas} .avatar"))
    expect (initial.x + initial.width / 2.0 - dots[2].x - dots[2].width / 2.0).abs() < 1.0
    expect tab.attribute(css("{dallas} .mine"), "title") == "bo: 50 ms"
    expect (tab.bounding_box(css("{dallas} .now-line")).x - line.x - line.width).abs() < 1.0

    range = tab.bounding_box(css("{dallas} .spread-range"))
    expect ((range.x - line.x) / line.width - 50.0 / 210.0).abs() < 0.011
    expect (range.width / line.width - 80.0 / 210.0).abs() < 0.011
  })
}

test "the worst member's initial hides no dot, such as 120 ms beside 130 ms"
    with scenarios, test_tabs {
  play(() => {
    owls = three_owls()
    tab = owls.bo.open_tab("/groups/{owls.id}")
    dallas = "[aria-label='ann 120 ms, bo 50 ms, cy 130 ms']"
    for width in [1280, 390] {
      tab.resize(width, 800)
      dots = tab.bounding_boxes(css(".spread-dot"))
      for initial in tab.bounding_boxes(css(".spread .avatar")) {
        expect not dots.any(dot => dot.overlaps(initial))
      }

      [anns, _, cys] = tab.bounding_boxes(css("{dallas} .spread-dot")) else never
      expect not anns.overlaps(cys)
    }
  })
}

test "choosing a server shows who would gain and who would lose" with scenarios, test_tabs {
  play(() => {
    owls = three_owls()
    tab = owls.bo.open_tab("/groups/{owls.id}")
    expect tab.is_visible("If the group moved to Dallas")
      and tab.is_visible("The worst delay falls from 210 ms to 130 ms.")
    expect changes(tab) == ["105 ms slower", "40 ms faster", "80 ms faster"]
    expect tab.texts(css(".outcomes small")) == ["15 → 120 ms", "90 → 50 ms", "210 → 130 ms"]
    bars = tab.bounding_boxes(css(".change-bar"))
    expect (bars[1].width / bars[0].width - 40.0 / 105.0).abs() < 0.02
    expect bars[1].x < bars[0].x and (bars[1].x + bars[1].width - bars[0].x).abs() < 1.0

    tab.click("Compare Lisbon")
    expect changes(tab) == ["20 ms slower", "40 ms faster", "60 ms faster"]
    tab.click("Compare London")
    expect tab.is_visible("Staying on London") and tab.is_visible("The worst delay is 210 ms.")
  })
}

test "the last figure for a server ranks it, on everyone's screen" with scenarios, test_tabs {
  play(() => {
    owls = three_owls()
    tab = owls.bo.open_tab("/groups/{owls.id}")
    owls.enter(owls.cy, [("Tokyo", 210)])
    expect becomes_true(5s, () => ranked_names(tab).last() == "Tokyo")
    tab.click("Compare Tokyo")
    expect tab.is_visible("The worst delay rises from 210 ms to 240 ms.")
    expect changes(tab) == ["225 ms slower", "80 ms slower", "No change"]
  })
}

test "without a figure for the group's own server, no gain or loss is made up"
    with scenarios, test_tabs {
  play(() => {
    owls = three_owls()
    owls.enter(owls.bo, [("London", none)])
    tab = owls.bo.open_tab("/groups/{owls.id}")
    expect changes(tab) == ["105 ms slower", "Not known", "80 ms faster"]
    expect tab.is_visible("The worst delay would be 130 ms. London still needs figures.")
  })
}

test "a new group has nothing ranked, and is told why" with scenarios, test_tabs {
  play(() => {
    owls = three_owls_without_figures()
    tab = owls.bo.open_tab("/groups/{owls.id}")
    expect tab.is_visible("A server is ranked once every member has given a figure for it.")
    expect tab.texts(css(".unranked li"))
      == ["Dallas, Lisbon, London, Tokyo and Virginia: waiting for ann, bo and cy"]
  })
}

test "a newcomer unranks every server, and a retired server drops out" with scenarios {
  play(() => {
    owls = three_owls()
    di = add_friend(owls.ann, owls.id, "di")
    expect owls.report().ranking.is_empty()
    owls.enter(di, [("Dallas", 60), ("Virginia", 60)])
    owls.retire("Dallas")
    expect owls.report().ranking.map(it => it.name) == ["Virginia"]
  })
}
