// README.md's example, press by press.
import test_tabs { BrowserTab, css, open_tab }
import server/scenarios { becomes_true, wait }
import ./main { play }
import ./scenes/accounts { join_by_form, sign_in_by_form }
import ./scenes/screens { column, headline }

// Someone who is following along takes a moment over each press.
fn press(tab: BrowserTab, labels: [Str]) {
  for label in labels {
    wait(2s)
    tab.click(label)
  }
}

fn save_figures(tab: BrowserTab, london: Str, dallas: Str, tokyo: Str) {
  tab.type("London", london)
  tab.type("Dallas", dallas)
  tab.type("Tokyo", tokyo)
  press(tab, ["Save my figures", "Overview"])
}

test "the README's example goes from an empty server to a finished move" with scenarios, test_tabs {
  set_time_limit(5m)
  play(() => {
    admin = open_tab("/", browser: "the admin's")
    sign_in_by_form(admin, "admin", "a-password")
    press(admin, ["Servers"])
    for name in ["London", "Dallas", "Tokyo"] {
      press(admin, ["Add a server"])
      admin.type("Name", name)
      press(admin, ["Add"])
    }

    ann = open_tab("/", browser: "ann's")
    join_by_form(ann, "ann")
    press(ann, ["Start a group"])
    ann.type("Group name", "Owls")
    ann.type("Server you play on now", "London")
    ann.type("Where you play from", "Austin")
    press(ann, ["Start", "Members"])

    code = ann.value("The group's link").cut_text("/join/").1 else never
    bo = open_tab("/join/{code}", browser: "bo's")
    join_by_form(bo, "bo")
    bo.type("Where you play from", "Leeds")
    press(bo, ["Join the group"])

    press(ann, ["Figures"])
    save_figures(ann, "200", "40", "150")
    save_figures(bo, "15", "120", "240")
    expect bo.texts(css(".ranking .row-link")) == ["Dallas", "London", "Tokyo"]
    expect column(bo, 3) == ["120 ms", "200 ms", "240 ms"]
    expect column(bo, 4) == ["80 ms", "185 ms", "90 ms"]
    expect bo.texts(css(".outcomes .change")) == ["160 ms faster", "105 ms slower"]

    press(ann, ["Ask for a move"])
    ann.type("What's going wrong?", "I lag.")
    press(ann, ["Send the request"])
    press(admin, ["Desk", "Owls", "Offer Dallas…", "Send the offer"])
    press(bo, ["Agree to 105 ms slower", "Accept the move", "Accept"])
    press(admin, ["Start…", "Start the move", "Done…", "Mark it done"])
    for tab in [ann, bo] {
      expect becomes_true(5s, () => headline(tab) == "You moved from London to Dallas")
    }
  })
}
