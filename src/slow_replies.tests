// People don't wait for a save's reply before they go on.
import test_tabs { BrowserTab, css, role }
import server/scenarios { wait }
import ./main { play }
import ./owls { Owls }
import ./saving_to_all { left_out, owls_and_larks, start_moving }

// ## Editing
// This goes on editing each form that stays open after its save, and compares it with plain fields.

table Form | button: Str             | labels: Str {
  figures  | "Save my figures"       | "London,Dallas,Where you play from"
  to_all   | "Save to all my groups" | "London,Dallas,Where you play from"
  settings | "Save"                  | "Group name"
  account  | "Change name"           | "Name that others see"
}

fn Form.address(self, owls: Owls) -> Text {
  match self {
    :figures | :to_all => "/groups/{owls.id}/figures"
    :settings => "/groups/{owls.id}/members"
    :account => "/account"
  }
}

// What the server has for the form's first field.
fn Form.saved(self, owls: Owls) -> Text {
  group = owls.report()
  match self {
    :figures | :to_all => "{group.players[0].delays[owls.server_ids["London"]]}"
    :settings => group.name
    :account => group.players[0].name
  }
}

type FieldNumber = Int where 0 <= it <= 2
type Digit = Int where 1 <= it <= 9

type Step = select_all(FieldNumber) | go_to_end(FieldNumber) | key(Digit) | backspace

type Fields { labels: List<Text>, texts: List<Text>, focused: Int = 0, is_selected: Bool = false }

// Takes a step both here and in the tab.
fn Fields.apply(edit self, tab: BrowserTab, step: Step) {
  match step {
    :select_all(number) | :go_to_end(number) => {
      (@focused, @is_selected) = (number % @labels.size, step is :select_all(_))
      tab.press_in(@labels[@focused], if @is_selected { "ctrl+a" } else { "end" })
    }
    :key(digit) => {
      if @is_selected { @texts[@focused] = "" }
      @texts[@focused].add("{digit}")
      @is_selected = false
      tab.press("{digit}")
    }
    :backspace => {
      edit text = @texts[@focused]
      text.truncate(if @is_selected or text.is_empty() { 0 } else { text.size - 1 })
      @is_selected = false
      tab.press("backspace")
    }
  }
}

test "a save's reply alters nothing that was typed or selected, and the next press goes through" (
  form: Form,
  first: FieldNumber,
  before_reply: [Step; 6],
  after_reply: Digit,
) with scenarios, test_tabs {
  set_time_limit(5m)
  play(() => {
    (owls, _) = owls_and_larks()
    tab = owls.ann.open_tab(form.address(owls))
    labels: List<Text> = form.labels.split(',').list().map(it => Text(it))
    tab.type(labels[0], "190")
    tab.set_network(:late_reply(1s))
    tab.click(form.button)

    var plain = Fields { labels, texts: labels.map(label => tab.value(label)) }
    plain.apply(tab, :select_all(first))
    for step in before_reply { plain.apply(tab, step) }
    wait(2s)
    plain.apply(tab, :key(after_reply))
    expect labels.map(label => tab.value(label)) == plain.texts and form.saved(owls) == "190"

    for label in labels { tab.type(label, "45") }
    tab.click(form.button)
    expect form.saved(owls) == "45"
    expect tab.texts(css("#notices, .form-error, .field-error")).join("").is_empty()
  })
}

// ## Leaving

// Takes the link that `choice` picks from those on the screen, or else goes back.
fn wander(tab: BrowserTab, choice: u8) {
  links = ["Overview", "Figures", "Members", "Groups", "Your account", "Owls", "Larks"]
  shown = links.filter(name => tab.count(role(:link, name)) == 1)
  at = choice % (shown.size + 1)
  if at < shown.size { tab.click(role(:link, shown[at])) } else { tab.back() }
}

type Trouble = late_reply | late_request | lost_reply

test "what became of a save to all is told wherever its saver has gone" (
  trouble: Trouble,
  is_refused: Bool,
  first: u8,
  then: u8,
) with scenarios, test_tabs {
  set_time_limit(5m)
  play(() => {
    (owls, _) = owls_and_larks()
    start_moving(owls)
    tab = owls.ann.open_tab("/")
    for link in [if is_refused { "Owls" } else { "Larks" }, "Figures"] { tab.click(link) }
    tab.type("London", "170")
    tab.set_network(match trouble {
      :late_reply => :late_reply(1s)
      :late_request => :late_request(1s)
      :lost_reply => :lost_reply(1)
    })

    tab.click("Save to all my groups")
    wander(tab, first)
    wait(5s)
    if is_refused {
      expect tab.has_text(css("body"), "The group's move is under way, so that has to wait")
      expect not tab.has_text(css("body"), "Your figures changed")
      return
    }

    wander(tab, then)
    expect tab.has_text(css("body"), "Your figures changed in Larks.")
    expect tab.has_text(css("body"), left_out)
  })
}
