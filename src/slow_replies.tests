// People don't wait for a save's reply before they go on.
import test_tabs { BrowserTab, css, role }
import server/scenarios { wait }
import ./groups
import ./main { play }
import ./scenes/owls { owls_and_larks, two_owls }
import ./scenes/screens { alerts, left_out, open_anns_form }
import ./scenes/steps { TestGroup }

type Trouble = late_reply | late_request | lost_reply

// A lost reply comes with a retry. The first is after about half a second, and the third after
// four.
fn Trouble.delay_next_save(self, tab: BrowserTab, delay: Duration, lost_replies: Int) {
  tab.set_network(match self {
    :late_reply => :late_reply(delay)
    :late_request => :late_request(delay)
    :lost_reply => :lost_reply(lost_replies)
  })
}

// The forms that stay open after their save.
table Form | button: Str             | labels: Str {
  figures  | "Save my figures"       | "London,Dallas,Where you play from"
  to_all   | "Save to all my groups" | "London,Dallas,Where you play from"
  settings | "Save"                  | "Group name"
  account  | "Change name"           | "Name that others see"
}

fn Form.address(self, owls: TestGroup) -> Text {
  match self {
    :figures | :to_all => "/groups/{owls.id}/figures"
    :settings => "/groups/{owls.id}/members"
    :account => "/account"
  }
}

// What the server has for the form's first field.
fn Form.saved(self, owls: TestGroup) -> Text {
  group = owls.report()
  match self {
    :figures | :to_all => "{group.players[0].delays[owls.server_ids["London"]]}"
    :settings => group.name
    :account => group.players[0].name
  }
}

// ## Editing
// This goes on editing each form during its save, and compares it with plain fields.

type FieldNumber = Int where 0 <= it <= 2
type Digit = Int where 1 <= it <= 9

type Step = select_all(FieldNumber) | go_to_end(FieldNumber) | key(Digit) | backspace

type Fields { labels: List<Text>, texts: List<Text>, focused: Int = 0, is_selected: Bool = false }

// Takes a step both here and in the tab.
fn Fields.apply(edit self, tab: BrowserTab, step: Step) {
  match step {
    :select_all(number) | :go_to_end(number) => {
      (@focused, @is_selected) = (number % @labels.size, step is :select_all(_))
      tab.press_in(@labels[@focused], if @is_selected { "ctrl+a" } else { "end" })
    }
    :key(digit) => {
      if @is_selected { @texts[@focused] = "" }
      @texts[@focused].add("{digit}")
      @is_selected = false
      tab.press("{digit}")
    }
    :backspace => {
      edit text = @texts[@focused]
      text.truncate(if @is_selected or text.is_empty() { 0 } else { text.size - 1 })
      @is_selected = false
      tab.press("backspace")
    }
  }
}

test "a save's reply alters nothing that was typed or selected, and the next press goes through" (
  form: Form,
  first: FieldNumber,
  before_reply: [Step; 6],
  after_reply: Digit,
) with scenarios, test_tabs {
  set_time_limit(5m)
  play(() => {
    (owls, _) = owls_and_larks()
    tab = owls.ann.open_tab(form.address(owls))
    labels: List<Text> = form.labels.split(',').list().map(it => Text(it))
    tab.type(labels[0], "190")
    tab.set_network(:late_reply(1s))
    tab.click(form.button)

    var plain = Fields { labels, texts: labels.map(label => tab.value(label)) }
    plain.apply(tab, :select_all(first))
    for step in before_reply { plain.apply(tab, step) }
    wait(2s)
    plain.apply(tab, :key(after_reply))
    expect labels.map(label => tab.value(label)) == plain.texts and form.saved(owls) == "190"

    for label in labels { tab.type(label, "45") }
    tab.click(form.button)
    expect form.saved(owls) == "45"
    expect tab.texts(css("#notices, .form-error, .field-error")).join("").is_empty()
  })
}

fn type_keys(tab: BrowserTab, keys: Str) {
  for key in keys.chars { tab.press("{key}") }
}

test "a figure that's typed over a selection replaces it, before the reply or after"
    with scenarios, test_tabs {
  types_before_reply = each(true, false)
  play(() => {
    (owls, larks) = owls_and_larks()
    tab = open_anns_form(owls)
    tab.type("London", "190")
    tab.set_network(:late_reply(1s))
    tab.click("Save to all my groups")
    tab.press_in("Dallas", "ctrl+a")
    if not types_before_reply { wait(2s) }
    type_keys(tab, "45")
    wait(2s)
    expect tab.value("Dallas") == "45"

    tab.click("Save to all my groups")
    expect owls.anns_figures() == "190 45 150" and larks.anns_figures() == "190 45 150"
  })
}

test "a selection outlasts the reply, even in a figure that's saved with another spelling"
    with scenarios, test_tabs {
  (button, spelling) = (each("Save my figures", "Save to all my groups"), each("0190", "190 "))
  play(() => {
    (owls, _) = owls_and_larks()
    tab = open_anns_form(owls)
    tab.type("London", spelling)
    tab.set_network(:late_reply(1s))
    tab.click(button)
    tab.press_in("London", "ctrl+a")
    wait(2s)
    type_keys(tab, "45")
    expect tab.value("London") == "45" and owls.anns_figures() == "190 40 150"
  })
}

// ## Pressing again
// The page resends a save after 2 s, and that try isn't held, so a reply that's 3 s late takes 2.

const refusal = "That wasn't saved, since your last save was still on its way."
const server_label = "Server you play on now"

fn form_errors(tab: BrowserTab) -> List<Text> { tab.texts(css("form .form-error")) }

fn toasts(tab: BrowserTab) -> List<Text> { tab.texts(css(".toast > :first-child")) }

fn corrections(owls: TestGroup) -> Int { owls.lines().count(line => line.contains("corrected")) }

type Press = click | double_click | enter

fn Form.send(self, tab: BrowserTab, press: Press, label: Str, text: Str) {
  tab.type(label, text)
  match press {
    :click => tab.click(@button)
    :double_click => tab.double_click(@button)
    :enter => tab.press("enter")
  }
}

// `original` is what the form began with, which could be mistaken for no edit at all.
type Entry = original | first | second

type Attempt { entry: Entry, press: Press, trouble: Trouble, waits_for_reply: Bool }

test "each fresh press is saved, or else the form says that it wasn't until the next" (
  form: Form,
  attempts: [Attempt; 3],
) with scenarios, test_tabs {
  set_time_limit(5m)
  play(() => {
    (owls, _) = owls_and_larks()
    tab = owls.ann.open_tab(form.address(owls))
    (label, original) = (form.labels.cut(',').0, form.saved(owls))
    var is_on_its_way = false, last_sent = ""
    for i, attempt in attempts {
      text: Text = if attempt.entry is :original { original } else { "4{Int(attempt.entry)}" }
      told: List<Text> = if is_on_its_way { [refusal] } else { [] }
      if not is_on_its_way {
        attempt.trouble.delay_next_save(tab, 3s, 3)
        last_sent = text
      }

      form.send(tab, attempt.press, label, text)
      is_on_its_way = not attempt.waits_for_reply and i < attempts.size - 1

      // A press within half a second of the last may be taken for the rest of a double click.
      wait(if is_on_its_way { 600ms } else { 7s })
      expect form_errors(tab) == told and tab.value(label) == text
      if not is_on_its_way { expect form.saved(owls) == last_sent }
    }
  })
}

test "a press during a save is refused with the reason, but a double click is one press"
    with scenarios, test_tabs {
  play(() => {
    (owls, larks) = owls_and_larks()
    tab = open_anns_form(owls)
    tab.type("London", "190")
    tab.set_network(:late_reply(1500ms))
    tab.click("Save my figures")
    wait(600ms)
    tab.click("Save to all my groups")
    wait(2s)
    expect alerts(tab) == [
      "That wasn't saved, since your last save was still on its way.",
      "Your figures are saved.",
    ]
    expect owls.anns_figures() == "190 40 150" and larks.anns_figures() == "180 - 150"
    wait(10s)

    if each(false, true) { tab.set_network(:late_reply(1s)) }
    tab.double_click("Save to all my groups")
    wait(2s)
    expect alerts(tab) == ["Your figures changed in Larks."]
  })
}

test "a second correction is refused until the first has been answered" with scenarios, test_tabs {
  play(() => {
    (owls, form) = (two_owls(), Form.settings)
    tab = owls.ann.open_tab(form.address(owls))
    tab.set_network(:late_reply(3s))
    form.send(tab, :click, server_label, "Tokyo")
    wait(1s)
    form.send(tab, :click, server_label, "Dallas")
    expect form_errors(tab) == [refusal]
    wait(3s)
    expect form_errors(tab) == [refusal] and toasts(tab) == ["The settings are saved."]
    wait(1m)
    expect form_errors(tab) == [refusal] and owls.report().home.name == "Tokyo"
    expect tab.value(server_label) == owls.server_ids["Dallas"]

    tab.click("Save")
    expect form_errors(tab).is_empty() and owls.report().home.name == "Dallas"
    expect owls.bo.open_tab("/groups/{owls.id}").is_visible("Confirm that we play on Dallas")
    expect corrections(owls) == 2
  })
}

test "a second name for the group is refused, whether the first's reply is late or lost"
    with scenarios, test_tabs {
  (press, is_lost) = each((Press.enter, false), (Press.click, true))
  play(() => {
    (owls, form) = (two_owls(), Form.settings)
    tab = owls.ann.open_tab(form.address(owls))
    tab.set_network(if is_lost { :lost_reply(1) } else { :late_reply(3s) })
    form.send(tab, press, "Group name", "Olws")
    wait(if is_lost { 200ms } else { 1s })
    form.send(tab, press, "Group name", "Night Owls")
    wait(5s)
    expect form_errors(tab) == [refusal] and tab.value("Group name") == "Night Owls"
    expect owls.report().name == "Olws"

    tab.press_in("Group name", "enter")
    expect form_errors(tab).is_empty() and owls.report().name == "Night Owls"
  })
}

test "a refused choice of the old server stays, whether the first save goes through or not"
    with scenarios, test_tabs {
  is_retired = each(false, true)
  play(() => {
    (owls, form) = (two_owls(), Form.settings)
    tab = owls.ann.open_tab(form.address(owls))
    tab.set_network(:late_request(1500ms))
    form.send(tab, :click, server_label, "Tokyo")
    if is_retired { owls.retire("Tokyo") }
    wait(1s)
    form.send(tab, :click, server_label, "London")
    wait(3s)
    expect form_errors(tab) == [refusal] and tab.value(server_label) == owls.server_ids["London"]
    expect owls.report().home.name == if is_retired { "London" } else { "Tokyo" }
    expect tab.is_visible(css("#notices [role=alert]")) == is_retired

    tab.click("Save")
    expect form_errors(tab).is_empty() and owls.report().home.name == "London"
  })
}

fn anns_name_for_bo(owls: TestGroup) -> Text {
  owls.bo.send(Server.groups.show(owls.id)).players[0].name
}

test "a second name for myself is refused until the first has been answered"
    with scenarios, test_tabs {
  play(() => {
    (owls, form) = (two_owls(), Form.account)
    tab = owls.ann.open_tab(form.address(owls))
    tab.set_network(:late_reply(3s))
    form.send(tab, :click, form.labels, "Anne")
    wait(1s)
    form.send(tab, :click, form.labels, "Annie")
    wait(3s)
    expect form_errors(tab) == [refusal] and tab.value(form.labels) == "Annie"
    expect toasts(tab) == ["Your name has been changed."] and anns_name_for_bo(owls) == "Anne"

    tab.click("Change name")
    expect form_errors(tab).is_empty() and anns_name_for_bo(owls) == "Annie"
  })
}

test "a double click on the settings or my name is one press" with scenarios, test_tabs {
  play(() => {
    owls = two_owls()
    tab = owls.ann.open_tab(Form.settings.address(owls))
    tab.set_network(:late_reply(3s))
    Form.settings.send(tab, :double_click, server_label, "Tokyo")
    wait(4s)
    expect form_errors(tab).is_empty() and toasts(tab) == ["The settings are saved."]
    expect corrections(owls) == 1

    tab.visit(Form.account.address(owls))
    tab.set_network(:late_reply(3s))
    Form.account.send(tab, :double_click, Form.account.labels, "Anne")
    wait(4s)
    expect form_errors(tab).is_empty() and toasts(tab) == ["Your name has been changed."]
  })
}

test "typing during a save, with no press, is kept and isn't refused" with scenarios, test_tabs {
  play(() => {
    (owls, form) = (two_owls(), Form.settings)
    tab = owls.ann.open_tab(form.address(owls))
    tab.set_network(:late_reply(3s))
    form.send(tab, :click, "Group name", "Olws")
    wait(1s)
    tab.type("Group name", "Night Owls")
    wait(3s)
    expect form_errors(tab).is_empty() and tab.value("Group name") == "Night Owls"
    expect owls.report().name == "Olws"
  })
}

// ## Leaving

// Takes the link that `choice` picks from those on the screen, or else goes back.
fn wander(tab: BrowserTab, choice: u8) {
  links = ["Overview", "Figures", "Members", "Groups", "Your account", "Owls", "Larks"]
  shown = links.filter(name => tab.count(role(:link, name)) == 1)
  at = choice % (shown.size + 1)
  if at < shown.size { tab.click(role(:link, shown[at])) } else { tab.back() }
}

test "what became of a save to all is told wherever its saver has gone" (
  trouble: Trouble,
  is_refused: Bool,
  first: u8,
  then: u8,
) with scenarios, test_tabs {
  set_time_limit(5m)
  play(() => {
    (owls, _) = owls_and_larks(:moving)
    tab = owls.ann.open_tab("/")
    for link in [if is_refused { "Owls" } else { "Larks" }, "Figures"] { tab.click(link) }
    tab.type("London", "170")
    trouble.delay_next_save(tab, 1s, 1)
    tab.click("Save to all my groups")
    wander(tab, first)
    wait(5s)
    if is_refused {
      expect tab.has_text(css("body"), "The group's move is under way, so that has to wait")
      expect not tab.has_text(css("body"), "Your figures changed")
      return
    }

    wander(tab, then)
    expect tab.has_text(css("body"), "Your figures changed in Larks.")
    expect tab.has_text(css("body"), left_out)
  })
}

test "someone who leaves the form before the reply reads the receipt there, for as long as they like"
    with scenarios, test_tabs {
  (link, title) = each(("Overview", "Larks"), ("Groups", "Your groups"))
  play(() => {
    (owls, larks) = owls_and_larks(:moving)
    tab = open_anns_form(larks)
    tab.type("London", "170")
    tab.set_network(:late_reply(1s))
    tab.click("Save to all my groups")
    tab.click(link)
    for pause in [2s, 1m] {
      wait(pause)
      expect tab.title() == title and not tab.is_visible("Save my figures")
      expect tab.has_text(css("body"), "Your figures changed in Larks.")
      expect tab.has_text(css("body"), left_out)
    }
  })
}

test "the receipt is shown even on the screen that says she's no longer in the group"
    with scenarios, test_tabs {
  play(() => {
    (_, larks) = owls_and_larks()
    tab = open_anns_form(larks)
    tab.set_network(:late_reply(1s))
    tab.click("Save to all my groups")
    larks.remove("ann")
    wait(5s)
    expect tab.is_visible("You aren't in that group.")
    expect alerts(tab) == ["Your figures changed in Owls."]
  })
}

// ## A lost reply

test "if the reply is lost, the groups are still named, and each has one line"
    with scenarios, test_tabs {
  play(() => {
    (owls, larks) = owls_and_larks()
    (tab, owls_lines, larks_lines) = (open_anns_form(owls), owls.lines(), larks.lines())
    tab.type("London", "190")
    tab.set_network(:lost_reply(1))
    tab.click("Save to all my groups")
    wait(30s)
    expect alerts(tab) == ["Your figures changed in Owls and Larks."]
    expect owls.lines()[1..] == owls_lines and larks.lines()[1..] == larks_lines
  })
}
