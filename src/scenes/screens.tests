// Opening and reading screens. A helper that only one file needs stays in that file.
import test_tabs { BrowserTab, css }
import ./steps { TestGroup }

pub fn open_anns_form(group: TestGroup) -> BrowserTab {
  group.ann.open_tab("/groups/{group.id}/figures")
}

// The headings of the panel at the top of a group's overview.
pub fn headline(tab: BrowserTab) -> Text { tab.texts(css(".request-panel h2")).join(" | ") }

// The text of one column of a table, counting from 1.
pub fn column(tab: BrowserTab, number: Int, within: Str = "main") -> List<Text> {
  tab.texts(css("{within} tbody tr > :nth-child({number})"))
}

// The warnings, errors and toasts.
pub fn alerts(tab: BrowserTab) -> List<Text> {
  tab.texts(css("form .alert, form .form-error, #notices [role=alert], .toast > :first-child"))
}

// The lines of history, without what they quote.
pub fn history_shown(tab: BrowserTab) -> List<Text> { tab.texts(css(".lines .what")) }

// What a receipt says of the Owls while their move is under way.
pub const left_out = "Nothing was copied to Owls, where a move is under way. Save to all your groups again once that has ended."
