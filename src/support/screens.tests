// Reading the screens, in the scenes that open a tab.
import test_tabs { BrowserTab, css }
import ./crew { Crew }

// Whether the message is anywhere on the page: in a form, a dialog or a notice.
pub fn is_told(tab: BrowserTab, message: Str) -> Bool { tab.has_text(css("body"), message) }

pub fn warnings(tab: BrowserTab) -> List<Text> { tab.texts(css("[role=alert]")) }

// A person can press a disabled button, but a test's tab won't.
pub fn press_if_enabled(tab: BrowserTab, button: Str) {
  if tab.is_enabled(button) { tab.click(button) }
}

// ## Why a form wasn't saved

// These are at its end, and the next are beside its fields.
pub fn form_errors(tab: BrowserTab) -> List<Text> { tab.texts(css(".form-error")) }

pub fn field_errors(tab: BrowserTab) -> List<Text> { tab.texts(css(".field-error")) }

pub fn all_errors(tab: BrowserTab) -> List<Text> { field_errors(tab) + form_errors(tab) }

// ## An order

// The large number of each order that's shown.
pub fn margins(tab: BrowserTab) -> List<Text> { tab.texts(css(".margin b")) }

// The pairs that are passed, unfinished, spoiled and required, as they're listed under the bar.
pub fn legend(tab: BrowserTab) -> List<Text> { tab.texts(css(".tally .key")) }

pub fn history(tab: BrowserTab) -> List<Text> { tab.texts(css(".history span")) }

// For order 101, each wash's pairs, and then how many passed, were spoiled, are unfinished and
// were sent back.
pub fn wash_by_wash(team: Crew) -> List<List<Int>> {
  tab = team.planner.open_tab("/orders/101")
  List.filled_by(tab.count(css(".round")), i => {
    tab.texts(css(".round:nth-child({i + 1}) :is(small, .key)"))
      .map(text => text.cut(' ').0.to_int() else panic("each begins with a count"))
  })
}

// ## The floor

pub fn batches_in(tab: BrowserTab, lane: Str) -> List<Text> {
  tab.texts(css(".lane-{lane} .batch-name"))
}

pub fn lane_sizes(tab: BrowserTab) -> List<Text> { tab.texts(css(".lane > header small")) }

// ## The inspector's form

pub const note_box = "What was wrong (optional)"
pub const count_wanted = "Enter a whole number of pairs, from 0 to 1,000,000."
pub const no_forecast = "A count needs retyping."

// `kind` is the class of the box's pile.
pub fn box_errors(tab: BrowserTab, kind: Str) -> List<Text> {
  tab.texts(css(".pile.{kind} .field-error"))
}

pub fn forecast(tab: BrowserTab) -> List<Text> { tab.texts(css(".forecast p")) }

// The counts that were saved: passed, sent back and spoiled.
pub fn outcome(tab: BrowserTab) -> List<Text> { tab.texts(css(".outcome dd")) }
