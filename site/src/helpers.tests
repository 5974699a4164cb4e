// What the tests share: ways to drive the page, and to read its parts.
import test_tabs { BrowserTab, css, open_tab }

// Parts of a link.
pub const low_garage = "job=wagon.garage.84.nose_in.narrow.town.brake"
pub const no_choices = "rig=any.any.any.any.any"

pub const aboard = "Leave it aboard"
pub const unload = "Unload it first"

// The choices that make the quickest rig in The low garage.
pub const terrier_choices: List<Text> = [
  "Terrier garage wrecker",
  "Rear end",
  "Heavy dollies",
  "No skates",
  "No winching",
]

// Opens the page on The low garage, and presses these buttons.
pub fn open_with(buttons: [Text]) -> BrowserTab {
  tab = open_tab("/")
  for button in buttons { tab.click(button) }
  tab
}

pub fn set_load(tab: BrowserTab, pounds: Int, place: Str) {
  tab.type("Load's place", place)
  tab.type("Load in pounds", "{pounds}")
}

// As `texts` gives it, with plain spaces for no-break ones.
pub fn as_read(text: Str) -> Text { text.replace("\u{a0}", " ") }

pub fn said(tab: BrowserTab, selector: Str) -> Text { tab.texts(css(selector)).join(" ") }

// The whole numbers in these elements, in the order in which they're read.
pub fn figures(tab: BrowserTab, selector: Str) -> List<Int> {
  text = said(tab, selector).replace(",", "").replace("%", "")
  text.words().list().filter_map(word => word.to_int())
}

pub fn headline(tab: BrowserTab) -> Text { said(tab, "#verdict h2") }

pub fn chosen(tab: BrowserTab) -> List<Text> { tab.texts(css(".option[aria-pressed=true] b")) }

pub fn is_blocked(tab: BrowserTab, option: Text) -> Bool {
  tab.texts(css(".option.blocked b")).has(option)
}

// The words under an option's name. It has to be greyed just when they say that it's ruled out.
pub fn caption(tab: BrowserTab, option: Text) -> Text {
  words = said(tab, ".option[aria-label='{option}'] small")
  expect is_blocked(tab, option) == (words.starts_with("Ruled out by") or words == "Out on a call")
  words
}

pub fn rules_cited(tab: BrowserTab) -> List<Int> { figures(tab, ".reasons small") }

pub fn weights(tab: BrowserTab) -> List<Int> { figures(tab, ".on-road .weight") }

// Each row of the table, as its rig's name, its time and its headroom.
pub fn rows(tab: BrowserTab) -> List<Text> {
  cells = tab.texts(css(".rig-list td:not(:last-child)"))
  cells.chunks(5).map(row => "{row[0]} | {row[1]} | {row[3]}")
}

// The truck in each row of the table.
pub fn trucks_listed(tab: BrowserTab) -> List<Text> { tab.texts(css(".rig-name b")) }

pub const note_field = "Trainer's note"
pub const copy_button = "Copy in my last note"

// The note as the sheet has it, which is empty only if the sheet has no line for one.
pub fn printed_note(tab: BrowserTab) -> Text {
  if tab.count(css(".sheet .note")) == 0 { return "" }
  said(tab, ".sheet .note").strip_prefix("From your trainer: ") else panic("it says who it's from")
}

// Presses these buttons, and then opens the sheet for the rig that's drawn.
pub fn open_sheet_after(tab: BrowserTab, buttons: [Text]) {
  if tab.count(css(".sheet")) > 0 { tab.click("Close") }
  for button in buttons { tab.click(button) }
  tab.click(css("#verdict button", text: "Teaching sheet"))
}

pub fn low_garage_with_note() -> BrowserTab {
  tab = open_tab("/")
  open_sheet_after(tab, [])
  expect not tab.is_visible(copy_button)
  tab.type(note_field, "Use the heavy dollies.")
  tab
}
