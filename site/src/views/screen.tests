// Ways for the page tests to open the page, work it and read it.
import test_tabs { BrowserTab, css, open_blank_tab, open_tab }
import ../words

// ## The window

pub data Device { width: Int, height: Int, has_touch: Bool = false }

pub const desktop = Device { width: 1400, height: 900 }
pub const laptop = Device { width: 1366, height: 650 }
pub const tablet = Device { width: 1280, height: 800, has_touch: true }
pub const phone = Device { width: 390, height: 800, has_touch: true }

pub fn open_window(device: Device) -> BrowserTab {
  tab = open_blank_tab()
  if device.has_touch { tab.add_touch_screen() }
  tab.resize(device.width, device.height)
  tab.visit("/")
  tab
}

// How far down the page is scrolled.
pub fn scrolled(tab: BrowserTab) -> F64 { 0.0 - tab.bounding_box(css("html")).y }

pub fn scroll(tab: BrowserTab, pixels: F64) { tab.scroll_by(css("html"), 0.0, pixels) }

// Presses each of the keys, which have spaces between them, wherever the focus is.
pub fn press_keys(tab: BrowserTab, keys: Str) {
  for key in keys.words() { tab.press(key) }
}

// ## Plan the day

pub fn score(tab: BrowserTab) -> Text { tab.texts(css(".score b")).join(" ") }

// The number of people on a channel in each hour, as the board shows it.
pub fn staff_on(tab: BrowserTab, channel: Str) -> Text {
  tab.texts(css(".band[data-channel={channel}]")).join(" ")
}

// The wait in each hour, or for email, how many are left.
pub fn readouts(tab: BrowserTab, channel: Str) -> Text {
  tab.texts(css(".readout[data-channel={channel}] b")).join(", ")
}

// What matches the selector in an hour's column of the board.
pub fn in_hour(hour: Int, selector: Str) -> Text { css("[data-hour='{hour}'] {selector}") }

// An hour's people, written phones/chat/email.
pub fn split_at(tab: BrowserTab, hour: Int) -> Text { read_splits(tab, in_hour(hour, ".band")) }

pub fn splits(tab: BrowserTab) -> Text { read_splits(tab, css(".band")) }

// A band that's too thin for its number reads as 0, like one with nobody in it.
fn read_splits(tab: BrowserTab, bands: Str) -> Text {
  people = tab.texts(bands).map(band => if band.is_empty() { "0" } else { band })
  people.chunks(3).map(split => split.join("/")).join(" ")
}

// The open hours whose columns have something that matches the selector.
pub fn hours_with(tab: BrowserTab, selector: Str) -> Text {
  tab.texts(css(".hour:has({selector}) .time")).join(" ")
}

pub fn show(tab: BrowserTab, time: Str) { tab.click(css(".time", text: time)) }

// The time of the hour that's shown, on which the board and the panel have to agree.
pub fn shown(tab: BrowserTab) -> Text {
  marked = hours_with(tab, ".time[aria-pressed=true]")
  expect tab.texts(css("#hour-title"))[0].first_bytes(5) == marked
  marked
}

// ## Forecast and targets

pub fn open_forecast() -> BrowserTab {
  tab = open_tab("/")
  tab.click("Forecast and targets")
  tab
}

// Opens Forecast and targets, at the top of the page. `hours` are when the desk opens and closes.
pub fn open_desk(device: Device, hours: (Int, Int)? = none) -> BrowserTab {
  tab = open_window(device)
  tab.click("Forecast and targets")
  if hours is some((opens, closes)) { set_hours(tab, opens, closes) }
  expect scrolled(tab) == 0.0
  tab
}

pub fn set_hours(tab: BrowserTab, opens: Int, closes: Int) {
  tab.type("Opens", words.clock(opens))
  tab.type("Closes", words.clock(closes))
}

pub fn set(tab: BrowserTab, label: Str, text: Str) {
  tab.type(label, text)
  tab.press("enter")
}

// The three minimums, and then the switches of phones and chat.
pub fn cover_settings(tab: BrowserTab) -> Text {
  minimums = ["phones", "chat", "email"].map(channel => tab.value("Minimum on {channel}"))
  switches = ["phones", "chat"].map(channel => if tab.is_checked("Avoid overloads on {channel}") {
    "on"
  } else {
    "off"
  })

  "{minimums.join("/")}, {switches.join(", ")}"
}

// The forecast's columns. They're numbered here by hand, so that the tests notice if one moves.
pub const hour_column = 0
pub const on_duty = 1
pub const calls = 2
pub const chats = 3
pub const emails = 4
pub const work = 5
pub const column_count = 6

// The forecast's rows are counted from the first open hour. `inside` finds something in the cell.
pub fn cell(row: Int, column: Int, inside: Str = "") -> Text {
  css("td[id$='-{row}-{column}'] {inside}")
}

pub fn grid() -> Text { css("[role=grid]") }

// The field of the entry that's open.
pub fn entry_field() -> Text { css("td input") }

pub fn selected_cells() -> Text { css("td[aria-selected=true]") }

pub fn is_only_selected(tab: BrowserTab, row: Int, column: Int) -> Bool {
  tab.count(selected_cells()) == 1 and tab.attribute(cell(row, column), "aria-selected") == "true"
}

// A row's crew, calls, chats and emails.
pub fn figures(tab: BrowserTab, row: Int) -> Text {
  [on_duty, calls, chats, emails].flat_map(column => tab.texts(cell(row, column))).join(" ")
}

// Those of every row, in reading order.
pub fn all_figures(tab: BrowserTab) -> List<Text> { tab.texts(css("td.numeric")) }

pub fn column_texts(tab: BrowserTab, column: Int) -> List<Text> {
  tab.texts(css("td[id$='-{column}']"))
}

// Opens a cell to edit, and replaces its text.
pub fn begin_entry(tab: BrowserTab, row: Int, column: Int, text: Str) {
  tab.double_click(cell(row, column))
  tab.type(entry_field(), text)
}

pub fn enter(tab: BrowserTab, row: Int, column: Int, text: Str) {
  begin_entry(tab, row, column, text)
  tab.press("enter")
}

pub fn paste_at(tab: BrowserTab, row: Int, column: Int, text: Str) {
  tab.click(cell(row, column))
  tab.paste(grid(), text)
}

// ## Changes to the desk that end on Plan the day

// Pastes figures into the forecast from a row's crew onward, and goes back to the plan.
pub fn paste_from_crew(tab: BrowserTab, row: Int, text: Str) {
  tab.click("Forecast and targets")
  paste_at(tab, row, on_duty, text)
  tab.click("Plan the day")
}

pub fn set_opening_crew(tab: BrowserTab, people: Int) { paste_from_crew(tab, 0, "{people}") }

pub fn set_minimum(tab: BrowserTab, channel: Str, people: Int) {
  tab.click("Forecast and targets")
  set(tab, "Minimum on {channel}", "{people}")
  tab.click("Plan the day")
}

pub fn close_at(tab: BrowserTab, time: Str) {
  tab.click("Forecast and targets")
  tab.type("Closes", time)
  tab.click("Plan the day")
}

// Turns each of these channels' "Avoid overloads" the other way.
pub fn flip_switches(tab: BrowserTab, channels: [Str]) {
  tab.click("Forecast and targets")
  for channel in channels { tab.click("Avoid overloads on {channel}") }

  tab.click("Plan the day")
}

// Leaves 08:00 as the only open hour, with these figures from its crew onward, and goes back to the
// plan to put everyone on chat.
pub fn plan_one_hour_on_chat(tab: BrowserTab, forecast: Str, waiting: Int = 0) {
  tab.click("Forecast and targets")
  tab.type("Closes", "09:00")
  tab.type("Waiting at opening", "{waiting}")
  paste_from_crew(tab, 0, forecast)
  tab.press_in("Phones and chat at 08:00", "home")
  tab.press_in("Chat and email at 08:00", "end")
}

// The example, with 2 fewer on duty in every open hour.
pub fn open_two_off() -> BrowserTab {
  tab = open_tab("/")
  paste_from_crew(tab, 0, "8 12 14 15 12 12 14 15 13 11 8 6".replace(" ", "\n"))
  tab
}

// Where Keep improving then ends, with both switches on.
pub const improved_two_off =
  "5/2/1 8/2/2 10/3/1 11/4/0 8/4/0 8/4/0 10/4/0 10/4/1 9/4/0 7/4/0 5/3/0 4/2/0"

// Opens the plan for a desk that never closes, with the largest crew that's allowed.
pub fn open_largest_desk() -> BrowserTab {
  tab = open_forecast()
  set_hours(tab, 0, 24)
  rows = List.filled_by(24, hour => "100\t{500 + hour * 8}\t{300 + hour * 3}\t{260 - hour * 4}")
  paste_at(tab, 0, on_duty, rows.join("\n"))
  tab.click("Plan the day")
  tab
}
