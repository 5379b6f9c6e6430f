// Ways for the page tests to read the screen.
import test_tabs { BrowserTab, css, open_tab }

// The number of people on a channel in each hour, as the board shows it.
pub fn staff_on(tab: BrowserTab, channel: Str) -> Text {
  tab.texts(css(".band[data-channel={channel}]")).join(" ")
}

// The wait in each hour, or for email, how many are left.
pub fn readouts(tab: BrowserTab, channel: Str) -> Text {
  tab.texts(css(".readout[data-channel={channel}] b")).join(", ")
}

// One hour's people on phones, chat and email.
pub fn split_at(tab: BrowserTab, hour: Int) -> List<Text> {
  tab.texts(css("[data-hour='{hour}'] .band"))
}

pub fn open_forecast() -> BrowserTab {
  tab = open_tab("/")
  tab.click("Forecast and targets")
  tab
}

// The forecast's rows are counted from the first open hour, and columns from the time.
pub fn cell(row: Int, column: Int) -> Text { css("td[id$='-{row}-{column}']") }

pub fn set_opening_crew(tab: BrowserTab, people: Int) {
  tab.click("Forecast and targets")
  tab.click(css("td[id$='-0-1']"))
  tab.paste(css("[role=grid]"), "{people}")
  tab.click("Plan the day")
}

// Opens the plan for a desk that never closes, with the largest crew that's allowed.
pub fn open_largest_desk() -> BrowserTab {
  tab = open_forecast()
  tab.type("Opens", "00:00")
  tab.type("Closes", "24:00")
  tab.click(css("td[id$='-0-1']"))
  rows = List.filled_by(24, hour => "100\t{500 + hour * 8}\t{300 + hour * 3}\t{260 - hour * 4}")
  tab.paste(css("[role=grid]"), rows.join("\n"))
  tab.click("Plan the day")
  tab
}
