// Ways for the page tests to read the screen.
import test_tabs { BrowserTab, css, open_tab }

// The number of people on a channel in each hour, as the board shows it.
pub fn staff_on(tab: BrowserTab, channel: Str) -> Text {
  tab.texts(css(".band[data-channel={channel}]")).join(" ")
}

// The wait in each hour, or for email, how many are left.
pub fn readouts(tab: BrowserTab, channel: Str) -> Text {
  tab.texts(css(".readout[data-channel={channel}] b")).join(", ")
}

// One hour's people on phones, chat and email.
pub fn split_at(tab: BrowserTab, hour: Int) -> List<Text> {
  tab.texts(css("[data-hour='{hour}'] .band"))
}

pub fn open_forecast() -> BrowserTab {
  tab = open_tab("/")
  tab.click("Forecast and targets")
  tab
}
