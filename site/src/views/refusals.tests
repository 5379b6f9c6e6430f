// What the supervisor is told when the forecast doesn't take what she entered.
import test_tabs { BrowserTab, css, wait }
import ./screen { calls, cell, figures, on_duty, open_window, paste_at, press_keys, score }

with test_tabs

data Device { width: Int, height: Int, has_touch: Bool = false }

const desktop = Device { width: 1400, height: 900 }
const laptop = Device { width: 1366, height: 650 }
const phone = Device { width: 390, height: 800, has_touch: true }

fn open_desk(device: Device) -> BrowserTab {
  tab = open_window(device.width, device.height, has_touch: device.has_touch)
  tab.click("Forecast and targets")
  tab
}

// Whether a message that's wholly in the window has all of these words.
fn is_told(tab: BrowserTab, device: Device, wanted: [Str]) -> Bool {
  messages = css(":is([role=alert], [role=status]):not(:empty)")
  for i, text in tab.texts(messages) {
    if not wanted.all(part => text.contains(part)) { continue }
    box = tab.bounding_boxes(messages)[i]
    if 0.0 <= box.x <= F64(device.width) - box.width
        and 0.0 <= box.y <= F64(device.height) - box.height {
      return true
    }
  }

  false
}

test "a refused figure is told of on the next screen" {
  tab = open_desk(desktop)
  tab.click(cell(0, calls))
  press_keys(tab, "1 , 2 0 0")
  tab.click("Plan the day")
  wait(4s)
  expect is_told(tab, desktop, ["08:00", "Calls", "a whole number from 0 to 9999"])
  expect score(tab) == "86.8" and tab.is_disabled("Undo")
  tab.click("Forecast and targets")
  expect figures(tab, 0) == "10 38 14 22"
}

test "a refused figure is told of when the next cell is tapped" {
  tab = open_desk(phone)
  tab.tap(cell(0, on_duty))
  tab.type(css("td input"), "1012")
  tab.tap(cell(1, on_duty))
  expect tab.is_focused(css("td[id$='-1-1'] input")) and figures(tab, 0) == "10 38 14 22"
  wait(4s)
  expect is_told(tab, phone, ["08:00", "On duty", "a whole number from 0 to 100"])
}

test "a refusal is in a laptop's window, and outlasts the next figure" {
  tab = open_desk(laptop)
  tab.type("Opens", "07:00")
  tab.type("Closes", "22:00")
  before = (tab.texts(css("td")), tab.bounding_boxes(css("td")))
  paste_at(tab, 3, calls, "120\n130.5\n110")
  expect (tab.texts(css("td")), tab.bounding_boxes(css("td"))) == before
  expect is_told(tab, laptop, ["11:00", "Calls", "a whole number from 0 to 9999"])

  press_keys(tab, "1 2 0 . 5")
  tab.click(cell(4, calls))
  press_keys(tab, "1 3 0 enter")
  expect figures(tab, 3) == "16 88 34 36" and figures(tab, 4) == "17 130 40 30"
  expect is_told(tab, laptop, ["10:00", "Calls"])
  tab.click("Plan the day")
  expect score(tab) == "80.3"
}
