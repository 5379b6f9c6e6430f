// Taps and swipes on the board, on a phone.
import test_tabs { BrowserTab, css }
import ./screen { open_window, score, scroll, scrolled, splits }

with test_tabs

fn shown(tab: BrowserTab) -> Text { tab.texts(css("#hour-title"))[0].first_bytes(5) }

fn part(hour: Int, selector: Str) -> Text { css("[data-hour='{hour}'] {selector}") }

// Returns whether the page or the board scrolled.
fn swipe(tab: BrowserTab, target: Str, right: F64, down: F64) -> Bool {
  box = tab.bounding_box(target)
  (x, y) = (box.width / 2.0, box.height / 2.0)
  tab.finger_down(target, x, y)
  held = tab.bounding_box(target)
  tab.finger_move(target, x + right, y + down)
  tab.finger_up()
  tab.bounding_box(target) != held
}

test "swiping down to the panel leaves it on the hour that was tapped, so Copy copies that one" {
  tab = open_window(390, 800, has_touch: true)
  before = splits(tab)
  tab.tap(part(12, ".time"))
  scroll(tab, 400.0)
  foot = part(14, ".pile")
  expect swipe(tab, foot, 0.0, -250.0) and scrolled(tab) > 600.0
  expect swipe(tab, foot, -100.0, 0.0)
  expect shown(tab) == "12:00"
  tab.tap("Copy")
  expect splits(tab) == before.replace("6/5/3", "8/4/2") and score(tab) == "90.4"
  tab.tap(foot)
  expect shown(tab) == "14:00"
}
