// Taps and swipes on the board, on a phone.
import test_tabs { BrowserTab }
import ./screen { Device, in_hour, open_window, phone, score, scroll, scrolled, shown, splits }

with test_tabs

// Returns whether the page or the board scrolled.
fn swipe(tab: BrowserTab, target: Str, right: F64, down: F64) -> Bool {
  box = tab.bounding_box(target)
  (x, y) = (box.width / 2.0, box.height / 2.0)
  tab.finger_down(target, x, y)
  held = tab.bounding_box(target)
  tab.finger_move(target, x + right, y + down)
  tab.finger_up()
  tab.bounding_box(target) != held
}

test "swiping down to the panel leaves it on the hour that was tapped, so Copy copies that one" {
  tab = open_window(phone)
  before = splits(tab)
  tab.tap(in_hour(12, ".time"))
  scroll(tab, 400.0)
  foot = in_hour(14, ".pile")
  expect swipe(tab, foot, 0.0, -250.0) and scrolled(tab) > 600.0
  expect swipe(tab, foot, -100.0, 0.0)
  expect shown(tab) == "12:00"
  tab.tap("Copy")
  expect splits(tab) == before.replace("6/5/3", "8/4/2") and score(tab) == "90.4"
  tab.tap(foot)
  expect shown(tab) == "14:00"
}

// A locked hour's handles can't be dragged, so they scroll like the rest of its column.
test "from any part of a column, a swipe chooses no hour and changes nothing, and a tap shows it" {
  set_time_limit(180s)
  tab = open_window(Device { ..phone, width: each(390, 700) })
  tab.tap("Lock 14:00")
  before = splits(tab)
  parts = [".time", ".band[data-channel=phones]", ".cover-marks", ".overloaded.readout"]
  for target in parts.map(selector => in_hour(13, selector))
      + [in_hour(14, ".lower"), in_hour(14, ".pile")] {
    tab.tap(in_hour(12, ".time"))
    tab.type("Last hour", "17:00")
    for (right, down) in [(0.0, -60.0), (0.0, 60.0), (-40.0, 0.0), (40.0, 0.0)] {
      scroll(tab, tab.bounding_box(target).y - 300.0)
      expect swipe(tab, target, right, down) or right != 0.0
      expect (shown(tab), tab.value("Last hour"), splits(tab)) == ("12:00", "17", before)
    }

    tab.tap(target)
    expect target.contains("'{shown(tab).first_bytes(2)}'") and splits(tab) == before
  }
}

test "a touch on a handle is a drag, and the panel stays where the sweep ends" {
  tab = open_window(phone)
  scroll(tab, 400.0)
  handle = in_hour(12, ".lower")
  tab.finger_down(handle, 20.0, 13.0)
  tab.finger_move(handle, 75.0, -19.0)
  tab.finger_up()
  expect scrolled(tab) == 400.0 and shown(tab) == "13:00"
  expect splits(tab).contains("10/4/3 10/2/2 10/1/3 9/4/3")
}
