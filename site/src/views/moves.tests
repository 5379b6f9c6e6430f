// The panel's move buttons, pressed again and again in one place.
import test_tabs { BrowserTab, css, wait }
import ./screen { open_window, score, split_at }

with test_tabs

fn show(tab: BrowserTab, time: Str) { tab.click(css(".time", text: time)) }

test "a second press in the same place makes the same move" {
  (width, height, has_touch) = each((1400, 900, false), (390, 800, true))
  tab = open_window(width, height, has_touch: has_touch)
  show(tab, "10:00")
  button = "Move one person from chat to phones"
  tab.hover(button)
  box = tab.bounding_box(button)
  for expected in ["9/2/5", "10/1/5"] {
    // This is the same point of the window, wherever the buttons have gone.
    panel = tab.bounding_box(css(".hour-panel"))
    (x, y) = (box.x + box.width / 2.0 - panel.x, box.y + box.height * 0.75 - panel.y)
    if has_touch {
      tab.finger_down(css(".hour-panel"), x, y)
      tab.finger_up()
    } else {
      tab.point_at(css(".hour-panel"), x, y)
      tab.pointer_down()
      tab.pointer_up()
    }

    wait(1s)
    expect split_at(tab, 10).join("/") == expected
  }

  expect score(tab) == "87.7"
}
