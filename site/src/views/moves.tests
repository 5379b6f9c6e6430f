// The panel's move buttons, pressed again and again in one place. hold_still.stet keeps them there.
import random
import test_tabs { BoundingBox, BrowserTab, css, wait }
import ./screen {
  Device, desktop, open_window, phone, plan_one_hour_on_chat, score, scroll, set_minimum, show,
  split_at,
}

with test_tabs

test "a second press in the same place makes the same move" {
  device = each(desktop, phone)
  tab = open_window(device)
  show(tab, "10:00")
  button = "Move one person from chat to phones"
  if device.has_touch { scroll(tab, tab.bounding_box(button).y - 400.0) }
  box = tab.bounding_box(button)
  tab.point_at(button, box.width / 2.0, box.height * 0.75)
  for expected in ["9/2/5", "10/1/5"] {
    if device.has_touch {
      // This is the same point of the window, wherever the buttons have gone.
      moves = tab.bounding_box(css(".moves"))
      tab.finger_down(css(".moves"), box.width / 2.0, box.y + box.height * 0.75 - moves.y)
      tab.finger_up()
    } else {
      tab.pointer_down()
      tab.pointer_up()
    }

    wait(1s)
    expect split_at(tab, 10) == expected
  }

  expect score(tab) == "87.7"
}

fn move(tab: BrowserTab, direction: Str) { tab.click("Move one person from {direction}") }

fn places(tab: BrowserTab) -> List<BoundingBox> { tab.bounding_boxes(css(".moves button")) }

// These include the narrowest window for each layout.
const widths = [320, 384, 416, 736, 896, 1152, 1400]

// Where the buttons are at each width. Nothing may have been cut off to keep them there.
fn places_at_each_width(tab: BrowserTab) -> List<(Int, List<BoundingBox>)> {
  var found = List<(Int, List<BoundingBox>)>()
  for width in widths {
    tab.resize(width, 4000)
    found.push((width, places(tab)))
    expect (
      width,
      tab.overflows_horizontally(css("html, .hour-panel, .staffing li, .moves button")),
    ) == (width, false)
    for frame in [".suggestion", ".restore-cover"] {
      (box, parts) = (tab.bounding_box(css(frame)), tab.bounding_boxes(css("{frame} > *")))
      expect (width, frame, parts.all(part => part.y + part.height <= box.y + box.height))
        == (width, frame, true)
    }
  }

  found
}

type Start = example | unreadable | small_crew | quiet | largest | locked_below_cover

test "no move shifts a move button, whatever it does to the waits, the cover or the advice" {
  set_time_limit(600s)
  start = each(Start.all)
  tab = open_window(Device { width: 1400, height: 4000, has_touch: Int(start) % 2 == 1 })
  match start {
    :example => show(tab, "10:00")
    :unreadable => tab.store(:local, "workbook", "unreadable")
    :small_crew => plan_one_hour_on_chat(tab, "9\t37\t60\t0")
    :quiet => plan_one_hour_on_chat(tab, "4\t3\t0\t0")
    :largest => plan_one_hour_on_chat(tab, "100\t9\t1490\t9999", waiting: 9999)
    :locked_below_cover => {
      set_minimum(tab, "email", 1)
      tab.click("Lock 13:00")
      tab.click("Keep improving")
      wait(20s)
      show(tab, "10:00")
    }
  }

  before = places_at_each_width(tab)
  var draws = random.new(u64(Int(start)))
  for step in 0..8 {
    // Draining the chat takes it through an overload, and the advice through its several forms.
    if step < 5 and tab.is_enabled("Move one person from chat to phones") {
      move(tab, "chat to phones")
    } else {
      choices = List
        .filled_by(6, i => css(".moves button:nth-of-type({i + 1})"))
        .filter(button => tab.is_enabled(button))
      tab.click(choices[draws.below(choices.size)])
    }

    for i, place in places_at_each_width(tab) { expect place == before[i] }
  }
}

// The board is saved first, so each move lists or unlists an unsaved plan under the panel.
test "no move shifts a move button, however far the page has been scrolled" {
  set_time_limit(300s)
  (width, height) = each((1400, 900), (1000, 1000), (390, 800))
  tab = open_window(Device { width, height })
  tab.click("Save plan")
  show(tab, "08:00")
  first = tab.bounding_box(css(".moves"))
  scroll(tab, first.y + first.height - F64(height))
  for step in 0..24 {
    before = places(tab)
    if before[0].y < 0.0 { break }
    move(tab, if step % 2 == 0 { "chat to phones" } else { "phones to chat" })
    expect (step, places(tab)) == (step, before)
    scroll(tab, 40.0)
  }
}
