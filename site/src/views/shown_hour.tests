// Which hour the mouse and the keys show. Taps and swipes are in board_touch.tests.
import test_tabs { open_tab }
import ../words
import ./screen { in_hour, show, shown }

with test_tabs

test "the mouse shows an hour as its button goes down, but on a lock only once it's let go" {
  set_time_limit(120s)
  tab = open_tab("/")
  tab.click("Lock 09:00")
  for (hour, selector, while_held) in [
    (10, ".time", "10:00"),
    (10, ".pile", "10:00"),
    (10, ".lower", "10:00"),
    (9, ".lower", "09:00"),
    (10, ".lock", "15:00"),
  ] {
    show(tab, "15:00")
    tab.hover(in_hour(hour, selector))
    tab.pointer_down()
    expect (selector, shown(tab)) == (selector, while_held)
    tab.pointer_up()
    expect (selector, shown(tab)) == (selector, words.clock(hour))
  }
}

test "the panel stays where a sweep with the mouse ends" {
  tab = open_tab("/")
  tab.drag("Phones and chat at 10:00", "Phones and chat at 12:00")
  expect shown(tab) == "12:00"
}

test "the focus shows an hour on any handle, but a time or a lock has to be pressed" {
  tab = open_tab("/")
  tab.click("Lock 09:00")
  for (button, time) in [(in_hour(10, ".time"), "10:00"), ("Lock 11:00", "11:00")] {
    before = shown(tab)
    tab.focus(button)
    expect shown(tab) == before
    tab.press("enter")
    expect shown(tab) == time
  }

  for time in ["08:00", "09:00"] {
    tab.focus("Chat and email at {time}")
    expect shown(tab) == time
  }
}
