import test_tabs { css, open_tab }

with test_tabs

test "the download has a row for each hour, and no wait for an overloaded one" {
  tab = open_tab("/")
  tab.click("Download CSV")
  lines = tab.downloads()[0].text().lines().map(line => Text(line))
  expect lines.size == 13
  expect lines[0].starts_with("hour,on_duty,on_phones,on_chat,on_email,phone_wait_seconds,")
  expect lines[3] == "10:00,16,8,3,5,336,85,50,12"
  expect lines[6] == "13:00,14,6,5,3,overloaded,5,30,8"
}

test "the explanation opens and closes" {
  tab = open_tab("/")
  tab.click("How it works")
  expect tab.is_visible("How the figures are worked out")
  expect tab.texts(css(".method h3"))[5..] == ["Cover", "Below cover", "Locks", "Copying a split"]
  tab.press("escape")
  expect not tab.is_visible("How the figures are worked out")
}
