import test_tabs { css, open_tab }

with test_tabs

test "the field guide opens and closes" {
  set_time_limit(5m)
  tab = open_tab("/")
  tab.click("Field guide")
  expect tab.is_visible("Orange spiders are bold")
  expect tab.is_focused(css("dialog h2"))
  expect tab.texts(css("dialog h3")) == ["Things to try", "Experiments"]
  expect tab.has_text(css("dialog"), "press “Count afresh”")
  expect tab.has_text(css("dialog"), "while the notebook is open, only pressing it")
  tab.click("Back to the meadow")
  expect not tab.is_visible("Orange spiders are bold")
}
