import test_tabs { css, wait }
import ../helpers { open_meadow }

with test_tabs

test "the hint moves on from the balloon to hurrying time, then to the notebook, and then goes" {
  set_time_limit(20m)
  (tab, hint) = (open_meadow(), css("main > header p:not(.setup)"))
  tab.click("Play")
  tab.point_at(css("canvas"), 640.0, 144.0)
  for press in [100ms, 1s] {
    expect tab.texts(hint) == ["Press and hold over a hillside to rub the balloon."]
    tab.pointer_down()
    wait(press)
    tab.pointer_up()
  }

  tab.click("1×")
  expect tab.texts(hint) == ["Now hurry time with 10×, and watch the islands change color."]
  tab.click("10×")
  tab.click("1×")
  expect tab.texts(hint) == ["Why do the islands turn timid? Open the notebook, and experiment."]
  for _ in 0..2 {
    tab.press("n")
    expect tab.count(hint) == 0
  }
}

test "hurrying time first doesn't skip the hint about the balloon" {
  set_time_limit(20m)
  tab = open_meadow()
  tab.click("10×")
  expect tab.is_visible("Press and hold over a hillside to rub the balloon.")
}
