// What the pointer, the fingers and the keys do to the balloon and the camera.
import test_tabs { BrowserTab, css, wait }
import ./helpers { open_meadow, wave }

with test_tabs

// The notebook has to be open.
fn expect_undisturbed(tab: BrowserTab) {
  expect tab.count(css(".felt, .balloon-mark, .mark")) == 0
  for place in ["meadow", "holm", "tussock", "pebble"] {
    figures = tab.texts(css(".{place} .averages span")).map(text => Text(text.cut(' ').1 else ""))
    expect figures[0] == figures[1]
    expect tab.attribute(css(".{place} .graph .world"), "d")
      == tab.attribute(css(".{place} .graph .control"), "d")
  }
}

test "with the notebook open, the mouse can cross the lake without spoiling an experiment" {
  set_time_limit(20m)
  tab = open_meadow(width: 1280, height: 720)
  tab.click("Play")
  tab.press("n")
  tab.click("Start again")
  wave(tab, 700.0, 580.0, 2s)
  tab.click("10×")
  wait(30s)
  expect_undisturbed(tab)
}
