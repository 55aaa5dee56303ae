import test_tabs { BrowserTab, css, wait }
import ../helpers { open_meadow }

with test_tabs

// A new count of flights is headed with the world's time.
fn expect_world_time(tab: BrowserTab, time: Str) {
  tab.click("Count afresh")
  expect tab.texts(css(".meadow .bands + h4")) == ["Flights from here since {time}"]
}

test "each speed's button plays the world at that speed, which a pause keeps" {
  set_time_limit(20m)
  tab = open_meadow()
  tab.press("n")
  for (button, time) in [("1×", "0:16"), ("3×", "0:22"), ("10×", "0:42")] {
    // It plays for a second, pauses for a second, and plays for one more.
    tab.click(button)
    for _ in 0..3 {
      wait(1s)
      tab.press("p")
    }

    expect_world_time(tab, time)
  }
}
