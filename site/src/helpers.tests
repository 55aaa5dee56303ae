import test_tabs { BrowserTab, css, open_blank_tab, wait }

// The browser has a GPU and asks for less motion, so the page starts paused.
pub fn open_meadow(width: Int = 1280, height: Int = 800) -> BrowserTab {
  tab = open_blank_tab()
  tab.add_gpu()
  tab.resize(width, height)
  tab.set_reduced_motion(true)
  tab.set_frame_rate(10)
  tab.set_gpu_drawing(false)
  tab.visit("/")
  wait(300ms)
  tab
}

// Lets this much of the world's time pass, and then pauses until the figures have caught up.
pub fn hurry(tab: BrowserTab, time: Duration) {
  tab.press("3")
  wait(time / 10)
  tab.press("p")
  wait(1s)
}

// Moves the mouse to and fro about this pixel, with no button down.
pub fn wave(tab: BrowserTab, x: F64, y: F64, time: Duration) {
  for frame in 0..time / 100ms {
    tab.point_at(css("canvas"), x + F64(frame % 2 * 80 - 40), y)
    wait(100ms)
  }
}
