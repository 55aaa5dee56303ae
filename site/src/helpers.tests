import test_tabs { BrowserTab, open_blank_tab, wait }

// The browser has a GPU and asks for less motion, so the page starts paused.
pub fn open_meadow() -> BrowserTab {
  tab = open_blank_tab()
  tab.add_gpu()
  tab.resize(1280, 800)
  tab.set_reduced_motion(true)
  tab.set_frame_rate(10)
  tab.set_gpu_drawing(false)
  tab.visit("/")
  wait(300ms)
  tab
}
