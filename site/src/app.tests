import test_tabs { css, open_blank_tab, open_tab, wait }

with test_tabs

test "a browser with no GPU is told so" {
  expect open_tab("/").is_visible("This page needs WebGPU.")
}

test "a green hill stands between a blue sky and its own reflection" {
  set_time_limit(3m)
  tab = open_blank_tab()
  tab.add_gpu()
  tab.resize(480, 300)
  tab.visit("/")
  wait(50ms)
  sky = tab.color_at(css("canvas"), 200.0, 20.0)
  hill = tab.color_at(css("canvas"), 30.0, 200.0)
  mirrored_hill = tab.color_at(css("canvas"), 30.0, 260.0)
  water = tab.color_at(css("canvas"), 200.0, 260.0)
  expect sky.b > sky.g > sky.r
  expect hill.g > hill.b
  expect water.b > mirrored_hill.b + 30
}
