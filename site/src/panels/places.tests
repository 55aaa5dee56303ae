import random
import test_tabs { BoundingBox, BrowserTab, css, open_blank_tab }

with test_tabs

fn open_window(width: Int, height: Int, has_touch_screen: Bool) -> BrowserTab {
  tab = open_blank_tab()
  if has_touch_screen { tab.add_touch_screen() }
  tab.resize(width, height)
  tab.visit("/")
  tab
}

fn is_inside(box: BoundingBox, width: Int, height: Int) -> Bool {
  0.0 <= box.x
    and box.x + box.width <= F64(width)
    and 0.0 <= box.y
    and box.y + box.height <= F64(height)
}

// Each island stands just over its name, and the names of the first and last give the scale.
fn island_boxes(names: [BoundingBox]) -> List<BoundingBox> {
  middles = names.map(name => name.x + name.width / 2.0)
  scale = (middles[2] - middles[0]) / 62.5
  List.filled_by(3, k => {
    hill = land.islands[k]
    (width, height) = (F64(hill.east - hill.west) * scale, F64(hill.height) * scale + 5.0)
    BoundingBox { x: middles[k] - width / 2.0, y: names[k].y - height, width, height }
  })
}

fn expect_clear_opening(tab: BrowserTab, width: Int, height: Int) {
  names = tab.bounding_boxes(css(".island-name"))
  for panel in tab.bounding_boxes(css(".panel")) {
    expect is_inside(panel, width, height)
    expect (names + island_boxes(names)).all(box => not box.overlaps(panel))
  }

  if width >= height { expect names.all(name => is_inside(name, width, height)) }

  // The census has 20 cells and 4 tallies, and there are 9 buttons.
  parts = tab.bounding_boxes(css(".census :is(th, td, dt, dd), .controls button"))
  expect parts.size == 37 and parts.all(part => is_inside(part, width, height))
  expect not tab.overflows_horizontally(css(".panel, .census div, .controls button"))
}

test "in a small window, no panel covers an island or its name as the page opens" {
  set_time_limit(5m)
  (width, height) = each(
    (800, 600),
    (900, 700),
    (640, 360),
    (568, 320),
    (667, 375),
    (375, 553),
    (320, 480),
    (375, 667),
  )
  tab = open_window(width, height, each(false, true))
  expect_clear_opening(tab, width, height)
  expect is_inside(tab.bounding_box(css(".island-name", text: "Long Holm")), width, height)
}

test "in any window from the smallest up, the page opens with its islands and figures in the clear" {
  set_time_limit(20m)
  tab = open_window(1280, 800, each(false, true))

  // These are square, very flat, very tall, or on either side of a change in the styles.
  var sizes: List<(Int, Int)> = [(480, 480), (1000, 1000), (2560, 320), (320, 1400), (567, 480)]
  sizes.extend([(568, 560), (568, 561), (640, 561), (641, 561), (641, 320), (1366, 561)])
  var rng = random.new(1)
  for _ in 0..15 {
    sizes.push((rng.between(320, 1100), rng.between(480, 900)))
    sizes.push((rng.between(568, 1100), rng.between(320, 600)))
  }

  for (width, height) in sizes {
    tab.resize(width, height)
    tab.reload()
    expect_clear_opening(tab, width, height)
  }
}
