import random
import test_tabs { BoundingBox, BrowserTab, css }
import ../helpers { hurry, open_meadow, open_window }
import ../meadow/census { Census }
import ../meadow/terrarium { Terrarium }

with test_tabs

test "the census keeps up with a hurried world" {
  set_time_limit(20m)
  tab = open_meadow()
  var world = Terrarium().world
  expect tab.texts(css("main > header > *"))
    == ["Spiderlings on the Air", "The meadow is paused.", "World 1"]
  hurry(tab, 30s)
  for _ in 0..30 { world.advance(1) }

  counted = Census(world.colony)
  tallies = [counted.aloft, counted.silk_in_bodies, counted.silk_in_air, counted.silk_fallen]
  expect tab.texts(css(".census dt"))
    == ["Spiders adrift", "Silk in bodies", "Silk in the air", "Silk fallen"]
  expect tab.texts(css(".census dd")) == tallies.map(count => count.with_commas())
  expect tab.texts(css(".census tbody :is(td, th)")) == counted.surveys.flat_map(one => {
    boldness = one.boldness else panic("a place is empty")
    temper = if boldness > 52 { "bold" } else if boldness > 43 { "wary" } else { "timid" }
    ["{one.place.title}", "{one.spiders}", "{one.generation else 0}", "{boldness} {temper}"]
  })

  trend = tab.attribute(css(".census tbody tr:first-child polyline"), "points") else ""
  expect trend.words().list().size == 9
  name = tab.bounding_box(css(".island-name", text: "Pebble"))
  expect name.x < 986.0 < name.x + name.width and 624.0 <= name.y < 640.0
}

fn is_inside(box: BoundingBox, width: Int, height: Int) -> Bool {
  0.0 <= box.x
    and box.x + box.width <= F64(width)
    and 0.0 <= box.y
    and box.y + box.height <= F64(height)
}

// Each island stands just over its name, and the names of the first and last give the scale.
fn island_boxes(names: [BoundingBox]) -> List<BoundingBox> {
  middles = names.map(name => name.x + name.width / 2.0)
  scale = (middles[2] - middles[0]) / 62.5
  List.filled_by(3, k => {
    hill = land.islands[k]
    (width, height) = (F64(hill.east - hill.west) * scale, F64(hill.height) * scale + 5.0)
    BoundingBox { x: middles[k] - width / 2.0, y: names[k].y - height, width, height }
  })
}

fn expect_clear_opening(tab: BrowserTab, width: Int, height: Int) {
  names = tab.bounding_boxes(css(".island-name"))
  for panel in tab.bounding_boxes(css(".panel")) {
    expect is_inside(panel, width, height)
    expect (names + island_boxes(names)).all(box => not box.overlaps(panel))
  }

  if width >= height { expect names.all(name => is_inside(name, width, height)) }

  // The census has 20 cells and 4 tallies, and there are 9 buttons.
  parts = tab.bounding_boxes(css(".census :is(th, td, dt, dd), .controls button"))
  expect parts.size == 37 and parts.all(part => is_inside(part, width, height))
  expect not tab.overflows_horizontally(css(".panel, .census div, .controls button"))
}

test "in a small window, no panel covers an island or its name as the page opens" {
  set_time_limit(5m)
  (width, height) = each(
    (800, 600),
    (900, 700),
    (640, 360),
    (568, 320),
    (667, 375),
    (375, 553),
    (320, 480),
    (375, 667),
  )
  tab = open_window(width, height, each(false, true))
  expect_clear_opening(tab, width, height)
  expect is_inside(tab.bounding_box(css(".island-name", text: "Long Holm")), width, height)
}

test "in any window from the smallest up, the page opens with its islands and figures in the clear" {
  set_time_limit(20m)
  tab = open_window(1280, 800, each(false, true))

  // These are square, very flat, very tall, or on either side of a change in the styles.
  var sizes: List<(Int, Int)> = [(480, 480), (1000, 1000), (2560, 320), (320, 1400), (567, 480)]
  sizes.extend([(568, 560), (568, 561), (640, 561), (641, 561), (641, 320), (1366, 561)])
  var rng = random.new(1)
  for _ in 0..15 {
    sizes.push((rng.between(320, 1100), rng.between(480, 900)))
    sizes.push((rng.between(568, 1100), rng.between(320, 600)))
  }

  for (width, height) in sizes {
    tab.resize(width, height)
    tab.reload()
    expect_clear_opening(tab, width, height)
  }
}

test "the panels fit a phone, where two fingers zoom" {
  set_time_limit(5m)
  tab = open_window(375, 740, has_touch_screen: true)
  expect tab.bounding_boxes(css(".panel"))
    .all(box => box.x >= 0.0 and box.x + box.width <= 375.0 and box.y > 540.0)

  expect tab.is_disabled("Zoom out")
  tab.finger_down(css("canvas"), 150.0, 400.0, finger: 1)
  tab.finger_down(css("canvas"), 200.0, 400.0, finger: 2)
  tab.finger_move(css("canvas"), 300.0, 400.0, finger: 2)
  expect tab.is_enabled("Zoom out")
}

test "on a phone, neither the census nor a spider's card hides the islands' names" {
  set_time_limit(5m)
  (width, height) = each((375, 667), (320, 568), (390, 844))
  tab = open_window(width, height, has_touch_screen: true)
  name = tab.bounding_box(css(".island-name", text: "Long Holm"))
  expect 0.0 < name.x and name.x + name.width < F64(width)
  expect name.y + name.height < tab.bounding_box(css(".census")).y

  tab.tap("Follow one")
  expect name.y + name.height < tab.bounding_box(css(".followed")).y
}

test "on a phone on its side, the page opens with the names of all three islands in full view" {
  set_time_limit(5m)
  tab = open_window(667, 375, has_touch_screen: true)
  (census, buttons) = (tab.bounding_box(css(".census")), tab.bounding_box(css(".controls")))
  names = tab.bounding_boxes(css(".island-name"))
  expect names.size == 3 and not tab.overflows_horizontally(css(".census"))
  for name in names {
    expect census.x + census.width + 5.0 < name.x and name.x + name.width < 667.0
    expect 0.0 < name.y and name.y + name.height < buttons.y
  }
}
