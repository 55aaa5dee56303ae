// What the wheel, the fingers and the keys do to the camera, and to the spider that it's following.
import random
import shading { Vec2, direction, vec2 }
import test_tabs { BrowserTab, css, open_tab, wait }
import ../helpers { open_meadow }

with test_tabs

test "the wheel zooms in and out" {
  set_time_limit(5m)
  tab = open_tab("/")
  expect tab.is_disabled("Zoom out")
  tab.scroll_by(css("canvas"), 0.0, -200.0)
  expect tab.is_enabled("Zoom out")
  tab.scroll_by(css("canvas"), 0.0, 400.0)
  expect tab.is_disabled("Zoom out")
}

test "holding the balloon at an edge pans that way, and only hovering there doesn't" {
  set_time_limit(20m)
  tab = open_meadow()
  tab.click("Zoom in")
  name = css(".island-name", text: "Long Holm")
  start = tab.bounding_box(name).x
  tab.point_at(css("canvas"), 1275.0, 400.0)
  wait(300ms)
  expect tab.bounding_box(name).x == start

  tab.pointer_down()
  wait(300ms)
  expect tab.bounding_box(name).x < start - 100.0
}

test "neither the up arrow in the notebook nor starting again moves the camera" {
  set_time_limit(20m)
  (tab, names) = (open_meadow(width: 1280, height: 720), css(".island-name"))
  for key in ["i", "right", "right", "n"] { tab.press(key) }
  opened = tab.bounding_boxes(names)
  for _ in 0..2 { tab.press("up") }
  tab.click("Start again")
  wait(300ms)
  expect opened.size == 3 and tab.bounding_boxes(names) == opened

  for key in ["n", "up"] { tab.press(key) }
  wait(300ms)
  for index, name in tab.bounding_boxes(names) {
    expect name.x == opened[index].x and (name.y - opened[index].y - 72.0).abs() < 0.1
  }
}

test "the shore rises above the census when the window shrinks, and stays put for the notebook" {
  set_time_limit(20m)
  (tab, names) = (open_meadow(width: 1280, height: 720), css(".island-name"))
  (width, height) = each((800, 600), (375, 553))
  tab.resize(width, height)
  wait(300ms)
  (risen, census) = (tab.bounding_boxes(names), tab.bounding_box(css(".census")))
  expect risen.size == 3 and risen.all(name => name.y + name.height < census.y)

  for _ in 0..2 {
    tab.press("n")
    wait(300ms)
    expect tab.bounding_boxes(names) == risen
  }
}

test "zooming by key or by wheel keeps following a spider, and an arrow key lets it go" {
  set_time_limit(20m)
  tab = open_meadow(width: 1280, height: 720)
  tab.click("Follow one")
  wait(3s)
  card = tab.texts(css(".followed"))
  for key in ["i", "o"] { tab.press(key) }
  tab.scroll_by(css("canvas"), 0.0, -200.0)
  wait(300ms)
  expect card.size == 1 and tab.texts(css(".followed")) == card and tab.count(css(".marker")) == 1

  tab.press("left")
  expect tab.count(css(".followed, .marker")) == 0
}

// The page is paused, and the camera has come to rest on a spider.
fn follow_on_a_phone() -> BrowserTab {
  tab = open_meadow(width: 375, height: 667)
  tab.tap("Follow one")
  wait(5s)
  tab
}

// The first and last islands' names are farther apart the closer the picture is.
fn island_span(tab: BrowserTab) -> (F64, F64) {
  names = tab.bounding_boxes(css(".island-name"))
  (names[0].x, names[2].x - names[0].x)
}

// Each pair is where a finger lands, and how far it goes. They take turns, a part of the way each.
fn move_fingers(tab: BrowserTab, strokes: [(Vec2, Vec2)], parts: Int = 2) {
  for part in 0..=parts {
    for index, (from, by) in strokes {
      to = (from + by * F32(part) / F32(parts)).to_f64()
      if part == 0 {
        tab.finger_down(css("canvas"), to.x, to.y, finger: index + 1)
      } else if by != Vec2.zero() {
        tab.finger_move(css("canvas"), to.x, to.y, finger: index + 1)
      }
    }
  }

  for index in 0..strokes.size { tab.finger_up(finger: index + 1) }
}

test "a pinch zooms and keeps following, even if one finger stays still" {
  set_time_limit(20m)
  tab = follow_on_a_phone()
  card = tab.texts(css(".followed"))
  for (first, second) in [(F32(-3), F32(3)), (-40, 40), (0, 80)] {
    (_, before) = island_span(tab)
    move_fingers(tab, [(vec2(150, 250), vec2(first, 0)), (vec2(220, 250), vec2(second, 0))])
    wait(300ms)
    expect island_span(tab).1 > before * 1.05
    expect card.size == 1 and tab.texts(css(".followed")) == card
  }
}

test "two fingers that slide together pan, and let the spider go" {
  set_time_limit(20m)
  tab = follow_on_a_phone()
  (before, _) = island_span(tab)
  move_fingers(
    tab,
    [(vec2(220, 250), vec2(100, 0)), (vec2(150, 250), vec2(100, 0))],
    parts: each(1, 10),
  )
  wait(1s)
  expect island_span(tab).0 > before + 80.0 and tab.count(css(".followed")) == 0
}

test "no pinch lets a spider go, however it's angled or shared out, and every slide does" {
  set_time_limit(20m)
  var rng = random.new(1)
  tab = follow_on_a_phone()
  for round in 0..16 {
    middle = vec2(F32(rng.between(150, 225)), F32(rng.between(200, 300)))
    outward = direction(F32(rng.float()) * 6.3)
    (first, second) = (middle + outward * 60, middle - outward * 60)

    // One finger is still in every third pinch, and the other goes a little astray.
    spread = outward * (if round % 2 == 0 { 1 } else { -1 })
    astray = direction(F32(rng.float()) - 0.5)
    move_fingers(tab, [
      (first, spread * F32(round % 3 * 15)),
      (second, spread.rotate(astray) * -F32(rng.between(3, 45))),
    ])
    expect tab.count(css(".followed")) == 1

    if round % 4 == 3 {
      slide = direction(F32(rng.float()) * 6.3) * F32(rng.between(20, 80))
      move_fingers(tab, [(first, slide), (second, slide.rotate(astray))])
      expect tab.count(css(".followed")) == 0
      tab.tap("Follow one")
    }
  }
}
