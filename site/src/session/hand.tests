// What charges the balloon, and how the pointer and the keys pick a spider.
import random { Rng }
import test_tabs { BrowserTab, css, wait }
import ../camera { Camera }
import ../helpers { expect_ring_at, loneliest, open_meadow, point_at, wave }
import ../meadow/terrarium { Terrarium }
import ../rules/place { Place }

with test_tabs

// The notebook has to be open.
fn expect_undisturbed(tab: BrowserTab) {
  expect tab.count(css(".felt, .balloon-mark, .mark")) == 0
  for place in Place.all {
    figures =
      tab.texts(css(".{place.name} .averages span")).map(text => Text(text.cut(' ').1 else ""))
    expect figures[0] == figures[1]
    expect tab.attribute(css(".{place.name} .graph .world"), "d")
      == tab.attribute(css(".{place.name} .graph .control"), "d")
  }
}

test "with the notebook open, the mouse can cross the lake without spoiling an experiment" {
  set_time_limit(20m)
  tab = open_meadow(width: 1280, height: 720)
  tab.click("Play")
  tab.press("n")
  tab.click("Start again")
  wave(tab, 700.0, 580.0, 2s)
  tab.click("10×")
  wait(30s)
  expect_undisturbed(tab)
}

test "zooming, panning and following under a resting mouse spoil no experiment" {
  set_time_limit(20m)
  tab = open_meadow(width: 1280, height: 720)
  tab.press("p")
  tab.point_at(css("canvas"), 300.0, 300.0)
  for key in ["i", "up", "o", "f"] {
    wait(1s)
    tab.press(key)
  }

  wait(1s)
  tab.scroll_by(css("canvas"), 0.0, -200.0)
  wait(1s)
  tab.press("3")
  wait(30s)
  tab.press("n")
  expect_undisturbed(tab)
}

// With the notebook open the picture shows above it, and between it and the other panels.
fn move_mouse(tab: BrowserTab, edit rng: Rng) {
  y = if rng.chance(0.5) { rng.between(5, 50) } else { rng.between(540, 560) }
  tab.point_at(css("canvas"), F64(rng.between(5, 1275)), F64(y))
}

fn press_camera_key(tab: BrowserTab, edit rng: Rng) {
  keys = ["i", "o", "f", "left", "right", "up", "down"]
  tab.press(keys[rng.below(keys.size)])
}

// This shows that the test would have seen a charge.
fn expect_a_press_is_felt(tab: BrowserTab) {
  tab.point_at(css("canvas"), 640.0, 550.0)
  tab.pointer_down()
  wait(200ms)
  expect tab.count(css(".felt")) == 1
}

test "with the notebook open, nothing charges the balloon but pressing it" {
  set_time_limit(20m)
  var rng = random.new(each(1, 2))
  tab = open_meadow(width: 1280, height: 720)
  tab.press("n")
  tab.click("Play")
  for _ in 0..60 {
    match rng.below(5) {
      0 => press_camera_key(tab, edit rng)
      1 => tab.hover(if rng.chance(0.5) { "10×" } else { "Start again" })
      else => move_mouse(tab, edit rng)
    }

    wait(100ms * rng.below(3))
  }

  expect_undisturbed(tab)
  expect_a_press_is_felt(tab)
}

test "nothing charges the balloon under a pointer that only moves while the notebook is open" {
  set_time_limit(20m)
  var rng = random.new(each(1, 2))
  tab = open_meadow(width: 1280, height: 720)
  tab.press("p")
  tab.point_at(css("canvas"), 640.0, 360.0)
  for _ in 0..60 {
    match rng.below(6) {
      0 => {
        // The balloon may still be catching up when the notebook closes.
        tab.press("n")
        move_mouse(tab, edit rng)
        wait(100ms * rng.below(2))
        tab.press("n")
      }
      1 => tab.resize(rng.between(1280, 1400), 720)
      2 => tab.scroll_by(css("canvas"), 0.0, F64(rng.between(-300, 300)))
      else => press_camera_key(tab, edit rng)
    }

    wait(100ms * rng.below(3))
  }

  tab.press("n")
  expect_undisturbed(tab)
  expect_a_press_is_felt(tab)
}

test "opening the notebook stops a wave before it has charged the balloon" {
  set_time_limit(20m)
  tab = open_meadow(width: 1280, height: 720)
  tab.press("p")
  tab.point_at(css("canvas"), 100.0, 30.0)
  wait(300ms)
  tab.point_at(css("canvas"), 1100.0, 30.0)
  tab.press("n")
  wait(300ms)
  expect_undisturbed(tab)
  expect_a_press_is_felt(tab)
}

test "a press of the pointer takes the balloon from the keys, and a move doesn't" {
  set_time_limit(20m)
  tab = open_meadow(width: 1280, height: 720)
  line = "The arrows move the balloon. F follows the nearest spider, and B lets go."
  tab.press("b")
  wave(tab, 640.0, 150.0, 500ms)
  expect tab.is_visible(line)

  tab.pointer_down()
  wait(500ms)
  expect not tab.is_visible(line)
  tab.pointer_up()
  expect not tab.is_visible(line)
}

test "no click that asks for the browser's menu picks a spider" {
  set_time_limit(20m)
  tab = open_meadow()
  point_at(tab, loneliest(Terrarium().world, _ => true).at)
  if each(true, false) {
    // This is how a Mac with one button asks.
    tab.key_down("ctrl")
    tab.pointer_down()
    tab.pointer_up()
    tab.key_up("ctrl")
  } else {
    tab.right_click(css("canvas"))
  }

  expect tab.count(css(".followed")) == 0

  tab.pointer_down()
  tab.pointer_up()
  expect tab.count(css(".followed")) == 1
}

test "the keys reach the spiders that a pointer does, on each hillside and in the air" {
  set_time_limit(20m)
  (tab, world) = (open_meadow(), Terrarium().world)
  for (across, down) in [(-16, 4), (0, 10), (6, 10), (11, 10), (18, 7), (-10, -6)] {
    tab.press("b")
    for _ in 0..across.abs() {
      tab.press(if across < 0 { "left" } else { "right" })
    }

    for _ in 0..down.abs() {
      tab.press(if down < 0 { "up" } else { "down" })
    }

    tab.press("f")

    // Each press moves the balloon by a fortieth of the window.
    place = Camera().to_world(vec2(F32(across), F32(down)) / 40 + 0.5)
    wanted = world.bodies.min_by(one => ((one.at - place).length() * 1000).to_int_clamped())
      else panic("there are spiders")
    expect_ring_at(tab, wanted.at)
  }
}
