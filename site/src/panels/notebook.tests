import test_tabs { BrowserTab, css, open_tab, role, wait }
import ../helpers { hurry, open_meadow, open_window, wave }
import ../meadow/census { Census }
import ../meadow/terrarium { Terrarium }
import ../rules/place { Place }

with test_tabs

test "the notebook opens and closes by its button or by keys, and the focus goes with it" {
  set_time_limit(5m)
  (tab, notebook) = (open_tab("/"), css(".notebook"))
  expect not tab.is_visible(notebook)
  for key in ["n", "escape"] {
    tab.press("n")
    expect tab.is_focused(notebook)
    tab.press(key)
    expect not tab.is_visible(notebook) and tab.is_focused(css("#notebook-button"))
  }

  for button in [css("#notebook-button"), "Close the notebook"] {
    tab.click(css("#notebook-button"))
    expect tab.texts(css(".notebook h3")) == ["Meadow", "Long Holm", "Tussock", "Pebble"]
    tab.click(button)
    expect not tab.is_visible(notebook)
  }
}

test "the world runs on under the notebook, whose figures keep up with it and with the census" {
  set_time_limit(20m)
  tab = open_meadow()
  tab.press("n")
  hurry(tab, 30s)

  var terrarium = Terrarium()
  terrarium.advance(30s)
  counted = Census(terrarium.world.colony)
  for place in Place.all {
    (survey, page) = (counted.surveys[Int(place)], ".pages .{place.name}")
    expect tab.texts(css("{page} .bands b")) == survey.bands.map(count => "{count}")
    expect tab.is_visible(
      "{survey.bands.sum()} spiders by boldness, {survey.born_elsewhere} born elsewhere"
    )
    flights = survey.flights
    expect tab.texts(css("{page} dd"))
      == [flights.launched, flights.same_place, flights.elsewhere, flights.lost, survey.adrift].map(
        count => count.with_commas()
      )
  }

  expect tab.texts(css(".pebble dt"))
    == ["Launched", "Landed here", "Landed elsewhere", "Lost on the lake", "Still adrift"]
  expect tab.texts(css(".pebble .bands .wary small")).map(text => text.words().list().join(""))
    == ["40–49"]
  expect tab.texts(css(".pebble .bands .bold small")).map(text => text.words().list().join(""))
    == ["50–59", "60–69", "70–79", "80–89", "90–100"]
  adrift = tab.texts(css(".pages dl > :last-child dd"))
    .sum(text => text.to_int() else panic("it's a count"))
  expect adrift > 0 and tab.texts(css(".census dd"))[0] == "{adrift}"
}

test "on a phone the notebook fits above the controls, and scrolls to its last page" {
  set_time_limit(5m)
  (width, height) = each((375, 667), (320, 568), (667, 375))
  tab = open_window(width, height, has_touch_screen: true)
  tab.tap(css("#notebook-button"))
  (notebook, buttons) = (tab.bounding_box(css(".notebook")), tab.bounding_box(css(".controls")))
  expect [notebook, buttons].all(box => box.x >= 0.0 and box.x + box.width <= F64(width))
  expect notebook.height > F64(height) / 2.0 and notebook.y + notebook.height < buttons.y
  expect buttons.y + buttons.height < F64(height)
    and not tab.overflows_horizontally(css(".notebook"))

  tab.tap("Count afresh")
  expect headings(tab) == List.filled(4, "Flights from here since 0:14")
    and not tab.overflows_horizontally(css(".notebook"))

  tab.scroll_by(css(".notebook"), 0.0, 5000.0)
  last = tab.bounding_box(css(".pebble dl"))
  expect notebook.y < last.y and last.y + last.height < notebook.y + notebook.height
  tab.tap("Close the notebook")
  expect tab.is_visible(css(".census"))
}

test "on a laptop the flights' labels stand well apart" {
  set_time_limit(5m)
  tab = open_tab("/")
  tab.resize(1280, 720)
  tab.press("n")
  labels = tab.bounding_boxes(css(".pages dt"))
  expect labels.size == 20 and not tab.overflows_horizontally(css(".notebook"))
  for k in 1..labels.size {
    expect labels[k].x - (labels[k - 1].x + labels[k - 1].width) >= 10.0
  }
}

fn line_of(tab: BrowserTab, selector: Str) -> Text {
  tab.attribute(css(selector), "d") else panic("there's no such line")
}

test "a graph has labeled axes, and lies on its control's until the balloon parts them" {
  set_time_limit(20m)
  tab = open_meadow()
  tab.press("n")
  expect tab.texts(css(".pebble text"))
    == ["0", "0", "50", "1", "100", "2", "Boldness", "Minutes since the founders"]
  expect tab.has_text(css(".legend"), "Chance alone can part the two")
  expect line_of(tab, ".meadow .graph .world") == line_of(tab, ".meadow .graph .control")

  tab.press("b")
  for _ in 0..12 { tab.press("left") }
  hurry(tab, 30s)

  var untouched = Terrarium()
  untouched.advance(30s)
  for place in Place.all {
    // Two minutes are 280 wide, and there's a reading every five seconds.
    points = List.filled_by(9, k => {
      boldness = untouched.history.readings(place)[k] else panic("a place is empty")
      "{(F64(k) * 280.0 / 24.0).to_fixed(1)},{100 - boldness}"
    })

    expect line_of(tab, ".{place.name} .graph .control")
      == "M{points[0]}h0 L{points[1..].join(" L")}"
    in_census = tab.texts(css(".census tbody td:last-child"))[Int(place)].cut(' ').0
    control = Census(untouched.world.colony).surveys[Int(place)].boldness else 0
    expect tab.texts(css(".{place.name} .averages span"))
      == ["Average {in_census}", "Control {control}"]
  }

  expect line_of(tab, ".meadow .graph .world") != line_of(tab, ".meadow .graph .control")
}

test "a count's heading has its time in minutes and whole seconds, rounded down" {
  expect flights_heading(none) == "Flights from here"
  expect flights_heading(65.9s) == "Flights from here since 1:05"
  expect flights_heading(4503s) == "Flights from here since 75:03"
  expect flights_heading(59.9s) == "Flights from here since 0:59"
  expect flights_heading(60s) == "Flights from here since 1:00"
}

fn headings(tab: BrowserTab) -> List<Text> { tab.texts(css(".pages .bands + h4")) }

// Each place's five figures, on a line.
fn flights(tab: BrowserTab) -> List<Text> {
  Place.all.map(place => tab.texts(css(".pages .{place.name} dd")).join(" "))
}

// All that counting afresh has to leave alone.
fn other_records(tab: BrowserTab) -> List<Text> {
  tab.texts(css(".census, .averages, .graph + h4, .bands")) + Place.all.flat_map(place => {
    ["world", "control"].map(line => line_of(tab, ".{place.name} .graph .{line}"))
  })
}

fn open_without_seasons() -> BrowserTab {
  tab = open_meadow()
  tab.press("n")
  tab.click(role(:switch, "Seasons"))
  tab.click("Start again")
  tab
}

test "a new count begins at once, changes no other record, and lasts until the world starts again" {
  set_time_limit(20m)
  unpressed = open_without_seasons()
  opening = flights(unpressed)
  hurry(unpressed, 618s)
  records = other_records(unpressed)
  unpressed.close()

  tab = open_without_seasons()
  hurry(tab, 498s)
  expect flights(tab)[..2] == ["935 610 137 188 0", "218 34 103 81 0"]
  expect headings(tab) == List.filled(4, "Flights from here")

  since = List<Text>.filled(4, "Flights from here since 8:32")
  if each(true, false) {
    tab.click("Count afresh")
  } else {
    tab.focus(role(:switch, "Fish"))
    for key in ["tab", "enter", "enter"] { tab.press(key) }
    expect tab.is_focused("Count afresh")
  }

  expect flights(tab) == List.filled(4, "0 0 0 0 0") and headings(tab) == since
  expect tab.is_visible("The meadow is paused.") and tab.count(css(".mark")) == 0

  hurry(tab, 120s)
  later: List<Text> = ["40 29 1 6 4", "22 5 7 9 1", "0 0 0 0 0", "8 2 0 1 5"]
  expect flights(tab) == later and other_records(tab) == records

  tab.click(role(:switch, "Fish"))
  for _ in 0..2 { tab.press("n") }
  expect flights(tab) == later and headings(tab) == since

  tab.click("Start again")
  expect flights(tab) == opening and headings(tab) == List.filled(4, "Flights from here")
}

test "each press in a running world begins a count that has just the flights that are adrift" {
  set_time_limit(20m)
  tab = open_meadow()
  tab.press("n")
  tab.press("3")
  var terrarium = Terrarium()
  for time in ["0:27", "0:40"] {
    // The panels' figures are from a few frames before the press.
    wait(1300ms)
    tab.click("Count afresh")
    terrarium.advance(13s)
    adrift = Census(terrarium.world.colony).surveys.map(one => one.adrift)
    expect flights(tab) == adrift.map(count => "{count} 0 0 0 {count}")
    expect adrift.sum() > 0 and tab.texts(css(".census dd"))[0] == "{adrift.sum()}"
    expect headings(tab) == List.filled(4, "Flights from here since {time}")
  }
}

// What the notebook says of the balloon, and then how far along each graph its mark is.
fn balloon_records(tab: BrowserTab) -> List<Text> {
  tab.texts(css(".felt")) + Place.all.filter_map(place => {
    line = css(".{place.name} .balloon-mark line")
    if tab.count(line) == 0 { none } else { tab.attribute(line, "x1") }
  })
}

test "the notebook says when the balloon was first felt, and marks it, until the world starts again" {
  set_time_limit(20m)
  tab = open_meadow(width: 1280, height: 720)
  tab.press("n")
  tab.click("Start again")
  tab.press("b")
  wait(1s)
  expect balloon_records(tab).is_empty()

  tab.press("p")
  wait(100ms)
  first = balloon_records(tab)
  expect first.size == 5 and first[0] == "Balloon first felt at 0:14"

  // Two minutes are 280 wide.
  expect first[1..].all(x => x.starts_with("32.66"))

  tab.press("b")
  wait(10s)
  tab.press("b")
  wait(1s)
  tab.click("Count afresh")
  for _ in 0..2 { tab.press("n") }
  expect balloon_records(tab) == first and tab.count(css(".mark")) == 0

  tab.press("b")
  tab.click("Start again")
  expect balloon_records(tab).is_empty()
  wait(1s)
  expect balloon_records(tab).is_empty()
}

test "a waved balloon is felt, unless its charge has gone before any of the world's time passes" {
  set_time_limit(20m)
  tab = open_meadow(width: 1280, height: 720)
  hurry(tab, 52s)
  wave(tab, 250.0, 480.0, 1s)
  tab.hover("1×")
  wait(2s)
  tab.click("1×")
  wait(3s)
  tab.press("n")
  expect balloon_records(tab).is_empty()

  tab.press("n")
  wave(tab, 250.0, 480.0, 1s)
  tab.press("n")
  expect tab.texts(css(".felt")) == ["Balloon first felt at 1:09"]
  expect tab.count(css(".balloon-mark")) == 4
}

test "a balloon that the keys still hold is felt again as soon as the world starts again" {
  set_time_limit(20m)
  tab = open_meadow(width: 1280, height: 720)
  tab.press("n")
  tab.click("10×")
  wait(3s)
  tab.press("b")
  wait(1s)
  expect tab.texts(css(".felt")) == ["Balloon first felt at 0:44"]

  tab.click("Start again")
  wait(1s)
  expect tab.texts(css(".felt")) == ["Balloon first felt at 0:14"]
}

fn expect_averages(tab: BrowserTab, averages: [Int], controls: [Int]) {
  expect tab.texts(css(".averages > :first-child")) == averages.map(one => "Average {one}")
  expect tab.texts(css(".averages .control")) == controls.map(one => "Control {one}")
}

test "world 9999 in a strong wind with no fish has the figures that it has always had" {
  set_time_limit(20m)
  tab = open_meadow(width: 1280, height: 720)
  tab.press("n")
  tab.click("Strong")
  tab.click(role(:switch, "Fish"))
  tab.type("World number", "9999")
  tab.click("Start again")
  hurry(tab, 2m)
  expect_averages(tab, [54, 48, 53, 42], [54, 46, 45, 49])
  expect tab.texts(css(".census dd")) == ["148", "2,059", "514", "1,575"]
}

test "world 1 with the balloon held over the meadow has the figures that it has always had" {
  set_time_limit(20m)
  tab = open_meadow(width: 1280, height: 720)
  tab.press("b")
  for _ in 0..12 { tab.press("left") }
  wait(5s)
  hurry(tab, 1m)
  tab.press("n")
  expect_averages(tab, [48, 47, 49, 45], [56, 47, 46, 48])
  expect tab.texts(css(".census dd")) == ["220", "1,941", "539", "1,601"]
  expect flights(tab)[0] == "777 557 4 9 207"
}
