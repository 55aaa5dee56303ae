import test_tabs { BrowserTab, css, open_blank_tab, open_tab, wait }
import ../helpers { open_meadow }
import ../meadow/census { Census }
import ../meadow/terrarium { Terrarium }

with test_tabs

test "the notebook opens and closes by its button or by keys, and the focus goes with it" {
  set_time_limit(5m)
  (tab, notebook) = (open_tab("/"), css(".notebook"))
  expect not tab.is_visible(notebook)
  for key in ["n", "escape"] {
    tab.press("n")
    expect tab.is_focused(notebook)
    tab.press(key)
    expect not tab.is_visible(notebook) and tab.is_focused(css("#notebook-button"))
  }

  for button in [css("#notebook-button"), "Close the notebook"] {
    tab.click(css("#notebook-button"))
    expect tab.texts(css(".notebook h3")) == ["Meadow", "Long Holm", "Tussock", "Pebble"]
    tab.click(button)
    expect not tab.is_visible(notebook)
  }
}

test "the world runs on under the notebook, whose figures keep up with it and with the census" {
  set_time_limit(20m)
  tab = open_meadow()
  tab.press("n")
  tab.press("3")
  wait(3s)
  tab.press("p")
  wait(1s)

  var terrarium = Terrarium()
  terrarium.advance(30s)
  counted = Census(terrarium.world.colony)
  for place in Place.all {
    (survey, page) = (counted.surveys[Int(place)], ".pages .{place.name}")
    expect tab.texts(css("{page} .bands b")) == survey.bands.map(count => "{count}")
    expect tab.is_visible(
      "{survey.bands.sum()} spiders by boldness, {survey.born_elsewhere} born elsewhere"
    )
    flights = survey.flights
    expect tab.texts(css("{page} dd"))
      == [flights.launched, flights.same_place, flights.elsewhere, flights.lost, survey.adrift].map(
        count => count.with_commas()
      )
  }

  expect tab.texts(css(".pebble dt"))
    == ["Launched", "Landed here", "Landed elsewhere", "Lost on the lake", "Still adrift"]
  expect tab.texts(css(".pebble .bands .wary small")).map(text => text.words().list().join(""))
    == ["40–49"]
  expect tab.texts(css(".pebble .bands .bold small")).map(text => text.words().list().join(""))
    == ["50–59", "60–69", "70–79", "80–89", "90–100"]
  adrift = tab.texts(css(".pages dl > :last-child dd"))
    .sum(text => text.to_int() else panic("it's a count"))
  expect adrift > 0 and tab.texts(css(".census dd"))[0] == "{adrift}"
}

test "on a phone the notebook fits above the controls, and scrolls to its last page" {
  set_time_limit(5m)
  (width, height) = each((375, 667), (320, 568), (667, 375))
  tab = open_blank_tab()
  tab.add_touch_screen()
  tab.resize(width, height)
  tab.visit("/")
  tab.tap(css("#notebook-button"))
  (notebook, buttons) = (tab.bounding_box(css(".notebook")), tab.bounding_box(css(".controls")))
  expect [notebook, buttons].all(box => box.x >= 0.0 and box.x + box.width <= F64(width))
  expect notebook.height > F64(height) / 2.0 and notebook.y + notebook.height < buttons.y
  expect buttons.y + buttons.height < F64(height)
    and not tab.overflows_horizontally(css(".notebook"))

  tab.scroll_by(css(".notebook"), 0.0, 5000.0)
  last = tab.bounding_box(css(".pebble dl"))
  expect notebook.y < last.y and last.y + last.height < notebook.y + notebook.height
  tab.tap("Close the notebook")
  expect tab.is_visible(css(".census"))
}

fn line_of(tab: BrowserTab, selector: Str) -> Text {
  tab.attribute(css(selector), "d") else panic("there's no such line")
}

test "a graph has labeled axes, and lies on its control's until the balloon parts them" {
  set_time_limit(20m)
  tab = open_meadow()
  tab.press("n")
  expect tab.texts(css(".pebble text"))
    == ["0", "0", "50", "1", "100", "2", "Boldness", "Minutes since the founders"]
  expect tab.has_text(css(".legend"), "Chance alone can part the two")
  expect line_of(tab, ".meadow .graph .world") == line_of(tab, ".meadow .graph .control")

  tab.press("b")
  for _ in 0..12 { tab.press("left") }
  tab.press("3")
  wait(3s)
  tab.press("p")
  wait(1s)

  var untouched = Terrarium()
  untouched.advance(30s)
  for place in Place.all {
    // Two minutes are 280 wide, and there's a reading every five seconds.
    points = List.filled_by(9, k => {
      boldness = untouched.history.readings(place)[k] else panic("a place is empty")
      "{(F64(k) * 280.0 / 24.0).to_fixed(1)},{100 - boldness}"
    })

    expect line_of(tab, ".{place.name} .graph .control")
      == "M{points[0]}h0 L{points[1..].join(" L")}"
    in_census = tab.texts(css(".census tbody td:last-child"))[Int(place)].cut(' ').0
    control = Census(untouched.world.colony).populations[Int(place)].boldness else 0
    expect tab.texts(css(".{place.name} .averages span"))
      == ["Average {in_census}", "Control {control}"]
  }

  expect line_of(tab, ".meadow .graph .world") != line_of(tab, ".meadow .graph .control")
}
