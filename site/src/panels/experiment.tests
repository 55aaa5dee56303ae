import test_tabs { css, open_tab, role, wait }
import ../helpers { hurry, open_meadow, play_for }
import ../meadow/census { Census }
import ../meadow/terrarium { Terrarium }
import ../rules/place { Place }

with test_tabs

test "each change of a condition marks every graph, and is named with the notebook closed" {
  set_time_limit(20m)
  (tab, named) = (open_meadow(), css(".setup strong"))
  tab.press("n")
  tab.click("Ordinary")
  expect tab.count(css(".mark")) == 0 and tab.count(named) == 0

  tab.click("Strong")
  expect tab.texts(named) == ["Strong wind"]
  hurry(tab, 10s)
  tab.press_in("Calm", "enter")
  for place in Place.all {
    // Two minutes are 280 wide, and the changes came at 14 and 24 seconds.
    expect tab.count(css(".{place.name} .mark")) == 2
    expect tab.attribute(css(".{place.name} .mark + .mark"), "x1") == "56"
  }

  tab.press_in(role(:switch, "Seasons"), "space")
  tab.click(role(:switch, "Fish"))
  expect tab.count(css(".mark")) == 16
  tab.press("n")
  expect tab.texts(named) == ["Calm", "Seasons off", "Fish off"]

  hurry(tab, 20s)
  var terrarium = Terrarium()
  terrarium.set_conditions(Conditions { wind: :strong })
  terrarium.advance(10s)
  terrarium.set_conditions(Conditions { wind: :calm, has_seasons: false, has_fish: false })
  terrarium.advance(20s)
  expect tab.texts(css(".census dd"))[3] == Census(terrarium.world.colony).silk_fallen.with_commas()

  tab.press("n")
  for control in ["Ordinary", role(:switch, "Seasons"), role(:switch, "Fish")] {
    tab.click(control)
  }

  expect tab.count(named) == 0
}

test "a world's number is a whole one from 1 to 9999, and nothing else" {
  expect ["1", "9999", " 42 ", "007"].filter_map(parse_number) == [1, 9999, 42, 7]
  entry = each("0", "10000", "2.5", "abc", "", " ", "-1", "1e3", "1 2", "99999999999999999999")
  expect parse_number(entry) is none
}

test "starting again refuses a bad number, and with a good one keeps the pace and the conditions" {
  set_time_limit(20m)
  tab = open_meadow()
  tab.press("n")
  tab.click(role(:switch, "Fish"))
  tab.click("3×")
  tab.click("Follow one")
  wait(2s)
  tab.click("Pause")
  wait(3s)

  shown = css(".setup, .followed, .pages, .census")
  before = tab.texts(shown)
  for entry in ["0", "10000", "2.5", "abc", ""] {
    tab.type("World number", entry)
    tab.click("Start again")
    expect tab.texts(role(:alert)) == ["Give a whole number from 1 to 9999."]
    wait(600ms)
    expect tab.texts(shown) == before and tab.count(css(".mark")) == 4
  }

  expect tab.count(css(".followed")) == 1
  tab.focus("World number")
  for key in ["1", "2", "3", "enter"] { tab.press(key) }
  expect tab.texts(css(".setup > *")) == ["World 123", "Fish off"]
  expect tab.attribute("3×", "aria-pressed") == "true" and tab.is_visible("The meadow is paused.")
  expect tab.count(css(".followed, .marker, .mark, [role=alert]")) == 0

  opened = Census(Terrarium(123, Conditions { has_fish: false }).world.colony)
  expect tab.texts(css(".pages dl > :first-child dd"))
    == opened.surveys.map(one => "{one.flights.launched}")
  expect (tab.attribute(css(".pebble .graph .world"), "d") else "").words().list().size == 3
}

test "a random world shows its number, by which it can be had again" {
  set_time_limit(5m)
  tab = open_tab("/")
  tab.press("n")
  first = tab.texts(css(".pages"))
  tab.click("Random")
  (number, drawn) = (tab.value("World number"), tab.texts(css(".pages")))
  expect tab.texts(css(".setup")) == ["World {number}"] and drawn != first

  for (entry, wanted) in [("1", first), (number, drawn)] {
    tab.type("World number", entry)
    tab.click("Start again")
    expect tab.texts(css(".pages")) == wanted
  }
}

test "world 7's graphs are the same at 1× and 30 frames a second as at 10× and 10, with a pause" {
  set_time_limit(20m)
  graphs = [("1", 30, 30s), ("3", 10, 3s)].map(((key, frame_rate, half)) => {
    tab = open_meadow()
    tab.set_frame_rate(frame_rate)
    tab.press("n")
    tab.type("World number", "7")
    tab.click("Start again")
    for _ in 0..2 { play_for(tab, half, key) }

    lines = Place.all.map(place => {
      line = tab.attribute(css(".{place.name} .graph .world"), "d") else ""
      expect line.words().list().size == 15
      expect tab.attribute(css(".{place.name} .graph .control"), "d") == line
      line
    })

    tab.close()
    lines
  })

  expect graphs[0] == graphs[1]
}

test "the README's experiment can be followed on the page" {
  set_time_limit(20m)
  (tab, figures) = (open_meadow(), css(".meadow .averages span"))
  tab.press("n")
  tab.click(role(:switch, "Seasons"))
  tab.click("Start again")
  expect tab.texts(figures) == ["Average 58", "Control 57"]

  tab.click("10×")
  wait(50s)
  tab.press("p")
  wait(1s)
  expect tab.texts(css(".meadow text"))[5] == "16"
  expect tab.texts(figures) == ["Average 36", "Control 52"]
}
