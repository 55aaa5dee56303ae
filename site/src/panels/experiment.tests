import test_tabs { css, role, wait }
import ../helpers { open_meadow }
import ../meadow/census { Census }
import ../meadow/terrarium { Terrarium }

with test_tabs

test "each change of a condition marks every graph, and is named with the notebook closed" {
  set_time_limit(20m)
  (tab, named) = (open_meadow(), css(".setup strong"))
  tab.press("n")
  tab.click("Ordinary")
  expect tab.count(css(".mark")) == 0 and tab.count(named) == 0

  tab.click("Strong")
  expect tab.texts(named) == ["Strong wind"]
  tab.press("3")
  wait(1s)
  tab.press("p")
  tab.press_in("Calm", "enter")
  for place in ["meadow", "holm", "tussock", "pebble"] {
    // Two minutes are 280 wide, and the changes came at 14 and 24 seconds.
    expect tab.count(css(".{place} .mark")) == 2
    expect tab.attribute(css(".{place} .mark + .mark"), "x1") == "56"
  }

  tab.press_in(role(:switch, "Seasons"), "space")
  tab.click(role(:switch, "Fish"))
  expect tab.count(css(".mark")) == 16
  tab.press("n")
  expect tab.texts(named) == ["Calm", "Seasons off", "Fish off"]

  tab.press("p")
  wait(2s)
  tab.press("p")
  wait(1s)
  var terrarium = Terrarium()
  terrarium.set_conditions(Conditions { wind: :strong })
  terrarium.advance(10s)
  terrarium.set_conditions(Conditions { wind: :calm, has_seasons: false, has_fish: false })
  terrarium.advance(20s)
  expect tab.texts(css(".census dd"))[3] == Census(terrarium.world.colony).silk_fallen.with_commas()

  tab.press("n")
  for control in ["Ordinary", role(:switch, "Seasons"), role(:switch, "Fish")] {
    tab.click(control)
  }

  expect tab.count(named) == 0
}
