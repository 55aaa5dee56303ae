import test_tabs { css, role }
import ../helpers { open_meadow }

test "a line has a gap while its place is empty, and a lone reading is a dot" {
  expect outline([some(60), some(58), none, none, some(100), none, some(0), some(1)], 140s)
    == "M0.0,40h0 L10.0,42 M40.0,0h0 M60.0,100h0 L70.0,99"
  expect outline([none, none], 2m) == ""
}

test "a very long run is thinned, but keeps its ends and its shortest gap" {
  var readings: List<Int?> = List.filled(100_001, some(30))
  readings[50_001] = none
  pieces = outline(readings, 500_000s).words().list()
  expect 270 < pieces.size < 290
  expect pieces.filter(piece => piece.starts_with("M")) == ["M0.0,70h0", "M140.0,70h0"]
  expect pieces.last() == some("L280.0,70")
}

test "the time axis always has room for the whole run" {
  expect [14s, 2m, 121s, 15m, 10h].map(span_of) == [2m, 2m, 4m, 16m, 1024m]
}

test "each mark is titled with the conditions that began there" with test_tabs {
  set_time_limit(20m)
  tab = open_meadow(width: 1280, height: 720)
  tab.press("n")
  for control in ["Strong", role(:switch, "Fish"), "Ordinary", role(:switch, "Fish")] {
    tab.click(control)
  }

  for place in Place.all {
    expect tab.count(css(".{place.name} .mark")) == 4
    expect List.filled_by(4, k => tab.name_of(css(".{place.name} :nth-child({k + 1} of .mark)")))
      == ["Strong wind", "Strong wind, Fish off", "Fish off", "Ordinary again"]
  }
}
