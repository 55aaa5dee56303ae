test "a new setting takes three seconds, and isn't held up by a change to another" {
  var climate = Climate(Conditions { wind: :strong })
  expect (climate.wind_strength_at(0.0), climate.seasons_at(0.0)) == (2, 1)

  climate.change(Conditions { wind: :calm }, 10.0)
  climate.change(Conditions { wind: :calm, has_seasons: false }, 11.5)
  expect [11.5, 13.0, 14.5].map(time => climate.wind_strength_at(time)) == [1, 0, 0]
  expect [11.5, 13.0, 14.5].map(time => climate.seasons_at(time)) == [1, 0.5, 0]
}

test "neither the wind nor the seasons jump, however often they're changed" (
  changes: List<(Conditions, u8)>,
) {
  var climate = Climate(ordinary), time = 0.0
  for (conditions, wait) in changes {
    var wind = climate.wind_strength_at(time), seasons = climate.seasons_at(time)
    climate.change(conditions, time)
    for _ in 0..wait % 40 {
      time += 0.1
      expect (climate.wind_strength_at(time) - wind).abs() < 0.101
      expect (climate.seasons_at(time) - seasons).abs() < 0.051
      (wind, seasons) = (climate.wind_strength_at(time), climate.seasons_at(time))
    }
  }
}
