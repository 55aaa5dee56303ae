test "a rubbed balloon charges a hillside, and not the far shore" {
  plain = Weather(0)
  rubbed = Weather(0, balloon_at: vec2(50, 40), balloon_charge: 1)
  expect plain.air_at(vec2(50, 25)).charge < 15
  expect rubbed.air_at(vec2(50, 25)).charge == 100
  expect rubbed.air_at(vec2(220, 25)).charge < 15
  expect rubbed.pull_at(vec2(50, 25)).y > 0.5
}

test "the air is charged under the thundercloud" {
  weather = Weather(30)
  expect weather.air_at(vec2(weather.cloud_x, 10)).charge >= 50
  expect weather.air_at(vec2(weather.cloud_x + 70, 10)).charge < 15
}

test "the wind blows both ways in a day" {
  winds = List.filled_by(120, second => Weather(F32(second)).wind_at(100))
  expect winds.any(wind => wind > 2) and winds.any(wind => wind < -2)
}
