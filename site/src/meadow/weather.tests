test "a rubbed balloon charges a hillside, and not the far shore" {
  plain = Weather(0)
  rubbed = Weather(0, balloon: PointCharge { at: vec2(50, 40), charge: 1 })
  expect plain.air_at(vec2(50, 25)).charge < 15
  expect rubbed.air_at(vec2(50, 25)).charge == 100
  expect rubbed.air_at(vec2(220, 25)).charge < 15
  expect rubbed.pull_at(vec2(50, 25)).y > 0.5
}

test "the air is charged under the thundercloud" {
  weather = Weather(30)
  expect weather.air_at(vec2(weather.cloud_x, 10)).charge >= 50
  expect weather.air_at(vec2(weather.cloud_x + 70, 10)).charge < 15
}

test "the wind blows both ways in a day" {
  winds = List.filled_by(120, second => Weather(F32(second)).wind_at(100))
  expect winds.any(wind => wind > 2) and winds.any(wind => wind < -2)
}

// The launch rule's proof takes `air_at` on trust, so these are worked out by hand. With no drift,
// the gust at x = 0 is one half, and the wind there is 3.25 times the prevailing one.
test "the air that a spider feels is the wind and the charge where it is" {
  calm = Weather { ..Weather(0), wind: 0, gust_drift: 0, cloud_x: 120 }
  expect calm.air_at(vec2(0, 15)) == Air { breeze: 0, charge: 8 }
  expect calm.air_at(vec2(0, 45)) == Air { breeze: 0, charge: 12 }
  expect calm.air_at(vec2(120, 45)) == Air { breeze: 0, charge: 54 }
  expect calm.air_at(vec2(141, 45)) == Air { breeze: 0, charge: 33 }
  expect Weather { ..calm, balloon: PointCharge { at: vec2(0, 90), charge: 0.5 } }.air_at(
    vec2(0, 60)
  ) == Air { breeze: 0, charge: 45 }

  windy = Weather { ..calm, wind: each(-1, 1) }
  expect windy.air_at(vec2(0, 15)) == Air { breeze: 22, charge: 8 }
  expect windy.air_at(vec2(60, 15)).breeze == 33  // The gust here is 0.68.
}

test "a calm has no wind, and a strong wind is twice the ordinary one, everywhere" {
  (time, x) = (F32(each(0, 14, 70)), F32(each(0, 100, 239)))
  expect Weather(time).wind_at(x) != 0
  expect Weather(time, wind_strength: 0).wind_at(x) == 0
  expect Weather(time, wind_strength: 2).wind_at(x) == Weather(time).wind_at(x) * 2
}
