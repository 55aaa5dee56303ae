test "midges only hatch over green grass, and no more than ten to a patch" {
  weather = Weather(14)
  var pasture = Pasture(), dice = Dice(1)
  for _ in 0..300 { pasture.step(weather, 0.1, edit dice) }
  expect [0, 2, 20, 36].map(patch => lushness(patch, weather)) == [1, 0, 0, 0.8]
  expect [0, 2, 20, 36].map(patch => pasture.midges[patch]) == [10, 0, 0, 10]
}

test "each stretch of the meadow withers and recovers, while the islands stay green" {
  for patch in land.dry_patches {
    seasons = List.filled_by(120, second => lushness(patch, Weather(F32(second))))
    expect seasons.any(lush => lush >= 0.8)
    expect seasons.any(lush => lush < 0.8) == (place_of(patch) == some(:meadow))
  }
}

test "with the seasons off, the whole meadow is always as green as the islands" {
  weather = Weather(F32(each(0..120)), seasons: 0)
  expect land.dry_patches.all(patch => lushness(patch, weather) == 0.8)
}
