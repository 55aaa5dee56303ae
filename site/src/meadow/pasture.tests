test "midges only hatch over green grass, and no more than ten to a patch" {
  var pasture = Pasture(), dice = Dice(1)
  for _ in 0..300 { pasture.step(14, 0.1, edit dice) }
  expect (lushness(0, 14), lushness(2, 14), lushness(20, 14), lushness(36, 14)) == (1, 0, 0, 0.8)
  expect [0, 2, 20, 36].map(patch => pasture.midges[patch]) == [10, 0, 0, 10]
}

test "each stretch of the meadow withers and recovers, while the islands stay green" {
  for patch in land.dry_patches {
    seasons = List.filled_by(120, second => lushness(patch, F32(second)))
    expect seasons.any(lush => lush >= 0.8)
    expect seasons.any(lush => lush < 0.8) == (land.places[patch] == some(:meadow))
  }
}
