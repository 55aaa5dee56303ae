test "a patch is either dry all the way across, or all water" {
  x = F32(each(0..240)) + 0.5
  expect (height_at(x) > 0) == (place_of(patch_at(x)) is not none)
}

test "the islands get smaller toward the east" {
  expect Place.all.map(place => dry_patches.count(patch => place_of(patch) == place))
    == [24, 5, 3, 2]
}

test "each patch belongs to the place whose hill is drawn on it" {
  patch = each(0..48)
  expect hills.first_where(hill => hill.west < x_in(patch, 0.5) < hill.east)?.place
    == place_of(patch)
}

test "what leaves by one edge comes back at the other" {
  expect (patch_at(wrap(-1)), patch_at(wrap(241))) == (47, 0)
}

// The proofs about where a spider stands and where its silk falls take `patch_at` on trust.
test "each patch is five wide" {
  patch = each(0..48)
  expect (patch_at(F32(patch * 5)), patch_at(F32(patch * 5) + 4.999)) == (patch, patch)
}
