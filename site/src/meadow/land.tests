test "a patch is either dry all the way across, or all water" {
  x = F32(each(0..240)) + 0.5
  expect (height_at(x) > 0) == (places[patch_at(x)] is not none)
}

test "the islands get smaller toward the east" {
  expect Place.all.map(place => places.count(other => other == place)) == [24, 5, 3, 2]
}

test "what leaves by one edge comes back at the other" {
  expect (patch_at(wrap(-1)), patch_at(wrap(241))) == (47, 0)
}

// The proofs about where a spider stands and where its silk falls take `patch_at` on trust.
test "each patch is five wide" {
  patch = each(0..48)
  expect (patch_at(F32(patch * 5)), patch_at(F32(patch * 5) + 4.999)) == (patch, patch)
}
