test "a spider is drawn smaller only in an island's grass, and changes size by degrees" {
  expect [vec2(122, 4), vec2(157, 3), vec2(185, 2)].all(at => depth_in_island(at) == 1)
  expect [vec2(40, 10), vec2(100, 0), vec2(122, 16), vec2(215, 2)].all(
    at => depth_in_island(at) == 0
  )

  y = F32(each(0..16))
  for k in 0..2400 {
    at = vec2(F32(k) / 10, y)
    expect (depth_in_island(at + 0.1) - depth_in_island(at)).abs() < 0.12
  }
}
