import ../camera { Camera }
import ../meadow/weather { Weather }

fn scene_at(time: F32, wind_strength: F32) -> Scene {
  Scene(Camera(), Weather(time, wind_strength: wind_strength), 800)
}

test "threads and fallen strands stir in the wind, and hang still in a calm" {
  strength: F32 = each(0, 1, 2)
  thread = Thread { spinneret: vec2(200, 50), backward: vec2(0, 1), fan: 1, unwound: 1, phase: 3 }
  strand = Strand { west: 20, is_afloat: false, seed: 7 }
  (early, late) = (scene_at(14, strength), scene_at(15, strength))
  expect (thread.shape(early).to == thread.shape(late).to) == (strength == 0)
  expect (strand.shape(early).bend == strand.shape(late).bend) == (strength == 0)
}
