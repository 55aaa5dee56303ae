// These open the page in a browser, and look at the picture that its GPU draws.
import shading { Vec2, vec2 }
import test_tabs { BrowserTab, TestColor, css, open_tab, wait }
import ./camera { Camera }
import ./draw/scene { Scene }
import ./draw/silk
import ./draw/sky
import ./draw/specks
import ./helpers { distances, hurry, loneliest, open_meadow, play_until, point_at, window }
import ./meadow/body { Body }
import ./meadow/land
import ./meadow/leap { Leap }
import ./meadow/pasture
import ./meadow/stems { Stem }
import ./meadow/terrarium { Terrarium }
import ./meadow/weather { Weather }
import ./meadow/world { World }

with test_tabs

// The tests' GPU is slow, so it only draws the frames that they look at.
fn draw_frame(tab: BrowserTab) {
  tab.set_gpu_drawing(true)
  wait(100ms)
  tab.set_gpu_drawing(false)
}

fn color(tab: BrowserTab, place: Vec2, camera: Camera = Camera()) -> TestColor {
  point = (camera.to_window(place) * window).to_f64()
  tab.color_at(css("canvas"), point.x, point.y)
}

fn brightness(seen: TestColor) -> Int { seen.r + seen.g + seen.b }

// The middle value of a measure over a few points near a place, which a stray spider can't sway.
fn typical(tab: BrowserTab, place: Vec2, measure: fn(TestColor) -> Int) -> Int {
  List.filled_by(7, k => measure(color(tab, place + shading.direction(F32(k)) * 2))).sorted()[3]
}

fn abdomen(one: Body) -> Vec2 { one.at - one.heading * 0.4 }

fn expect_landscape(tab: BrowserTab, world: World) {
  sky = color(tab, vec2(110, 105))
  expect sky.b > sky.g > sky.r
  expect brightness(color(tab, vec2(165, 25))) > 750  // The sun is here.
  expect typical(tab, vec2(100, -12), brightness) > typical(tab, vec2(10, -12), brightness) + 80

  expect pasture.lushness(0, world.weather) == 1 and pasture.lushness(2, world.weather) == 0
  expect typical(tab, vec2(4, 14), seen => seen.g - seen.r) > 15
  expect typical(tab, vec2(15, 14), seen => seen.g - seen.r) < 0

  (shingle, water) = (color(tab, vec2(20, 0.1)), color(tab, vec2(100, 0.1)))
  expect shingle.r > shingle.b and brightness(shingle) < brightness(water) - 100

  tall = stems.all.filter(stem => 110 < stem.foot.x < 190 and stem.length > 10)
  showing = tall.count(stem => {
    on_stem = stem.point_at(0.7, world.weather)
    color(tab, on_stem).b < color(tab, on_stem - vec2(0.6, 0)).b - 12
  })

  expect showing > tall.size / 2
}

// The dawn lights a high cloud, and lays a path of glitter on the lake under the sun.
fn expect_dawn_light(tab: BrowserTab) {
  redness_of_cloud = typical(tab, vec2(124, 85), seen => seen.r)
  expect redness_of_cloud > typical(tab, vec2(155, 85), seen => seen.r) + 40

  gleams = [F32(168), 200].map(x => {
    List.filled_by(40, k => color(tab, vec2(x, -12 - F32(k) * 0.3))).count(seen => seen.r > 225)
  })

  expect gleams[0] >= 5 and gleams[1] == 0
}

fn expect_spiders(tab: BrowserTab, world: World) {
  spiders = world.colony.spiders
  timid = color(tab, abdomen(loneliest(world, index => spiders[index].boldness < 42)))
  expect timid.b > timid.r + 30

  flier = loneliest(world, index => spiders[index].boldness > 60 and world.bodies[index].at.y > 65)
  bold = color(tab, abdomen(flier))
  expect bold.r > bold.b + 60

  on_threads = flier.at - flier.heading * 2
  expect color(tab, on_threads).r
    > color(tab, on_threads + flier.heading.perpendicular() * 2).r + 30
}

fn expect_air(tab: BrowserTab, world: World) {
  weather = world.weather
  expect typical(tab, vec2(weather.cloud_x - 13, 88), seen => seen.b)
    < typical(tab, vec2(95, 87), seen => seen.b) - 15

  sparks = List.filled_by(1600, k => specks.spark_place(u32(k * 3), weather))
  spark = sparks.first_where(at => (at.x - weather.cloud_x).abs() < 5 and 72 < at.y < 79)
    else panic("no spark")
  expect color(tab, spark).b > 225

  // Spiders are drawn over midges, so this looks at the one that's farthest from any.
  midges = specks.midges(world.pasture).map(number => specks.midge_place(number, weather.time))
  clearest = midges.filter(at => 110 < at.x < 190).max_by(at => distances(at, world)[0])
  midge = color(tab, clearest else panic("no midge"))
  expect midge.r > 240 and midge.r > midge.b + 60
}

// Grass has almost no blue in it, and silk has plenty. A strand is finer than a pixel and may be
// behind a spider, so this adds up several.
fn expect_fallen_silk(tab: BrowserTab, world: World) {
  var bluer = 0
  for strand in silk.fallen_strands(world).filter(one => one.west >= 5)[..10] {
    curve = strand.shape(Scene(Camera(), world.weather, 800))
    on_strand = curve.from.mix(curve.bend, 0.15)
    bluer += color(tab, on_strand).b - color(tab, on_strand - vec2(0, 0.6)).b
  }

  expect bluer > 250
}

test "the first picture has the land, the weather and the spiders where the world has them" {
  set_time_limit(20m)
  (tab, world) = (open_meadow(), Terrarium().world)
  draw_frame(tab)
  expect_landscape(tab, world)
  expect_dawn_light(tab)
  expect_air(tab, world)
  expect_spiders(tab, world)
  expect_fallen_silk(tab, world)
}

test "thick silk is drawn as a silver sheen" {
  set_time_limit(20m)
  tab = open_meadow()
  var terrarium = Terrarium()
  hurry(tab, 40s)
  terrarium.advance(40s)
  draw_frame(tab)

  // Scratches would leave most of a column as bare as grass, which has less than 80 of blue.
  fallen = terrarium.world.colony.fallen
  expect fallen[0] > 70 and fallen[2] < 20
  silvered = [F32(2), 12.5].map(x => {
    List.filled_by(40, k => color(tab, vec2(x, 5 + F32(k) * 0.7))).count(seen => seen.b > 90)
  })

  expect silvered[0] > 26 and silvered[1] < 12
}

// The pixels of a square of sky, above this corner, where its formula has a point of light.
fn stars_near(corner: Vec2, scene: Scene) -> List<Vec2> {
  var found = List<Vec2>()
  for k in 0..150 * 150 {
    place = corner + (vec2(F32(k % 150), F32(k / 150)) + 0.5) * scene.pixel
    if sky.color_at(place, scene).r > 0.2 { found.push(place) }
  }

  found
}

test "at night the sky is dark but for the moon and stars, and the spiders still show" {
  set_time_limit(20m)
  tab = open_meadow()
  var world = Terrarium().world
  hurry(tab, 100s)
  for _ in 0..100 { world.advance(1) }
  draw_frame(tab)

  expect typical(tab, vec2(60, 100), brightness) < 150
  expect typical(tab, vec2(100, -12), brightness) < 250
  expect 40 < typical(tab, vec2(30, 14), brightness) < 250

  // The sun is under the horizon, and the moon is opposite it.
  scene = Scene(Camera(), world.weather, 800)
  moon = vec2(120, 0) + (sky.moon_place(scene) + vec2(0, sky.horizon)) * scene.height()
  expect moon.y > 60
  expect typical(tab, moon, brightness) > 600
  expect typical(tab, moon - vec2(8, 0), brightness) < 400

  stars = stars_near(Camera().to_world(vec2(200, 200) / window), scene)
  expect 3 < stars.size < 100
  expect stars.count(star => brightness(color(tab, star)) > 300) > stars.size / 2

  spiders = world.colony.spiders
  bold = color(tab, abdomen(loneliest(world, index => spiders[index].boldness > 60)))
  expect bold.r > bold.b + 60
}

test "a browser with no GPU is told so" {
  set_time_limit(5m)
  expect open_tab("/").is_visible("This page needs WebGPU.")
}

test "the balloon is under the pointer, and glows when it's pressed, even after the GPU was lost" {
  set_time_limit(20m)
  tab = open_meadow()
  tab.lose_gpu(1s)
  wait(5s)
  place = vec2(120, 90)
  point_at(tab, place)
  tab.pointer_down()
  wait(1s)
  draw_frame(tab)
  rubber = color(tab, place)
  expect rubber.r > rubber.b + 100
  expect color(tab, place + vec2(8, 0)).b > color(tab, place + vec2(36, 0)).b + 25
}

test "the keys alone can hold the balloon, rub it, move it and let it go" {
  set_time_limit(20m)
  (tab, place) = (open_meadow(), Camera().to_world(vec2(0.5, 0.2)))
  draw_frame(tab)
  bare = color(tab, place)

  tab.press("b")
  expect tab.is_visible("The arrows move the balloon. F follows the nearest spider, and B lets go.")
  for _ in 0..12 { tab.press("up") }
  wait(1s)
  draw_frame(tab)
  rubber = color(tab, place)
  expect rubber.r > rubber.b + 100
  expect color(tab, place - vec2(8, 0)).b > color(tab, place - vec2(36, 0)).b + 25

  tab.press("b")
  wait(1s)
  draw_frame(tab)
  expect color(tab, place) == bare
}

test "the threads under a held balloon don't merge into a white blot" {
  set_time_limit(20m)
  (tab, place) = (open_meadow(), vec2(50, 60))
  point_at(tab, place)
  tab.pointer_down()
  tab.press("p")
  wait(7s)
  draw_frame(tab)
  expect (tab.texts(css(".census dd"))[2].replace(",", "").to_int() else 0) > 500

  ring = List.filled_by(100, k => color(tab, place + shading.direction(F32(k)) * F32(9 + k % 5)))
  expect ring.count(seen => min(seen.r, seen.g) > 205) < 15  // At full strength it would be 35.
}

test "the islands' grass shows between their spiders" {
  set_time_limit(20m)
  tab = open_meadow()
  draw_frame(tab)
  for island in land.islands {
    seen = List.filled_by(60, k => {
      x = shading.mix(island.west + 2, island.east - 2, F32(k) / 60)
      color(tab, land.slope_at(x, 0.35 + F32(k % 6) * 0.12))
    })

    // With spiders of full size, Pebble would have 12.
    expect seen.count(one => one.g > max(one.r, one.b)) > 24
  }
}

fn high_fish(world: World) -> Vec2? {
  world.leaps
    .map(fish => fish.place_at(fish.age))
    .first_where(at => at.y > 3 and not land.is_dry(at.x - 3) and not land.is_dry(at.x + 3))
}

// Zooms all the way in, and pans until this place by the water is in view.
fn zoom_in_on(tab: BrowserTab, place: Vec2) -> Camera {
  var camera = Camera()
  for _ in 0..3 { tab.click("Zoom in") }
  expect tab.is_disabled("Zoom in")
  camera.zoom_by(8, vec2(0.5, 0.78))
  while (camera.to_window(place).x - 0.5).abs() > 0.3 {
    is_east = camera.to_window(place).x > 0.5
    tab.press(if is_east { "right" } else { "left" })
    camera.drag(vec2(if is_east { -0.1 } else { 0.1 }, 0))
  }

  camera
}

test "the world plays on, and the viewer zooms in on a leaping fish" {
  set_time_limit(20m)
  tab = open_meadow()
  var world = Terrarium().world
  play_until(tab, edit world, now => high_fish(now) is not none)
  fish = high_fish(world) else panic("it played until there was one")

  camera = zoom_in_on(tab, fish)
  draw_frame(tab)
  expect brightness(color(tab, fish + vec2(0, 0.15), camera)) < 250
  expect brightness(color(tab, fish + vec2(0, 4), camera)) > 400
}

// A leap whose fish has just gone under again, well away from any shore or other leap.
fn lone_splash(world: World) -> Leap? {
  world.leaps.first_where(one => {
    0.95 < one.age < 1.15
      and not land.is_dry(one.x - 5)
      and not land.is_dry(one.x + 5)
      and world.leaps.count(other => (other.x - one.x).abs() < 12) == 1
  })
}

test "rings spread on the lake from where a fish leapt" {
  set_time_limit(20m)
  tab = open_meadow()
  var world = Terrarium().world
  play_until(tab, edit world, now => lone_splash(now) is not none)
  splash = lone_splash(world) else panic("it played until there was one")
  camera = zoom_in_on(tab, vec2(splash.x, 0))
  draw_frame(tab)

  // The rings are flattened, and spread at 3.4 a second. The first crest is 0.45 behind their
  // front.
  crest = splash.age * 3.4 - 0.45
  gleams = List.filled_by(9, k => {
    way = shading.direction(0.3 + F32(k) * 0.32) * vec2(1, 0.2)
    blues = [crest - 0.9, crest, crest + 0.9].map(
      radius => color(tab, vec2(splash.x, 0) + way * radius, camera).b
    )
    blues[1] - max(blues[0], blues[2])
  })

  expect gleams.sorted()[4] > 5
}

// A place on a stem's head, measured across the stem and up it from its tip.
fn on_head(stem: Stem, weather: Weather, offset: Vec2) -> Vec2 {
  up = (stem.tip(weather) - stem.knee()).normalize_or_zero()
  stem.tip(weather) + up.perpendicular() * offset.x + up * offset.y
}

test "close up, an island has three kinds of flower, and the lake has waves" {
  set_time_limit(20m)
  (tab, weather) = (open_meadow(), Terrarium().world.weather)
  var camera = Camera()
  for _ in 0..2 { tab.click("Zoom in") }
  camera.zoom_by(4, vec2(0.5, 0.78))
  draw_frame(tab)

  plants = stems.all.filter(stem => 110 < stem.foot.x < 135)
  petals = plants.map(stem => color(tab, on_head(stem, weather, vec2(0.45, -0.35)), camera))
  ears = plants.map(stem => color(tab, on_head(stem, weather, vec2(0.15, -1.2)), camera))
  florets = plants.flat_map(
    stem => [vec2(0.83, -0.55), vec2(-0.83, -0.55)].map(
      floret => color(tab, on_head(stem, weather, floret), camera)
    )
  )
  expect petals.count(seen => min(seen.r, seen.b) > seen.g + 40) >= 3          // Violet asters.
  expect ears.count(seen => seen.b + 80 < seen.r < 190 and seen.g > 110) >= 3  // Brown foxtails.
  expect florets.count(seen => seen.g > max(seen.b + 25, 170)) >= 6            // Pale cow parsley.

  expect count_waves(tab, camera) >= 4
}

// Still water would mirror the woods, the mountains and the sky, each brighter than the last.
// Waves break their edges up, so the water keeps turning dark again.
fn count_waves(tab: BrowserTab, camera: Camera) -> Int {
  var dips = 0
  for x in 95..105 {
    column =
      List.filled_by(40, k => brightness(color(tab, vec2(F32(x), 3 - F32(k) * 0.05), camera)))
    for k in 1..column.size {
      if column[k] < column[k - 1] - 30 { dips += 1 }
    }
  }

  dips
}

test "in a calm the lake is still" {
  set_time_limit(20m)
  tab = open_meadow()
  tab.press("n")
  tab.click("Calm")
  tab.click("Start again")
  tab.press("n")
  var camera = Camera()
  for _ in 0..2 { tab.click("Zoom in") }
  camera.zoom_by(4, vec2(0.5, 0.78))
  draw_frame(tab)
  expect count_waves(tab, camera) == 0
}
