// Each length of silk that's in the air or on the grass is drawn as one thread.
import gpu { Buffer }
import graphics { RenderPass }
import shading { Rgb, Vec2, clamp, cos, direction, random, rgb, saturate, sin, vec2 }
import ../meadow/flight
import ../meadow/land
import ../meadow/world { World }
import ../rules/place { place_of }
import ./gossamer
import ./scene { Scene }
import ./spiders
import ./stroke { Stroke }

// `fan` counts from the middle one of a spider's threads, and `unwound` runs from 0 to 1. So does
// `huddle`, which is how thickly the balloon has gathered other threads around it.
data Thread { spinneret: Vec2, backward: Vec2, fan: F32, unwound: F32, phase: F32, huddle: F32 = 0 }

// `west` is the edge of its patch, and `seed` decides where on the patch it lies. `opacity` falls
// as the silk there thickens, and on land a sheet of gossamer takes over.
pub data Strand { west: F32, is_afloat: Bool, seed: u32, opacity: F32 = 1 }

pub fn draw_airborne(edit pass: RenderPass, scene: Scene, world: World) {
  stroke.draw(
    edit pass,
    scene,
    Buffer.of(airborne_threads(world)),
    8,
    thread => thread.shape(scene),
  )
}

fn airborne_threads(world: World) -> List<Thread> {
  claim if world.bodies.size == world.colony.spiders.size {
    result.size == world.colony.spiders.sum(one => one.threads)
  }

  throng = throng_at_balloon(world)
  var threads = List<Thread>()
  for index, body in world.bodies {
    count = world.colony.spiders[index].threads
    huddle = throng * saturate(world.weather.balloon_field(body.at) * 1.5)
    for k in 0..count {
      threads.push(Thread {
        spinneret: body.at - body.heading * (spiders.size_of(body) * 0.5),
        backward: -body.heading,
        // They go to either side in turn, so a new one doesn't move the others.
        fan: F32(if k % 2 == 0 { k / 2 } else { -(k + 1) / 2 }),
        unwound: match body.activity {
          :tiptoeing(_) => 0.2 + saturate(body.elapsed) * 0.4
          :sailing => clamp(1.2 - body.elapsed * 0.33, 0.2, 1)
          else => saturate(0.6 + body.elapsed * 0.4)
        },
        phase: random(body.id * 6 + k) * 100,
        huddle,
      })
    }
  }

  threads
}

// It runs from 0, when the balloon holds no threads, toward 1, when it holds hundreds.
fn throng_at_balloon(world: World) -> F32 {
  var held: F32 = 0
  for index, body in world.bodies {
    held += F32(world.colony.spiders[index].threads)
      * saturate(world.weather.balloon_field(body.at))
  }

  held / (held + 80)
}

// Charged threads repel each other, so they fan out wider in charged air. Those at the balloon all
// point at it, so they're drawn shorter and fainter the more there are, or they'd merge in a blot.
fn Thread.shape(self, scene: Scene) -> Stroke {
  weather = scene.weather
  spread = @fan * (0.09 + saturate(weather.charge_at(@spinneret)) * 0.14)
  flutter = weather.time * 1.7 + @phase
  way = flight.streaming(@spinneret, weather).normalize_or_zero()
  length = (15 + sin(@phase) * 4) * @unwound * (1 - @huddle * 0.55)
  bend = @spinneret
    + @backward.rotate(direction(spread * 0.65 + sin(flutter) * 0.1 * weather.wind_strength))
      * (length * 0.5)
  color = sheen(scene, flutter * 0.6)
  Stroke {
    from: @spinneret,
    bend,
    to: bend
      + way.rotate(direction(spread * 1.6 - cos(flutter) * 0.4 * weather.wind_strength))
        * (length * 0.5),
    width: thread_width(scene),
    end_width: thread_width(scene) * 0.7,
    color: color.with_alpha(0.62 * (1 - @huddle * 0.62)),
    end_color: color.with_alpha(0.08 * (1 - @huddle)),
  }
}

pub fn draw_fallen(edit pass: RenderPass, scene: Scene, world: World) {
  stroke.draw(edit pass, scene, Buffer.of(fallen_strands(world)), 4, strand => strand.shape(scene))
}

pub fn fallen_strands(world: World) -> List<Strand> {
  claim result.size == world.colony.fallen.sum()

  var strands = List<Strand>()
  for patch, lengths in world.colony.fallen {
    (west, is_afloat) = (land.x_in(patch, 0), place_of(patch) is none)
    crowding = F32(lengths) / 22
    opacity = 1 / (1 + (if is_afloat { crowding / 2 } else { crowding * crowding }))
    for k in 0..lengths {
      strands.push(Strand { west, is_afloat, seed: u32.wrap(patch * 100_000 + k * 5), opacity })
    }
  }

  strands
}

// It hangs between two tips of grass and billows in the wind, or else lies flat on the lake.
pub fn Strand.shape(self, scene: Scene) -> Stroke {
  time = scene.weather.time
  middle = @west + random(@seed) * land.patch_width
  reach = 0.8 + random(@seed +% 1) * 2
  phase = random(@seed +% 3) * 100
  (from, to) = (@anchor(middle - reach, sin(phase)), @anchor(middle + reach, cos(phase)))
  flutter = sin(time * 1.5 + phase) * 0.2 * scene.weather.wind_strength
  billow = vec2(scene.weather.wind_at(middle) * 0.15, flutter - 0.7)

  glint = gossamer.glint(from, time + phase * 0.01)
  color = sheen(scene, phase) * (1 + glint)
  Stroke {
    from,
    bend: (from + to) / 2 + billow * (if @is_afloat { 0.15 } else { 1 }),
    to,
    width: thread_width(scene) * 0.6,
    end_width: thread_width(scene) * 0.6,
    color: color.with_alpha((0.2 + glint * 0.3) * @opacity),
    end_color: color.with_alpha(0.06 * @opacity),
  }
}

// `tuft` runs from -1 to 1, and says how tall the grass is there.
fn Strand.anchor(self, x: F32, tuft: F32) -> Vec2 {
  depth = random(@seed +% 2)
  if @is_afloat { return vec2(x, -0.1 - depth * depth * 3) }
  grass_height = saturate(land.height_at(x)) * (1.7 + tuft * 0.9)
  land.slope_at(x, depth) + vec2(0, 0.1 + grass_height)
}

// Real silk is too fine to see except by its gleam, so it hardly thickens as the viewer zooms in.
fn thread_width(scene: Scene) -> F32 { 0.02 + min(scene.pixel * 0.45, 0.09) }

// Silk splits the light a little, into colors that depend on its angle.
fn sheen(scene: Scene, angle: F32) -> Rgb {
  scene.silk_color() * (rgb(sin(angle), sin(angle + 2.1), sin(angle + 4.2)) * 0.25 + 1.25)
}
