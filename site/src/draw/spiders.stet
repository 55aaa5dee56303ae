// The spiders, whose color shows their boldness: blue for the timid, and orange for the bold.
import gpu { Buffer }
import graphics { RenderPass }
import shading { Quad, Rgb, Rgba, Vec2, direction, mix, rgb, saturate, sign, sin, smoothstep, vec2 }
import ../meadow/body { Body }
import ../meadow/land
import ../meadow/life
import ../meadow/world { World }
import ../rules/spider { Spider }
import ../rules/takeoff
import ./scene { Scene }

// `size` is the reach of its legs, and `gait` is the angle that they've come to in their cycle.
// `plumpness`, `tiptoe` and `depth`, which is in an island's grass, run from 0 to 1.
data Figure {
  at: Vec2,
  heading: Vec2,
  size: F32,
  color: Rgb,
  plumpness: F32,
  gait: F32,
  tiptoe: F32,
  depth: F32,
}

pub fn draw(edit pass: RenderPass, scene: Scene, world: World) {
  figures = List.filled_by(
    world.bodies.size,
    index => Figure.new(world.colony.spiders[index], world.bodies[index]),
  )
  pass.draw_quads(
    Buffer.of(figures),
    :alpha,
    figure => Quad {
      center: figure.at,
      across: figure.heading * figure.size,
      down: figure.heading.perpendicular() * figure.size,
    },
    (pixel, figure) => figure.color_at(pixel.uv * 2 - 1, scene),
  )
}

// An island's spiders have far less grass each than the meadow's, so they're drawn smaller while
// they're down in it. They grow as they climb out.
pub fn size_of(body: Body) -> F32 {
  mix(0.45, 1.35, saturate(body.age / life.adult_age)) * (1 - depth_in_island(body.at) * 0.42)
}

// It's 1 in an island's grass, and falls to 0 a little way above it or off its shores.
fn depth_in_island(at: Vec2) -> F32 {
  island = land.islands.first_where(hill => hill.west - 7 < at.x < hill.east + 7) else return 0
  smoothstep(7, 0.5, at.y - island.height_at(at.x))
}

fn color_of(boldness: F32) -> Rgb {
  rgb(0.02, 0.35, 1.6)
    .mix(rgb(1.3, 1.05, 0.5), smoothstep(38, 50, boldness))
    .mix(rgb(2, 0.2, 0.02), smoothstep(47, 58, boldness))
}

fn Figure.new(spider: Spider, body: Body) -> Figure {
  pace: F32 = match body.activity {
    :hunting => if body.at == body.goal { 0 } else { 22 }
    :approaching(_) | :climbing(_) | :descending(_) => 30
    :tiptoeing(_) | :flying(_) | :sailing => 3
  }

  Figure {
    at: body.at,
    heading: body.heading,
    size: size_of(body),
    color: color_of(F32(spider.boldness)),
    plumpness: F32(spider.meals) / F32(takeoff.full_belly),
    gait: body.age * pace,
    tiptoe: if body.activity is :tiptoeing(_) | :sailing { saturate(body.elapsed * 3) } else { 0 },
    depth: depth_in_island(body.at),
  }
}

// `at` runs from -1 to 1 across the figure, with x toward its head.
fn Figure.color_at(self, at: Vec2, scene: Scene) -> Rgba {
  girth = 0.23 + @plumpness * 0.1
  on_abdomen = (at + vec2(girth, 0)) * vec2(0.87, 1) / girth
  abdomen = (on_abdomen.length() - 1) * girth
  head = (at - vec2(0.16, 0)).length() - 0.18
  eyes = (vec2(at.x, at.y.abs()) - vec2(0.25, 0.07)).length() - 0.035

  chevrons = smoothstep(0.3, 0.8, sin(on_abdomen.x * 11 + on_abdomen.y.abs() * 8))
    * smoothstep(0.6, 0.3, on_abdomen.y.abs())
  coat = @color * ((1 - saturate(on_abdomen.length()).powi(4) * 0.75) * (1 - chevrons * 0.55))

  // From afar an island's spider is only a speck, which has to be all color to show its boldness.
  speck = @depth * smoothstep(0.05, 0.15, scene.pixel)
  limbs = rgb(0.02, 0.012, 0.012) + @color * (0.025 + scene.night * 0.06 + speck * 0.45)
  color = limbs
    .mix(coat, scene.cover(abdomen * @size))
    .mix(rgb(1, 1, 1), scene.cover(eyes * @size) * saturate(0.04 / scene.pixel))
  color.with_alpha(
    scene.cover(min(min(abdomen, head), @distance_to_legs(at) + speck * 0.12) * @size)
  )
}

// The two sides are mirror images, half a stride apart. On tiptoe, all of the legs reach forward.
fn Figure.distance_to_legs(self, at: Vec2) -> F32 {
  mirrored = vec2(at.x - 0.1, at.y.abs())
  var nearest: F32 = 1
  for leg in 0..4 {
    stride = sin(@gait + F32(leg) * 3.14 + sign(at.y) * 1.57) * 0.16
    angle = mix(0.7 + F32(leg) * 0.5, 0.4 + F32(leg) * 0.35, @tiptoe) + stride
    knee = direction(angle) * 0.48
    foot = knee + direction(angle + mix((F32(leg) - 1.5) * 0.45, -0.7, @tiptoe)) * 0.4
    nearest = min(
      nearest,
      min(
        distance_to_line(mirrored, Vec2.zero(), knee),
        distance_to_line(mirrored, knee, foot) + 0.008,
      ),
    )
  }

  nearest - 0.028
}

fn distance_to_line(at: Vec2, from: Vec2, to: Vec2) -> F32 {
  along = saturate((at - from).dot(to - from) / (to - from).length_squared())
  (at - from.mix(to, along)).length()
}
