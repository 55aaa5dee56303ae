// The grass is green where midges hatch, straw where they don't, and silver under fallen silk.
import gpu { Buffer }
import graphics { RenderPass }
import shading { Vec2, noise, random, rgb, sin, smoothstep, vec2 }
import ../meadow/land
import ./scene { Scene }
import ./stroke { Stroke }
import ./turf { Turf }

const scattered_seeds = 58_000
const highest_root = 48.0

// `exposure` is how much sun it gets, and `tint` is a random number from 0 to 1.
pub data Blade { root: Vec2, length: F32, lean: F32, exposure: F32, tint: F32 }

// Seeds are scattered from far to near, and those that fall on a hill grow.
pub fn sow() -> Buffer<Blade> {
  var blades = List<Blade>()
  for k in 0..scattered_seeds {
    root = vec2(
      random(k * 4) * (land.width + 6) - 3,
      0.45 + highest_root * (1 - F32(k) / F32(scattered_seeds)),
    )
    hill = land.hills.last_where(hill => hill.height_at(root.x) > root.y) else continue
    tuft = noise(root * vec2(0.35, 0.5))
    blades.push(Blade {
      root,
      length: (1.3 + random(k * 4 + 1) * 1.6) * (0.7 + tuft * 0.8),
      lean: random(k * 4 + 2) - 0.5,
      exposure: 0.05 + smoothstep(7, 0, hill.height_at(root.x) - root.y) * 0.6 + tuft * tuft * 0.3,
      tint: random(k * 4 + 3),
    })
  }

  Buffer.of(blades)
}

pub fn draw(edit pass: RenderPass, scene: Scene, blades: Buffer<Blade>, ground: Buffer<Turf>) {
  stroke.draw(
    edit pass,
    scene,
    blades,
    3,
    blade => blade.shape(scene, turf.at(ground.items(), blade.root)),
  )
}

fn Blade.shape(self, scene: Scene, ground: Turf) -> Stroke {
  weather = scene.weather
  ripple = sin(weather.time * 2.6 - @root.x * 0.4 + @root.y * 0.3 + @tint * 2)
  sway = weather.wind_at(@root.x) * (0.15 + ripple * 0.05)
  bent = vec2(@lean * 2 + sway, 1) + weather.pull_at(@root) * 2.2
  knee = @root + vec2(@lean * 0.3, 0.5) * @length

  green = rgb(0.015, 0.1, 0.035).mix(rgb(0.085, 0.19, 0.025), @tint)
  straw = rgb(0.1, 0.075, 0.025).mix(rgb(0.22, 0.16, 0.045), @tint)
  color = straw.mix(green, ground.lushness)
  silvering = ground.silver * ground.silver * (0.1 + @tint * 0.5)
  Stroke {
    from: @root,
    bend: knee,
    to: knee + bent.normalize_or_zero() * (@length * 0.55),
    width: 0.3,
    end_width: 0.03,
    color: scene.light.shade(color * 0.35, @exposure * 0.4).opaque(),
    end_color: scene.light.shade(color, @exposure * 1.5)
      .mix(scene.silk_color(), silvering)
      .opaque(),
  }
}
