// Draws a frame: the sky, then all that stands in front of it, and then the lake that mirrors both.
import browser
import gpu { Buffer }
import graphics { Frame, RenderPass, Texture }
import shading { Rgb, Vec2, black, exp, transparent }
import ../camera { Camera }
import ../meadow/balloon as meadow_balloon { Balloon }
import ../meadow/stems { Stem }
import ../meadow/world { World }
import ./balloon
import ./fish
import ./flowers
import ./gossamer
import ./grass { Blade }
import ./hills
import ./lake
import ./scene { Scene }
import ./silk
import ./sky
import ./specks
import ./spiders
import ./thundercloud
import ./turf

// It holds what stays on the GPU from one frame to the next.
pub type Painter { blades: Buffer<Blade>, plants: Buffer<Stem>, sparks: Buffer<u32> }

pub fn Painter.new() -> Painter {
  Painter { blades: grass.sow(), plants: Buffer.of(stems.all), sparks: specks.scatter_sparks() }
}

pub fn Painter.draw(self, canvas: HTMLCanvasElement, camera: Camera, world: World, held: Balloon) {
  var frame = Frame.new(canvas)
  scene = Scene.new(camera, world.weather, frame.height)
  far = frame.render_to_texture(frame.width, frame.height, transparent, (edit pass) => {
    pass.camera = scene.camera
    pass.fill(pixel => sky.color_at(pixel.position_2d(), scene))
  })

  near = frame.render_to_texture(frame.width, frame.height, transparent, (edit pass) => {
    pass.camera = scene.camera
    @draw_meadow(edit pass, scene, world)
    balloon.draw(edit pass, scene, held)
  })

  frame.render_to_screen(black, (edit pass) => {
    pass.camera = scene.camera
    pass.fill(pixel => develop(compose(pixel.position_2d(), scene, far, near), pixel.uv))
  })
}

fn Painter.draw_meadow(self, edit pass: RenderPass, scene: Scene, world: World) {
  ground = turf.survey(world)
  specks.draw_sparks(edit pass, scene, @sparks)
  thundercloud.draw(edit pass, scene)
  fish.draw(edit pass, scene, Buffer.of(world.leaps))
  hills.draw(edit pass, scene)
  grass.draw(edit pass, scene, @blades, ground)
  gossamer.draw(edit pass, scene, ground)
  silk.draw_fallen(edit pass, scene, world)
  flowers.draw(edit pass, scene, @plants, ground)
  specks.draw_midges(edit pass, scene, world.pasture)
  silk.draw_airborne(edit pass, scene, world)
  spiders.draw(edit pass, scene, world)
}

fn compose(at: Vec2, scene: Scene, far: Texture, near: Texture) -> Rgb {
  is_sky = sky.place_of(at, scene).y >= 0
  behind = if is_sky {
    far.sample(scene.to_picture(at)).rgb()
  } else {
    lake.color_at(at, scene, far, near)
  }

  front = near.sample(scene.to_picture(at))
  behind * (1 - front.a) + front.rgb()
}

// Darkens the corners a little, and lets bright colors fade gently to white, as film does.
fn develop(color: Rgb, uv: Vec2) -> Rgb {
  exposure = 1.45 - (uv - 0.5).length_squared() * 0.7
  color.map(amount => 1 - exp(-amount * exposure))
}
