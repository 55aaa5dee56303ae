// A tapering curve. Grass, stems, silk and string are all drawn with it.
import gpu { Buffer }
import graphics { RenderPass }
import shading { Rgba, Vec2, Vec4, mix }
import ./scene { Scene }

// The curve sets out toward `bend`. The widths and the colors are those at its two ends.
pub data Stroke {
  from: Vec2,
  bend: Vec2,
  to: Vec2,
  width: F32,
  end_width: F32,
  color: Rgba,
  end_color: Rgba,
}

// What's blended between corners. `across` is the distance from the middle of the stroke.
data Ink { across: F32, width: F32, color: Rgba }

// Draws one stroke for each item, in `segments` straight pieces.
pub inline fn draw<T: Plain>(
  edit pass: RenderPass,
  scene: Scene,
  buffer: Buffer<T>,
  segments: u8,
  shape: pure fn(T) -> Stroke,
) {
  // All of the strokes are one long strip, which is much quicker than thousands of tiny instances.
  // Each repeats its first and last corners, so the triangles that join them have no area.
  items = buffer.items()
  last_corner = u32(segments) * 2 + 1
  stride = last_corner + 3
  pass.draw(
    :triangle_strip,
    items.size * Int(stride),
    1,
    :alpha,
    (number, _) => {
      corner = min(max(u32.wrap(number) % stride, 1) - 1, last_corner)
      stroke = shape(items[u32.wrap(number) / stride])
      stroke.corner(F32(corner / 2) / F32(segments), F32(corner % 2) - 0.5, scene)
    },
    (_, ink, _) => ink.color_at(scene),
  )
}

// A thin stroke is drawn wider than it is, and fainter to make up for that.
fn Stroke.corner(self, along: F32, side: F32, scene: Scene) -> (Vec4, Ink) {
  (early, late) = (@from.mix(@bend, along), @bend.mix(@to, along))
  width = mix(@width, @end_width, along)
  across = side * (width + scene.pixel * 1.4)
  at = early.mix(late, along) + (late - early).normalize_or_zero().perpendicular() * across
  (scene.camera.project(at), Ink { across, width, color: @color.mix(@end_color, along) })
}

fn Ink.color_at(self, scene: Scene) -> Rgba {
  blur = scene.pixel * 0.7
  overlap = min(@across + blur, @width / 2) - max(@across - blur, @width / -2)
  @color.rgb().with_alpha(@color.a * max(overlap, 0) / (blur * 2))
}
