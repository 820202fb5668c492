// Circles on the map.
import gpu
import graphics { RenderPass }
import shading { Quad, Rgb, Vec2, abs }
import ./scene { Scene, coverage }

// `radius` is in meters and `width` in pixels. `fill` is the opacity of the inside.
pub data Ring {
  center: Vec2,
  radius: F32,
  color: Rgb,
  width: F32 = 1.5,
  opacity: F32 = 1,
  fill: F32 = 0,
}

pub fn draw(edit pass: RenderPass, scene: Scene, rings: [Ring]) {
  pass.draw_quads(
    gpu.Buffer.of(rings),
    :alpha,
    ring => Quad.square(ring.center, ring.radius + (ring.width + 1) * scene.pixel),
    (pixel, ring) => {
      outside = ((pixel.position_2d() - ring.center).length() - ring.radius) / scene.pixel
      rim = coverage(abs(outside) - ring.width / 2, 1) * ring.opacity
      ring.color.with_alpha(max(rim, coverage(outside, 1) * ring.fill))
    },
  )
}
