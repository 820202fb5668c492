// Lines that follow an arc between two huts.
import gpu
import graphics { RenderPass }
import shading { Rgb, abs, mix, saturate, vec2 }
import ../world/flights { Arc }
import ./scene { Scene }

// `width` is in pixels. Only the first `drawn` of the arc shows, and its strength goes from `tail`
// to `head` along that. Away from its two ends, it has only `waist` of its opacity.
pub data Line {
  arc: Arc,
  color: Rgb,
  width: F32,
  opacity: F32 = 1,
  drawn: F32 = 1,
  tail: F32 = 1,
  head: F32 = 1,
  waist: F32 = 1,
}

const end_meters: F32 = 150

fn Line.opacity_at(self, along: F32) -> F32 {
  from_end = min(along, 1 - along) * @arc.span()
  strength = saturate(mix(@tail, @head, along))
  @opacity * strength * strength * mix(@waist, 1, saturate(1 - from_end / end_meters).powi(2))
}

// Each line is a ribbon with this many straight `pieces`.
pub fn draw(
  edit pass: RenderPass,
  scene: Scene,
  lines: gpu.Buffer<Line>,
  pieces: u8 = 20,
  opacity: F32 = 1,
) {
  pass.draw(
    :triangle_strip,
    2 * (Int(pieces) + 1),
    lines.size,
    :alpha,
    (corner, index) => {
      line = try lines.items().get(index)
      along = F32(corner / 2) / F32(pieces)
      across = (F32(corner % 2) * 2 - 1) * (line.width / 2 + 1)
      progress = along * line.drawn
      heading =
        (line.arc.point(progress + 0.01) - line.arc.point(progress - 0.01)).normalize_or_zero()
      point = line.arc.point(progress) + heading.perpendicular() * (across * scene.pixel)
      (scene.camera.project(point), vec2(along, across))
    },
    (_, on_ribbon, index) => {
      line = try lines.items().get(index)
      edge = saturate(line.width / 2 + 0.5 - abs(on_ribbon.y))
      line.color.with_alpha(line.opacity_at(on_ribbon.x) * edge * opacity)
    },
  )
}
