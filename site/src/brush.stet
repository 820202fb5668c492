// What a brush or the eraser touches.
import shading { Vec2 }
import ./picture/huts
import ./rules/network { Patch }
import ./world/land { patch_around }

const brush_pixels: F32 = 34

// It touches a hut by the porch, so close up it grows, until it reaches that from the roof.
pub fn patch_at(point: Vec2, meters_per_pixel: F32) -> Patch {
  patch_around(point, max(brush_pixels * meters_per_pixel, huts.extent))
}

// Where a brush that last dabbed at one pixel dabs on its way to another. A slow page hears of the
// pointer seldom, so the two may be far apart.
pub fn dabs_between(dabbed: Vec2, pointer: Vec2) -> List<Vec2> {
  (way, spacing) = (pointer - dabbed, brush_pixels / 2)
  count = (way.length() / spacing).to_int_clamped()
  List.filled_by(count, k => dabbed + way.normalize_or_zero() * (F32(k + 1) * spacing))
}
