// What a brush or the eraser touches.
import shading { Vec2 }
import ./rules/islanders { horizon }
import ./rules/network { Patch }
import ./world/land { place_at }

pub const brush_pixels: F32 = 34

pub fn patch_at(point: Vec2, meters_per_pixel: F32) -> Patch {
  radius = brush_pixels * meters_per_pixel
  Patch { center: place_at(point), radius: radius.to_int_clamped(0, horizon) }
}
