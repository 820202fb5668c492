// What a brush or the eraser touches.
import shading { Vec2 }
import ./picture/huts
import ./rules/network { Patch }
import ./world/land { patch_around }

const brush_pixels: F32 = 34

// A moving brush dabs each time it's this far from its last dab.
const dab_pixels = brush_pixels / 2

// Patches that are this close leave gaps of under a pixel along the sides of a track.
const patch_pixels: F32 = 12

// It touches a hut by the porch, so close up it grows, until it reaches that from the roof.
pub fn patch_at(point: Vec2, meters_per_pixel: F32) -> Patch {
  patch_around(point, max(brush_pixels * meters_per_pixel, huts.extent))
}

// The way that a brush has gone over the map since it was pressed. Each dab works on the whole
// swath that it has passed over since the one before, so nothing is missed, however seldom it dabs.
pub type Track {
  tip: Vec2,
  since_dab: Vec2 = Vec2.zero(),
  meters_per_pixel: F32,
  swath: List<Patch>,
  dabs: List<List<Patch>> = [],
}

pub fn Track.new(point: Vec2, meters_per_pixel: F32) -> Track {
  swath: List<Patch> = [patch_at(point, meters_per_pixel)]
  Track { tip: point, meters_per_pixel, swath }
}

// The pointer moves straight to a point, and the brush dabs on the way. A slow page hears of the
// pointer seldom, so that may be far off.
pub fn Track.extend(edit self, point: Vec2) {
  spacing_squared = (dab_pixels * @meters_per_pixel).powi(2)
  while (@since_dab + (point - @tip)).length_squared() > spacing_squared {
    // The next dab is where the pointer leaves the circle round the last one.
    heading = (point - @tip).normalize_or_zero()
    (ahead, room) = (@since_dab.dot(heading), spacing_squared - @since_dab.length_squared())
    @sweep_to(@tip + heading * ((ahead * ahead + room).sqrt() - ahead))
    @dab()
  }

  @since_dab += point - @tip
  @sweep_to(point)
}

// The view moves, and leaves this point under the pointer. That brings the next dab no nearer, so
// a click is still one dab while the view drifts after a coconut.
pub fn Track.follow_view(edit self, point: Vec2, meters_per_pixel: F32) {
  if meters_per_pixel == @meters_per_pixel { return @sweep_to(point) }

  // A zoom may put the brush somewhere else, but it doesn't pass over what's between.
  (@tip, @since_dab, @meters_per_pixel) = (point, Vec2.zero(), meters_per_pixel)
  @swath.push(patch_at(point, meters_per_pixel))
}

fn Track.sweep_to(edit self, point: Vec2) {
  way = point - @tip
  count = (way.length() / (patch_pixels * @meters_per_pixel)).ceil().to_int_clamped()
  for left in reverse 0..count {
    @swath.push(patch_at(point - way * F32(left) / F32(count), @meters_per_pixel))
  }

  @tip = point
}

// Whether it has passed over anything that isn't in a dab that has been taken.
pub fn Track.has_moved(self) -> Bool { @swath.size > 1 or not @dabs.is_empty() }

pub fn Track.dab(edit self) {
  @dabs.push(replace(edit @swath, [patch_at(@tip, @meters_per_pixel)]))
  @since_dab = Vec2.zero()
}

// The swath of each dab since the last call.
pub fn Track.take_dabs(edit self) -> List<List<Patch>> { replace(edit @dabs, []) }
