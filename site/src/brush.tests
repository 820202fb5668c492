import math { tau }
import shading { direction, vec2 }
import ./rules/network { covers }
import ./world/land { place_at, point_of }

// How far the pointer goes between two of the browser's reports, in pixels.
type Hop = Int where -600 <= it <= 600
type Hops = List<(Hop, Hop)> where it.size <= 20

// The dabs of a stroke through these pixels. A pixel is 10 m.
fn dabs_through(pixels: [Vec2]) -> List<List<Patch>> {
  var track = Track(pixels[0] * 10, 10)
  for pixel in pixels { track.extend(pixel * 10) }
  track.dab()
  track.take_dabs()
}

// How many pixels a patch's middle is from a pixel. All that's past the horizon counts as on it.
fn pixels_between(patch: Patch, pixel: Vec2) -> F32 {
  (point_of(patch.center) - point_of(place_at(pixel * 10))).length() / 10
}

fn expect_track_covered(hops: [(Hop, Hop)]) {
  var stops: List<Vec2> = [Vec2.zero()], path: List<Vec2> = [Vec2.zero()]
  for (dx, dy) in hops {
    (from, hop) = (stops[stops.size - 1], vec2(F32(dx), F32(dy)))
    stops.push(from + hop)
    for k in 1..=30 { path.push(from + hop * F32(k) / 30) }
  }

  patches = dabs_through(stops).flat_map(swath => swath)
  for pixel in path {
    nearby = patches.filter(patch => pixels_between(patch, pixel) < 68)
    for k in 0..12 {
      expect covers(nearby, place_at((pixel + direction(F32(k) / 12 * tau) * 33) * 10))
    }
  }

  for pixel in stops { expect patches.has(patch_at(pixel * 10, 10)) }
  for patch in patches {
    expect patch.radius == 343
    expect path.any(pixel => pixels_between(patch, pixel) < 15)
  }
}

test "a stroke touches all that it passes over, however seldom the pointer is reported" (
  hops: Hops,
) {
  set_time_limit(2m)
  expect_track_covered(hops)
}

test "a stroke can run on past the horizon" { expect_track_covered(List.filled(20, (-521, 0))) }

test "a brush dabs every 17 pixels, however often the pointer is reported, and where it's let go" {
  step = each(1, 5, 8, 40, 160)
  expect dabs_through(List.filled_by(160 / step + 1, k => vec2(F32(k * step), 0))).size == 10
}

test "a pointer that trembles within 16 pixels of where it was pressed dabs once" {
  expect dabs_through([Vec2.zero()] + List.filled_by(50, k => direction(F32(k * k)) * 16)).size == 1
}

test "a click is one dab, on all that the view has moved under it" {
  var track = Track(Vec2.zero(), 10)
  track.follow_view(vec2(5_000, 0), 10)
  track.extend(vec2(5_160, 0))
  track.dab()
  dabs = track.take_dabs()
  expect dabs.size == 1
  for x in 0..=5_160 { expect covers(dabs[0], place_at(vec2(F32(x), 330))) }
}

test "a zoom that moves the brush touches nothing on the way" {
  var track = Track(Vec2.zero(), 10)
  track.follow_view(vec2(5_000, 0), 20)
  track.dab()
  expect track.take_dabs() == [[patch_at(Vec2.zero(), 10), patch_at(vec2(5_000, 0), 20)]]
}
