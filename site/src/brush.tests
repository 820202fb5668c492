import shading { vec2 }
import ./world/land { place_at }

// How far the pointer goes between two of the browser's reports, in pixels.
type Hop = Int where -600 <= it <= 600
type Hops = List<(Hop, Hop)> where it.size <= 20

test "a stroke touches all that it passes over, however seldom the pointer is reported" (
  hops: Hops,
) {
  var path: List<Vec2> = [Vec2.zero()], dabs = List<Vec2>()
  for (dx, dy) in hops {
    (from, hop) = (path[path.size - 1], vec2(F32(dx), F32(dy)))
    dabs.append(dabs_between(dabs.last() else path[0], from + hop))
    for k in 1..=30 { path.push(from + hop * F32(k) / 30) }
  }

  // A stroke too short for a dab is a tap, or is held until the brush sprays.
  if dabs.is_empty() {
    expect path.all(pixel => pixel.length() < 18)
    return
  }

  // A pixel is 10 m.
  patches = dabs.map(pixel => patch_at(pixel * 10, 10))
  for pixel in path {
    expect patches.any(patch => patch.covers(place_at(pixel * 10)))
  }

  for dab in dabs { expect path.any(pixel => (pixel - dab).length() < 34) }
}
