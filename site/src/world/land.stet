// The shape of the archipelago. The huts are placed by the same function that draws the coast.
import random { Rng }
import shading { Vec2, noise, smoothstep, vec2 }
import ../rules/islanders { Place, horizon }
import ../rules/network { Patch }

pub const map_width = 22_000
pub const map_height = 16_000
pub const map_size = vec2(map_width, map_height)

const island_count = 44
const narrowest_strait: F32 = 300

// An island is a disk until `inland` bends it. An atoll has a lagoon in its middle.
pub data Island { center: Vec2, radius: F32, is_atoll: Bool }

// `drift` picks the part of the noise that bends these coasts.
pub data Land { islands: List<Island>, drift: Vec2 }

pub fn point_of(place: Place) -> Vec2 { vec2(F32(place.x), F32(place.y)) }

pub fn place_at(point: Vec2) -> Place {
  Place {
    x: point.x.to_int_clamped(-horizon, horizon),
    y: point.y.to_int_clamped(-horizon, horizon),
  }
}

// A patch that covers every place within this many meters of a point, in spite of rounding.
pub fn patch_around(point: Vec2, meters: F32) -> Patch {
  Patch { center: place_at(point), radius: (meters + 3).to_int_clamped(0, horizon) }
}

// The largest islands go first, and smaller ones fill the gaps between them.
pub fn Land.new(edit rng: Rng) -> Land {
  var islands = List<Island>()
  for k in 0..island_count {
    radius = 2_080 / (1 + F32(k) / 5).pow(0.7)
    center = find_room(islands, radius, edit rng) else continue
    islands.push(Island { center, radius, is_atoll: k == 2 or k == 7 })
  }

  Land { islands, drift: random_point(edit rng) * 100 }
}

fn random_point(edit rng: Rng) -> Vec2 {
  (x, y) = rng.float32_pair()
  vec2(x, y)
}

// Of many random spots in open water, the one that's nearest the middle of the map.
fn find_room(islands: [Island], radius: F32, edit rng: Rng) -> Vec2? {
  margin = radius + 1_400
  var spots = List<Vec2>()
  for _ in 0..900 {
    spot = random_point(edit rng) * (map_size - 2 * margin) + margin
    is_clear = islands.all(
      other => (spot - other.center).length() > radius + other.radius + narrowest_strait
    )
    if is_clear { spots.push(spot) }
  }

  spots.min_by(spot => ((spot - map_size / 2) * vec2(1, 1.5)).length().to_int_clamped())
}

// Roughly how many meters inland a point is. It's negative at sea.
pub fn inland(islands: [Island], drift: Vec2, point: Vec2) -> F32 {
  bent = point + swirl(point / 2_500 + drift) * 1_900 + swirl(point / 800 + drift) * 640
  var most: F32 = -9_000
  for island in islands {
    from_center = (bent - island.center).length()
    from_lagoon = if island.is_atoll { from_center - island.radius * 0.42 } else { island.radius }
    most = max(most, min(island.radius - from_center, from_lagoon))
  }

  bays = smoothstep(0.5, 0.95, noise(bent / 1_050 - drift)) * 520
  most - bays + (noise(bent / 430 + drift) - 0.5) * 170 + (noise(point / 190) - 0.5) * 70
}

fn swirl(at: Vec2) -> Vec2 { vec2(noise(at), noise(at + 37.3)) - 0.5 }

pub fn Land.height_at(self, place: Place) -> F32 { inland(@islands, @drift, point_of(place)) }
