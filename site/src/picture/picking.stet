// Which coconut or hut a click is meant for.
import shading { Vec2 }
import ../rules/islanders { Islander, horizon }
import ../rules/network { Patch }
import ../rules/post { Post }
import ../world/hut_index { HutIndex }
import ../world/journey { Journey }
import ../world/land { place_at }
import ./coconuts { Nut }
import ./heaps
import ./scene { Scene }
import ./spotlight

// The number of the coconut that's on top at a point. Failing that, it's the one whose middle is
// nearest, if that's within `pixels`.
pub fn coconut_at(post: Post, followed: Journey?, scene: Scene, point: Vec2, pixels: F32) -> Int? {
  var nearest: Int? = none, least = pixels * scene.pixel
  for nut in reverse nuts_drawn(post, followed, scene) {
    distance = (nut.center(scene) - point).length()
    if distance <= nut.radius(scene) { return nut.number }
    if distance < least { (nearest, least) = (nut.number, distance) }
  }

  nearest
}

// These are in the order in which Picture.draw draws them, so later ones cover earlier ones.
fn nuts_drawn(post: Post, followed: Journey?, scene: Scene) -> List<Nut> {
  var nuts = heaps.nuts_of(post) + post.traveling.map(parcel => Nut.traveling(parcel, post.now))
  if followed is some(journey) { nuts.push(spotlight.nut_of(journey, scene, post.now)) }
  nuts
}

pub fn islander_at(index: HutIndex, point: Vec2, meters: F32) -> Islander? {
  index.nearest(Patch { center: place_at(point), radius: meters.to_int_clamped(0, horizon) })
}
