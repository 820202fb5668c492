// Which coconut or hut a click is meant for.
import shading { Vec2 }
import ../rules/islanders { Islander }
import ../rules/post { Post }
import ../world/hut_index { HutIndex }
import ../world/journey { Journey }
import ../world/land { patch_around }
import ./coconuts { Nut }
import ./heaps
import ./huts { Hut }
import ./scene { Scene }
import ./spotlight

// The number of the coconut that's on top at a point. Failing that, it's the one whose middle is
// nearest, if that's within `pixels`.
pub fn coconut_at(post: Post, followed: Journey?, scene: Scene, point: Vec2, pixels: F32) -> Int? {
  var nearest: Int? = none, least = pixels * scene.pixel
  for nut in reverse nuts_drawn(post, followed, scene) {
    distance = (nut.center(scene) - point).length()
    if distance <= nut.radius(scene) { return nut.number }
    if distance < least { (nearest, least) = (nut.number, distance) }
  }

  nearest
}

// These are in the order in which Picture.draw draws them, so later ones cover earlier ones.
fn nuts_drawn(post: Post, followed: Journey?, scene: Scene) -> List<Nut> {
  var nuts = heaps.nuts_of(post) + post.traveling.map(parcel => Nut.traveling(parcel, post.now))
  if followed is some(journey) { nuts.push(spotlight.nut_of(journey, scene, post.now)) }
  nuts
}

// Whoever's hut is on top at a point. Failing that, it's the one whose outline is nearest, if
// that's within `meters`. Huts are drawn in the order of their ids.
pub fn islander_at(index: HutIndex, point: Vec2, meters: F32) -> Islander? {
  var nearby = index.within(patch_around(point, meters + huts.extent))
  nearby.sort_by(islander => islander.id)
  var nearest: Islander? = none, least = meters
  for islander in reverse nearby {
    distance = Hut.of(islander).distance_to(point)
    if distance <= 0 { return islander }
    if distance < least { (nearest, least) = (islander, distance) }
  }

  nearest
}
