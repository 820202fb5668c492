import random as seeded
import ../brush { patch_at }
import ../rules/network { Patch }
import ../viewport { Viewport }
import ../world/land { place_at }
import ../world/world { World }
import ./picking { islander_at }

// Whether the shader paints this hut's roof or porch at a point. A quirk of 0 leaves out the palm.
fn shows_at(islander: Islander, scene: Scene, point: Vec2) -> Bool {
  homestead(scene, Hut.of(islander).on_plan(point), 0).a > 0.75
}

test "wherever a hut is drawn on top, a click picks it and a brush touches it, at any zoom" {
  set_time_limit(10m)
  (world, meters_per_pixel) = (World(1), F32(each(0.2, 0.7, 2.0, 25.0, 100.0)))
  network = world.post.network
  sharp = Scene { ..Scene(Viewport.around(network.homes), 0), pixel: 0.001 }
  var rng = seeded.new(1), tried = 0
  for home in network.homes {
    nearby = world.huts.within(Patch { center: home, radius: 120 })
    for _ in 0..12 {
      (x, y) = rng.float32_pair()
      point = point_of(home) + (vec2(x, y) - 0.5) * 90

      // Someone who's standing by their porch isn't part of the hut.
      if nearby.any(one => (Hut.of(one).on_plan(point) - vec2(-14, 9)).length() < 7) { continue }
      top = nearby.filter(one => shows_at(one, sharp, point)).max_by(one => one.id) else continue
      expect islander_at(world.huts, point, 26 * meters_per_pixel) == top
      expect patch_at(point, meters_per_pixel).covers(top.home)
      tried += 1
    }
  }

  expect tried > 20_000
}
