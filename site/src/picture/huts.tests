import random as seeded
import ../brush { patch_at }
import ../rules/network { Patch }
import ../rules/villages { strangers }
import ../viewport { Viewport }
import ../world/hut_index { HutIndex }
import ../world/world { World }
import ./picking { islander_at }

// Whether the shader paints this hut's roof or porch at a point. A quirk of 0 leaves out the palm.
fn shows_at(islander: Islander, scene: Scene, point: Vec2) -> Bool {
  homestead(scene, Hut.of(islander).on_plan(point), 0).a > 0.75
}

test "wherever a hut is drawn on top, a click picks it and a brush touches it, at any zoom" {
  set_time_limit(10m)
  (world, meters_per_pixel) = (World(1), F32(each(0.2, 0.7, 2.0, 25.0, 100.0)))
  network = world.post.network
  sharp = Scene { ..Scene(Viewport.around(network.homes), 0), pixel: 0.001 }
  var rng = seeded.new(1), tried = 0
  for home in network.homes {
    nearby = world.huts.within(Patch { center: home, radius: 120 })
    for _ in 0..12 {
      (x, y) = rng.float32_pair()
      point = point_of(home) + (vec2(x, y) - 0.5) * 90

      // Someone who's standing by their porch isn't part of the hut.
      if nearby.any(one => (Hut.of(one).on_plan(point) - vec2(-14, 9)).length() < 7) { continue }
      top = nearby.filter(one => shows_at(one, sharp, point)).max_by(one => one.id) else continue
      expect islander_at(world.huts, point, 26 * meters_per_pixel) == top
      expect patch_at(point, meters_per_pixel).covers(top.home)
      tried += 1
    }
  }

  expect tried > 20_000
}

test "a near miss is measured from a hut's outline" {
  network = strangers()
  (index, porch) = (HutIndex(network.homes), point_of(network.homes[50]))

  // This hut is in the top row, and its roof ends 37 to 40 m north of it, however it's turned.
  expect islander_at(index, porch - vec2(0, 46), 10)?.id == 50
  expect islander_at(index, porch - vec2(0, 51), 10) is none
}
