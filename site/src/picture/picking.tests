import random
import shading { direction, vec2 }
import ../rules/villages { Villager, street }
import ../viewport { Viewport }
import ./heaps { Heaps }

test "the nearest coconut is picked, unless it's too far away" {
  var post = Post(street(9))
  (_, second) = (post.send(1, 9), post.send(2, 9))
  expect coconut_at(post, none, scene_at(post, 1), vec2(160, 0), 100) == second
  expect coconut_at(post, none, scene_at(post, 1), vec2(160, 0), 30) is none
}

test "a near miss is measured from the outer coconuts, even in the largest heap" {
  var post = Post(street(3))
  for _ in 0..20_000 { _ = post.send(3, 50) }
  for _ in 0..15 { _ = post.tick() }

  // A pixel is a meter, and the middles of the outermost coconuts are 165.5 m from the porch.
  (scene, porch) = (scene_at(post, 1), vec2(300, 0))
  expect coconut_at(post, none, scene, porch, 26) == 1
  expect coconut_at(post, none, scene, porch + vec2(0, 190), 26) is some(number) and number > 19_000
  expect coconut_at(post, none, scene, porch + vec2(0, 192), 26) is none
}

type Batch = Int where 1 <= it <= 80
type Event = send(Villager, Villager, Batch) | befriend(Villager, Villager) | follow(u8) | wait(u8)
type Events = List<Event> where it.size <= 12

// From the closest zoom on a huge screen to the farthest on a phone.
type DecimetersPerPixel = Int where 2 <= it <= 1_000

fn scene_at(post: Post, pixel: F32) -> Scene {
  Scene { ..Scene(Viewport.around(post.network.homes), post.now), pixel }
}

// What someone who clicks here means, among nuts that are listed from the bottom up.
fn meant(drawn: [Nut], scene: Scene, point: Vec2) -> Nut? {
  var showing: Nut? = none, nearest: Nut? = none, least = 26 * scene.pixel
  for nut in drawn {
    distance = (nut.center(scene) - point).length()
    if distance <= nut.radius(scene) { showing = nut }
    if distance <= least { (nearest, least) = (nut, distance) }
  }

  if showing is none { nearest } else { showing }
}

test "a click picks the coconut that shows there, or else the nearest" (
  events: Events,
  scale: DecimetersPerPixel,
  seed: Int,
) {
  var post = Post(street(3)), kept = Heaps(), followed: Journey? = none, rng = random.new(seed)
  for event in events {
    var ticks = 15
    match event {
      :send(from, to, count) => for _ in 0..count { _ = post.send(from.id(), to.id()) }
      :befriend(a, b) => post.rewire((edit network) => { _ = network.befriend(a.id(), b.id()) })
      :follow(k) => followed = Journey.of(post, k % (post.painted + 1))
      :wait(longer) => ticks += longer
    }

    for _ in 0..ticks {
      arrivals = post.tick()
      if edit followed is some(journey) { journey.catch_up(post, arrivals) }
    }

    kept.catch_up(post)
  }

  // The heaps are read back from the buffer that the shaders are given.
  scene = scene_at(post, F32(scale) / 10)
  var drawn = kept.buffer.items() + post.traveling.map(parcel => Nut.traveling(parcel, post.now))
  if followed is some(journey) { drawn.push(spotlight.nut_of(journey, scene, post.now)) }

  for nut in drawn {
    for spread in [0, nut.radius(scene), nut.radius(scene) + 50 * scene.pixel] {
      (turn, stretch) = rng.float32_pair()
      point = nut.center(scene) + direction(turn * 6.3) * stretch * spread
      picked = coconut_at(post, followed, scene, point, 26)
      expect picked == meant(drawn, scene, point)?.number
    }
  }
}
