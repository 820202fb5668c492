// Which coconut or hut a click picks, compared with what's drawn there.
import shading { Vec2, direction, vec2 }
import test_tabs { TestColor, css, wait }
import extra/gestures { Motion }
import ./picture/coconuts { Nut }
import ./picture/heaps
import ./picture/scene { Scene }
import ./picture/spotlight
import ./presses { click }
import ./readouts { followed, number_in }
import ./session { first_seed }
import ./visits { Visit, brightness, quiet_porch, resized, visit, wait_for_ranking }
import ./world/flights
import ./world/land
import ./world/landmarks { home_of, kinimu }
import ./world/names { name_of }
import ./world/world { World }

with test_tabs

// The middle of the kth coconut to land on a porch, in its own radii from the porch. It's worked
// out apart from the picture's code, so that a slip there can't move both.
fn place_in_heap(k: Int) -> Vec2 { direction(F32(k) * 2.39996) * F32(k).sqrt().sqrt() * 1.25 }

fn heaped_radius(page: Visit) -> F32 { (page.viewport.meters_per_pixel() * 3.1 + 10) * 0.85 }

test "each of the five coconuts on Kinimu's porch opens its own story" {
  set_time_limit(10m)
  world = World(first_seed)
  porch = home_of(world, kinimu)
  var page = visit(world), opened = List<Int?>()
  page.zoom_in(porch)
  for k in 0..5 {
    page.click(porch + place_in_heap(k) * heaped_radius(page))
    opened.push(followed(page.tab))
    page.tab.click("Let it go")
  }

  expect opened == [13, 226, 196, 301, 261]

  // A finger does the same. The followed coconut is then drawn large, over coconut 13.
  page.click(porch + place_in_heap(1) * heaped_radius(page), way: :finger)
  expect followed(page.tab) == 226
  page.click(porch)
  expect followed(page.tab) == 226
}

test "close up, a heap shows its count, which takes no clicks and keeps up with the post" {
  set_time_limit(10m)
  var world = World(first_seed)
  porch = home_of(world, kinimu)
  var page = visit(world)
  tab = page.tab
  page.zoom_in(porch)
  box = tab.bounding_box(css(".tags b", text: "5"))
  (x, y) = page.pixel_of(porch)
  expect (box.x + box.width / 2.0 - x).abs() < 1.0 and (box.y + box.height + 20.0 - y).abs() < 1.0

  click(tab, :mouse, vec2(F32(x), F32(y - 25.0)))
  expect followed(tab) is not none and tab.has_text(css(".standing"), "Kinimu's porch")

  visits.play(tab, 20s)
  for _ in 0..20 * 60 { world.tick() }
  count = world.post.stranded.count(coconut => coconut.holder().id == kinimu)
  expect count > 5 and tab.texts(css(".tags b")).has("{count}")

  tab.click("Zoom out")
  expect tab.count(css(".tags b")) == 0
}

// Two spots on the middle line of a nut's band of paint.
fn band_of(nut: Nut, scene: Scene) -> List<Vec2> {
  [vec2(-0.25, 0.32), vec2(0.25, 0.32)].map(
    spot => nut.center(scene) + spot.rotate(direction(-nut.turn)) * nut.radius(scene)
  )
}

// A color's direction on the color wheel.
fn hue_of(color: TestColor) -> Vec2 {
  vec2(F32(2 * color.r - color.g - color.b), F32(color.g - color.b) * 1.73).normalize_or_zero()
}

test "a click on a band of paint in a heap follows a coconut in that paint" {
  set_time_limit(10m)
  var world = World(first_seed)
  porch = home_of(world, kinimu)
  var page = visit(world)
  page.zoom_in(porch)
  page.look()
  scene = Scene(page.viewport, world.post.now)

  // The end of a band that's farther from the porch is clear of the other coconuts.
  heap = heaps.nuts_of(world.post).filter(nut => nut.at == porch)
  spots = heap.filter_map(
    nut => band_of(nut, scene).max_by(spot => (spot - porch).length().to_int_clamped())
  )
  paints = spots.map(spot => page.color_at(spot))
  expect spots.size == 5
  for k, spot in spots {
    page.click(spot)
    page.look()
    world.follow(followed(page.tab))
    journey = world.followed else panic("none is followed")
    band = band_of(spotlight.nut_of(journey, scene, world.post.now), scene)
    expect hue_of(page.color_at(band[0])).dot(hue_of(paints[k])) > 0.97
    page.tab.click("Let it go")
  }
}

test "after ten minutes, a click near the rim of Kinimu's heap follows the coconut on top" {
  set_time_limit(10m)
  var world = World(first_seed)
  var page = visit(world)
  page.tab.set_frame_rate(4)
  page.tab.click("Fast forward")
  wait(150s)
  page.tab.click("Pause")
  for _ in 0..10 * 60 * 60 { world.tick() }
  heap = world.post.stranded.filter(coconut => coconut.holder().id == kinimu)
  expect heap.size == 231 and number_in(page.tab, ".stranded b") == 2_446

  porch = flights.porch_of(heap[0])
  page.zoom_in(porch)
  north = vec2(0, -30) * page.viewport.meters_per_pixel()
  on_top = List.filled_by(heap.size, place_in_heap)
      .find_where(place => (place - north / heaped_radius(page)).length() < 1)
    else panic("none is drawn there")
  page.click(porch + north)
  expect followed(page.tab) == heap[on_top].number and followed(page.tab) != 13
  expect page.tab.has_text(css(".standing"), "Stuck on Kinimu's porch")
}

test "pointing at a hut shows whom it knows, and a coconut sent to one of them takes one handover" {
  set_time_limit(10m)
  world = World(first_seed)
  var page = visit(world)
  tab = page.tab
  tie = world.post.network.friendships().first_where(tie => tie.reach == :enormous)
    else panic("there's none")
  (name, arc) = (name_of(tie.from.id), flights.Arc.between(tie.from, tie.to))
  page.point_at(arc.from)
  expect tab.has_text(css(".hint"), "{name} knows 6 neighbors and 1 faraway friend.")

  tab.click("Send")
  page.click(arc.from)
  page.look()
  expect tab.has_text(css(".hint"), "{name} has painted a coconut.")
  expect brightness(page.color_at(arc.from)) > 600 and page.color_at(arc.point(0.95)).b > 190

  page.click(arc.to)
  tab.click("Fast forward")
  wait(600ms)
  expect tab.texts(css(".standing")) == ["Delivered to {name_of(tie.to.id)}."]
  expect tab.texts(css(".comparison p")) == ["1 handover in all", "1 in the shortest chain"]
  expect tab.texts(css(".moral")) == ["Nobody with a map could have done better."]

  // It's still drawn on its addressee's porch, so a click on it keeps its story open.
  tab.click("Follow")
  page.click(arc.to)
  expect tab.texts(css(".standing")) == ["Delivered to {name_of(tie.to.id)}."]
}

test "close up on a large screen, a hut's roof can be pointed at, sent from and brushed" {
  set_time_limit(10m)
  world = World(first_seed)
  tab = visit(world).tab
  var page = resized(tab, world, 1_920, 1_000)
  porch = quiet_porch(world)
  name = name_of(world.post.network.homes.map(land.point_of).find(porch) else panic("it's a home"))
  page.zoom_in(porch)
  tab.click("Zoom in")
  middle = page.viewport.size / 2
  page.viewport.follow(Motion { x: F64(middle.x), y: F64(middle.y), scale: 2.0 })

  roof = porch - vec2(0, 29)
  page.look()
  straw = page.color_at(roof)
  expect straw.r > straw.g > straw.b and straw.r > 110

  page.point_at(roof)
  expect tab.has_text(css(".hint"), "{name} knows 6 neighbors")
  tab.click("Send")
  page.click(roof)
  expect tab.has_text(css(".hint"), "{name} has painted a coconut.")
  tab.click("Short")
  page.click(roof)
  wait_for_ranking()
  expect tab.texts(css(".current .legend .short")) == ["55"]
}
