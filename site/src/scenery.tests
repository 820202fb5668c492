// What the GPU draws: the islands, the coconuts and their trails, by day and by night.
import shading { direction, vec2 }
import test_tabs { TestColor, wait }
import ./readouts { number_in }
import ./rules/friends { Reach }
import ./session { first_seed }
import ./visits { Visit, brightness, is_clear_of_coconuts, is_red, is_tinted, quiet_porch, visit }
import ./world/flights
import ./world/land
import ./world/world { World }

with test_tabs

test "green islands stand in a blue sea, and close up each hut has a straw roof" {
  set_time_limit(10m)
  world = World(first_seed)
  porch = quiet_porch(world)
  var page = visit(world)
  page.look()
  (sea, island) =
    (page.color_at(page.viewport.on_map(vec2(5, 300))), page.color_at(porch + vec2(0, 40)))
  expect sea.b > sea.g > sea.r
  expect island.g > island.r and island.g > island.b

  page.zoom_in(porch)
  page.look()
  roof = page.color_at(porch - vec2(0, 26))
  expect roof.r > roof.g > roof.b and roof.r > 110
}

fn is_husk_or_paint(color: TestColor) -> Bool {
  color.r > max(color.g, 90) or brightness(color) > 300
}

test "traveling coconuts show where they are, and stranded ones have a red rim" {
  set_time_limit(10m)
  world = World(first_seed)
  var page = visit(world)
  page.look()
  for parcel in world.post.traveling[..20] {
    expect is_husk_or_paint(page.color_at(flights.position_of(parcel, world.post.now)))
  }

  // The heap is still there later, and the middle of it is a coconut and not the rim.
  heap = flights.porch_of(world.post.stranded[0])
  page.tab.click("Play")
  wait(3s)
  page.zoom_in(heap)
  page.look()
  across = List.filled_by(30, meters => page.color_at(heap - vec2(F32(meters), 0)))
  expect is_husk_or_paint(across[0]) and not is_red(across[0]) and across.any(is_red)
}

test "night darkens the land, and stranded coconuts still show" {
  set_time_limit(10m)
  world = World(first_seed)
  var page = visit(world)
  heap = flights.porch_of(world.post.stranded[0])
  page.zoom_in(heap)
  ground = List.filled_by(40, k => heap + direction(F32(k)) * 250)
  page.look()
  by_day = ground.sum(spot => brightness(page.color_at(spot)))

  page.tab.set_frame_rate(4)
  page.tab.click("Fast forward")
  wait(31s)
  page.tab.click("Pause")
  page.tab.set_frame_rate(60)
  wait(250ms)
  page.look()
  expect ground.sum(spot => brightness(page.color_at(spot))) * 4 < by_day * 3
  across = List.filled_by(60, meters => page.color_at(heap - vec2(F32(meters), 0)))
  expect is_husk_or_paint(across[0]) and not is_red(across[0]) and across.any(is_red)
}

test "trails have the color of their reach, and friendships and deliveries show" {
  set_time_limit(10m)
  world = World(first_seed)
  (page, now) = (visit(world), world.post.now)
  page.look()

  // Trails cross each other, so a few of these spots belong to another.
  for reach in Reach.all {
    spots = [20, 30]
      .flat_map(
        age => world.traces.flights
          .filter(flight => flight.reach == reach and 0 < flight.progress(now - age) < 1)
          .map(flight => flight.arc.point(flight.progress(now - age)))
      )
      .filter(spot => is_clear_of_coconuts(world, spot, 170))
    expect spots.count(spot => is_tinted(page.color_at(spot), reach)) * 2 > spots.size
  }

  // Open water has hardly any red in it, until a friendship crosses it.
  crossings = world.post.network.friendships()
    .filter(tie => tie.reach == :enormous)
    .map(tie => flights.Arc.between(tie.from, tie.to).point(0.5))
    .filter(spot => world.land.height_at(land.place_at(spot)) < world.shoreline - 150)
  expect crossings.count(spot => page.color_at(spot).r > 50) * 2 > crossings.size

  // A delivery is lime green, which sand and cream trails aren't.
  cheers = world.traces.cheers.filter(
    cheer => now - cheer.since < 12 and is_clear_of_coconuts(world, cheer.at, 170)
  )
  colors = cheers.map(cheer => page.color_at(cheer.at))
  expect not colors.is_empty()
    and colors.all(color => color.g > 130 and color.g > color.r > color.b)
}

// Whether the picture has sea at each spot of a grid that's well offshore, and land well inland.
fn shows_coasts(page: Visit, world: World) -> Bool {
  spots = List.filled_by(
    120,
    k => page.viewport.on_map(vec2(F32(k % 12) * 55 + 60, F32(k / 12) * 45 + 130)),
  )

  var seen = 0
  for spot in spots {
    (height, color) =
      (world.land.height_at(land.place_at(spot)) - world.shoreline, page.color_at(spot))

    // Neither sea nor forest has much red, so a spot that does is under a line or a coconut.
    if height.abs() < 250 or color.r > 60 { continue }
    if (color.b > color.g + 12) != (height < 0) { return false }
    seen += 1
  }

  seen > 50
}

test "new islands are drawn, and come back with their coconuts after the GPU is lost" {
  set_time_limit(10m)
  tab = visit(World(first_seed)).tab
  world = World(first_seed + 1)
  page = Visit.of(tab, world)
  tab.click("New islands")
  tab.set_gpu_drawing(true)
  tab.click("Sail")
  page.look()
  expect shows_coasts(page, world) and number_in(tab, ".painted b") == world.post.painted

  tab.press("n")
  tab.press("escape")
  tab.set_gpu_drawing(true)
  tab.lose_gpu(missing_for: 1s)
  wait(2s)
  page.look()
  expect shows_coasts(page, world) and number_in(tab, ".painted b") == world.post.painted + 1
}
