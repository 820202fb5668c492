// A followed coconut's story, as the page shows it.
import shading { vec2 }
import test_tabs { becomes_true, css, role }
import ./readouts { followed, number_in }
import ./rules/chains { shortest_chain }
import ./session { first_seed }
import ./visits { Visit, brightness, is_red, is_tinted, lone_stranded_coconut, visit }
import ./world/flights
import ./world/land
import ./world/landmarks { fanohi, home_of, kala }
import ./world/names { name_of }
import ./world/world { World }

with test_tabs

test "clicking a stranded coconut shows its story, and clicking the sea lets it go" {
  set_time_limit(10m)
  world = World(first_seed)
  page = visit(world)
  coconut = lone_stranded_coconut(world)
  page.click(flights.porch_of(coconut))
  (from, to) = (coconut.sender.id, coconut.addressee.id)
  chain =
    shortest_chain(world.post.network, coconut.edition, from, to) else panic("there's no chain")
  expect page.tab.texts(css("h2"))
    == ["Coconut {coconut.number}, from {name_of(from)} to {name_of(to)}"]
  expect page.tab.has_text(css(".standing"), "Stuck on {name_of(coconut.holder().id)}'s porch")
  expect page.tab.texts(css(".comparison p"))
    == ["{coconut.handovers.size} handovers so far", "{chain.size - 1} in the shortest chain"]
  expect page.tab.count(css(".descent line")) == coconut.handovers.size + chain.size - 1

  page.look()
  for k, handover in coconut.handovers[..5] {
    halfway = flights.Arc.between(coconut.holder_after(k), handover.who).point(0.5)
    expect brightness(page.color_at(halfway)) > 480
      and is_tinted(page.color_at(halfway), handover.reach)
  }

  // The journey covers the chain where the two go the same way.
  stops = chain.map(id => page.color_at(home_of(world, id)))
  expect stops.count(color => color.b > 240 and color.r < 120) * 2 > stops.size
  beacon = land.point_of(coconut.addressee.home) + vec2(0, 11) * page.viewport.meters_per_pixel()
  expect page.color_at(beacon).g > 240

  // The other heaps are dimmed, so only the followed coconut's rim is bright red.
  porch = flights.porch_of(coconut)
  expect List.filled_by(15, k => page.color_at(porch + vec2(F32(k) * 25, 0))).any(is_red)

  page.click(page.viewport.on_map(vec2(10, 100)))
  expect page.tab.count(css("h2")) == 0
}

// Clicks Fanohi's porch, reads the story that opens, and clicks the sea to let the coconut go.
fn story_at_fanohis(page: Visit, world: World) -> List<Text> {
  page.tab.click("Follow")
  page.click(home_of(world, fanohi))
  story = page.tab.texts(css("h2, .standing, .comparison p, .moral"))
  page.click(page.viewport.on_map(vec2(10, 100)))
  expect followed(page.tab) is none
  story
}

test "a recipe keeps in the shortest chain the friendships that never left the map" {
  set_time_limit(10m)
  world = World(first_seed)
  page = visit(world)
  first = story_at_fanohis(page, world)
  expect first[0] == "Coconut 29, from Noluvi to Lanami"
  expect first[2..4] == ["2 handovers so far", "21 in the shortest chain"]
  expect first[4]
    == "The shortest chain has 9 steps away from the address, which no islander would take."

  page.tab.click(role(:button, "A few of each"))
  expect story_at_fanohis(page, world) == first

  page.tab.click("Short")
  page.click(home_of(world, kala))
  page.tab.click(role(:button, "A few of each"))
  brushed = story_at_fanohis(page, world)
  expect brushed[..4] == first[..4]
  expect brushed[4].starts_with("Friendships changed after it set out.")

  page.tab.click(role(:button, "Neighbors only"))
  page.tab.click(role(:button, "A few of each"))
  expect story_at_fanohis(page, world) == first[..3] + ["50 in the shortest chain", brushed[4]]
}

test "a new coconut is followed all the way to its address" {
  set_time_limit(10m)
  tab = visit(World(first_seed)).tab
  tab.click("One coconut")
  tab.click("Follow a new coconut")
  expect number_in(tab, ".actual b") == 0

  tab.click("Fast forward")
  tab.set_frame_rate(4)
  expect becomes_true(20s, () => tab.has_text(css(".standing"), "Delivered to"))
  expect number_in(tab, ".actual b") >= number_in(tab, ".shortest b") > 0
}
