// These open the page on a GPU. To know where to look, they keep a twin of its world.
import shading { Vec2, direction, vec2 }
import test_tabs { BrowserTab, TestColor, becomes_true, css, open_tab, role, wait }
import extra/gestures { Motion }
import ./picture/coconuts { Nut }
import ./picture/heaps
import ./picture/scene { Scene }
import ./picture/spotlight
import ./presses { click, drag }
import ./readouts { number_in, rows }
import ./rules/chains { shortest_chain }
import ./rules/friends { Reach }
import ./session { first_seed }
import ./tools { Tool }
import ./visits {
  Visit, asks_at_reload, brightness, is_clear_of_coconuts, is_tinted, lone_stranded_coconut,
  quiet_porch, resized, visit, wait_for_ranking, wait_for_spray,
}
import ./world/flights
import ./world/land
import ./world/landmarks { fanohi, home_of, kala, kinimu }
import ./world/names { name_of }
import ./world/world { World }

with test_tabs

test "green islands stand in a blue sea, and close up each hut has a straw roof" {
  set_time_limit(10m)
  world = World(first_seed)
  porch = quiet_porch(world)
  var page = visit(world)
  page.look()
  (sea, island) =
    (page.color_at(page.viewport.on_map(vec2(5, 300))), page.color_at(porch + vec2(0, 40)))
  expect sea.b > sea.g > sea.r
  expect island.g > island.r and island.g > island.b

  page.zoom_in(porch)
  page.look()
  roof = page.color_at(porch - vec2(0, 26))
  expect roof.r > roof.g > roof.b and roof.r > 110
}

fn is_husk_or_paint(color: TestColor) -> Bool {
  color.r > max(color.g, 90) or brightness(color) > 300
}

fn is_red(color: TestColor) -> Bool { color.r > 220 and color.g < 120 and color.b < 110 }

test "traveling coconuts show where they are, and stranded ones have a red rim" {
  set_time_limit(10m)
  world = World(first_seed)
  var page = visit(world)
  page.look()
  for parcel in world.post.traveling[..20] {
    expect is_husk_or_paint(page.color_at(flights.position_of(parcel, world.post.now)))
  }

  // The heap is still there later, and the middle of it is a coconut and not the rim.
  heap = flights.porch_of(world.post.stranded[0])
  page.tab.click("Play")
  wait(3s)
  page.zoom_in(heap)
  page.look()
  across = List.filled_by(30, meters => page.color_at(heap - vec2(F32(meters), 0)))
  expect is_husk_or_paint(across[0]) and not is_red(across[0]) and across.any(is_red)
}

test "night darkens the land, and stranded coconuts still show" {
  set_time_limit(10m)
  world = World(first_seed)
  var page = visit(world)
  heap = flights.porch_of(world.post.stranded[0])
  page.zoom_in(heap)
  ground = List.filled_by(40, k => heap + direction(F32(k)) * 250)
  page.look()
  by_day = ground.sum(spot => brightness(page.color_at(spot)))

  page.tab.set_frame_rate(4)
  page.tab.click("Fast forward")
  wait(31s)
  page.tab.click("Pause")
  page.tab.set_frame_rate(60)
  wait(250ms)
  page.look()
  expect ground.sum(spot => brightness(page.color_at(spot))) * 4 < by_day * 3
  across = List.filled_by(60, meters => page.color_at(heap - vec2(F32(meters), 0)))
  expect is_husk_or_paint(across[0]) and not is_red(across[0]) and across.any(is_red)
}

test "trails have the color of their reach, and friendships and deliveries show" {
  set_time_limit(10m)
  world = World(first_seed)
  (page, now) = (visit(world), world.post.now)
  page.look()

  // Trails cross each other, so a few of these spots belong to another.
  for reach in Reach.all {
    spots = [20, 30]
      .flat_map(
        age => world.traces.flights
          .filter(flight => flight.reach == reach and 0 < flight.progress(now - age) < 1)
          .map(flight => flight.arc.point(flight.progress(now - age)))
      )
      .filter(spot => is_clear_of_coconuts(world, spot, 170))
    expect spots.count(spot => is_tinted(page.color_at(spot), reach)) * 2 > spots.size
  }

  // Open water has hardly any red in it, until a friendship crosses it.
  crossings = world.post.network.friendships()
    .filter(tie => tie.reach == :enormous)
    .map(tie => flights.Arc.between(tie.from, tie.to).point(0.5))
    .filter(spot => world.land.height_at(land.place_at(spot)) < world.shoreline - 150)
  expect crossings.count(spot => page.color_at(spot).r > 50) * 2 > crossings.size

  // A delivery is lime green, which sand and cream trails aren't.
  cheers = world.traces.cheers.filter(
    cheer => now - cheer.since < 12 and is_clear_of_coconuts(world, cheer.at, 170)
  )
  colors = cheers.map(cheer => page.color_at(cheer.at))
  expect not colors.is_empty()
    and colors.all(color => color.g > 130 and color.g > color.r > color.b)
}

test "the ledger adds up as the post runs, and stands still while it's paused" {
  set_time_limit(10m)
  world = World(first_seed)
  (tab, post) = (visit(world).tab, world.post)
  wait(1s)
  expect tab.texts(css(".ledger")) == [
    "{post.painted} painted = {post.traveling.size} on the way + {post.stranded.size} on porches + {post.delivered} delivered",
  ]

  tab.click("Fast forward")
  wait(2s)
  expect number_in(tab, ".delivered b") > post.delivered + 150
  expect number_in(tab, ".painted b")
    == number_in(tab, ".traveling b")
      + number_in(tab, ".stranded b")
      + number_in(tab, ".delivered b")
}

test "a browser with no GPU is told so" {
  expect open_tab("/").is_visible("These islands need a browser that has WebGPU.")
}

test "brushing a heap shows the brush and frees its coconuts" {
  set_time_limit(10m)
  world = World(first_seed)
  page = visit(world)
  heap = flights.porch_of(world.post.stranded[0])
  page.tab.click("Middling")
  page.hold(heap, 1s)
  freed = world.post.stranded.size - number_in(page.tab, ".stranded b")
  expect freed > 0 and number_in(page.tab, ".traveling b") == world.post.traveling.size + freed

  page.tab.point_at(css("canvas"), 60.0, 130.0)
  page.look()
  expect is_tinted(page.tab.color_at(css("canvas"), 26.0, 130.0), :middling)
  expect not is_tinted(page.tab.color_at(css("canvas"), 40.0, 130.0), :middling)
}

test "while it's paused, the heaps that a recipe frees come back with the old friendships" {
  set_time_limit(10m)
  tab = visit(World(first_seed)).tab
  stranded = number_in(tab, ".stranded b")
  tab.click(role(:button, "All middling"))
  expect number_in(tab, ".stranded b") < stranded
  tab.click(role(:button, "A few of each"))
  expect number_in(tab, ".stranded b") == stranded
}

test "after the enormous friendships have come and gone, Kala knows just the same six neighbors" {
  set_time_limit(10m)
  world = World(first_seed)
  page = visit(world)
  page.tab.click(role(:button, "All enormous"))
  page.tab.click(role(:button, "Neighbors only"))
  page.point_at(home_of(world, kala))
  expect page.tab.has_text(css(".hint"), "Kala knows 6 neighbors and nobody else.")
}

test "the notebook ranks the recipes that were tried" {
  set_time_limit(10m)
  tab = open_tab("/")
  tab.click(role(:button, "All short"))
  tab.click(role(:button, "All middling"))
  expect rows(tab) == [
    "All middling 3,000 20.7 96%",
    "All short 3,000 29.5 88%",
    "A few of each 50 50 50 43.4 87%",
    "Neighbors only 47.7 86%",
  ]
  expect tab.texts(css(".current b")) == ["All middling"]
}

test "brushing and erasing are measured as the student's own mix" {
  set_time_limit(10m)
  world = World(first_seed)
  page = visit(world)
  page.tab.click(role(:button, "Neighbors only"))
  page.tab.click("Enormous")
  page.click(quiet_porch(world))
  wait_for_ranking()
  expect page.tab.texts(css(".current b")) == ["Your mix 1"]
  expect page.tab.texts(css(".current .legend .enormous")) == ["5"]

  page.tab.click("Erase")
  page.click(quiet_porch(world))
  wait_for_ranking()
  expect page.tab.texts(css(".current")) == ["Your mix 1"]
}

test "a student who fills the map is told so, and the notebook shows 12,000" {
  set_time_limit(10m)
  world = World(first_seed)
  page = visit(world)
  page.tab.click(role(:button, "All short"))
  page.tab.click("Short")
  page.tab.set_frame_rate(1)
  page.hold(quiet_porch(world), 160s)
  expect page.tab.texts(css(".hint")) == ["There's no room for more friendships. Erase some first."]
  expect number_in(page.tab, ".current .legend .short") == 12_000
}

test "clicking a stranded coconut shows its story, and clicking the sea lets it go" {
  set_time_limit(10m)
  world = World(first_seed)
  page = visit(world)
  coconut = lone_stranded_coconut(world)
  page.click(flights.porch_of(coconut))
  (from, to) = (coconut.sender.id, coconut.addressee.id)
  chain =
    shortest_chain(world.post.network, coconut.edition, from, to) else panic("there's no chain")
  expect page.tab.texts(css("h2"))
    == ["Coconut {coconut.number}, from {name_of(from)} to {name_of(to)}"]
  expect page.tab.has_text(css(".standing"), "Stuck on {name_of(coconut.holder().id)}'s porch")
  expect page.tab.texts(css(".comparison p"))
    == ["{coconut.handovers.size} handovers so far", "{chain.size - 1} in the shortest chain"]
  expect page.tab.count(css(".descent line")) == coconut.handovers.size + chain.size - 1

  page.look()
  for k, handover in coconut.handovers[..5] {
    halfway = flights.Arc.between(coconut.holder_after(k), handover.who).point(0.5)
    expect brightness(page.color_at(halfway)) > 480
      and is_tinted(page.color_at(halfway), handover.reach)
  }

  // The journey covers the chain where the two go the same way.
  stops = chain.map(id => page.color_at(home_of(world, id)))
  expect stops.count(color => color.b > 240 and color.r < 120) * 2 > stops.size
  beacon = land.point_of(coconut.addressee.home) + vec2(0, 11) * page.viewport.meters_per_pixel()
  expect page.color_at(beacon).g > 240

  // The other heaps are dimmed, so only the followed coconut's rim is bright red.
  porch = flights.porch_of(coconut)
  expect List.filled_by(15, k => page.color_at(porch + vec2(F32(k) * 25, 0))).any(is_red)

  page.click(page.viewport.on_map(vec2(10, 100)))
  expect page.tab.count(css("h2")) == 0
}

// The number in the story's heading, if a coconut is being followed.
fn followed(tab: BrowserTab) -> Int? {
  (heading, _) = (try tab.texts(css("h2")).first()).cut_text(", from")
  heading.replace("Coconut ", "").replace(",", "").to_int()
}

// The middle of the kth coconut to land on a porch, in its own radii from the porch.
fn place_in_heap(k: Int) -> Vec2 { direction(F32(k) * 2.39996) * F32(k).sqrt().sqrt() * 1.25 }

fn heaped_radius(page: Visit) -> F32 { (page.viewport.meters_per_pixel() * 3.1 + 10) * 0.85 }

test "each of the five coconuts on Kinimu's porch opens its own story" {
  set_time_limit(10m)
  world = World(first_seed)
  porch = home_of(world, kinimu)
  var page = visit(world), opened = List<Int?>()
  page.zoom_in(porch)
  for k in 0..5 {
    page.click(porch + place_in_heap(k) * heaped_radius(page))
    opened.push(followed(page.tab))
    page.tab.click("Let it go")
  }

  expect opened == [13, 226, 196, 301, 261]

  // A finger does the same. The followed coconut is then drawn large, over coconut 13.
  page.click(porch + place_in_heap(1) * heaped_radius(page), way: :finger)
  expect followed(page.tab) == 226
  page.click(porch)
  expect followed(page.tab) == 226
}

test "close up, a heap shows its count, which takes no clicks and keeps up with the post" {
  set_time_limit(10m)
  var world = World(first_seed)
  porch = home_of(world, kinimu)
  var page = visit(world)
  tab = page.tab
  page.zoom_in(porch)
  box = tab.bounding_box(css(".tags b", text: "5"))
  (x, y) = page.pixel_of(porch)
  expect (box.x + box.width / 2.0 - x).abs() < 1.0 and (box.y + box.height + 20.0 - y).abs() < 1.0

  click(tab, :mouse, vec2(F32(x), F32(y - 25.0)))
  expect followed(tab) is not none and tab.has_text(css(".standing"), "Kinimu's porch")

  visits.play(tab, 20s)
  for _ in 0..20 * 60 { world.tick() }
  count = world.post.stranded.count(coconut => coconut.holder().id == kinimu)
  expect count > 5 and tab.texts(css(".tags b")).has("{count}")

  tab.click("Zoom out")
  expect tab.count(css(".tags b")) == 0
}

// Two spots on the middle line of a nut's band of paint.
fn band_of(nut: Nut, scene: Scene) -> List<Vec2> {
  [vec2(-0.25, 0.32), vec2(0.25, 0.32)].map(
    spot => nut.center(scene) + spot.rotate(direction(-nut.turn)) * nut.radius(scene)
  )
}

// A color's direction on the color wheel.
fn hue_of(color: TestColor) -> Vec2 {
  vec2(F32(2 * color.r - color.g - color.b), F32(color.g - color.b) * 1.73).normalize_or_zero()
}

test "a click on a band of paint in a heap follows a coconut in that paint" {
  set_time_limit(10m)
  var world = World(first_seed)
  porch = home_of(world, kinimu)
  var page = visit(world)
  page.zoom_in(porch)
  page.look()
  scene = Scene(page.viewport, world.post.now)

  // The end of a band that's farther from the porch is clear of the other coconuts.
  heap = heaps.nuts_of(world.post).filter(nut => nut.at == porch)
  spots = heap.filter_map(
    nut => band_of(nut, scene).max_by(spot => (spot - porch).length().to_int_clamped())
  )
  paints = spots.map(spot => page.color_at(spot))
  expect spots.size == 5
  for k, spot in spots {
    page.click(spot)
    page.look()
    world.follow(followed(page.tab))
    journey = world.followed else panic("none is followed")
    band = band_of(spotlight.nut_of(journey, scene, world.post.now), scene)
    expect hue_of(page.color_at(band[0])).dot(hue_of(paints[k])) > 0.97
    page.tab.click("Let it go")
  }
}

test "after ten minutes, a click near the rim of Kinimu's heap follows the coconut on top" {
  set_time_limit(10m)
  var world = World(first_seed)
  var page = visit(world)
  page.tab.set_frame_rate(4)
  page.tab.click("Fast forward")
  wait(150s)
  page.tab.click("Pause")
  for _ in 0..10 * 60 * 60 { world.tick() }
  heap = world.post.stranded.filter(coconut => coconut.holder().id == kinimu)
  expect heap.size == 231 and number_in(page.tab, ".stranded b") == 2_446

  porch = flights.porch_of(heap[0])
  page.zoom_in(porch)
  north = vec2(0, -30) * page.viewport.meters_per_pixel()
  on_top = List.filled_by(heap.size, place_in_heap)
      .find_where(place => (place - north / heaped_radius(page)).length() < 1)
    else panic("none is drawn there")
  page.click(porch + north)
  expect followed(page.tab) == heap[on_top].number and followed(page.tab) != 13
  expect page.tab.has_text(css(".standing"), "Stuck on Kinimu's porch")
}

// Clicks Fanohi's porch, reads the story that opens, and clicks the sea to let the coconut go.
fn story_at_fanohis(page: Visit, world: World) -> List<Text> {
  page.tab.click("Follow")
  page.click(home_of(world, fanohi))
  story = page.tab.texts(css("h2, .standing, .comparison p, .moral"))
  page.click(page.viewport.on_map(vec2(10, 100)))
  expect followed(page.tab) is none
  story
}

test "a recipe keeps in the shortest chain the friendships that never left the map" {
  set_time_limit(10m)
  world = World(first_seed)
  page = visit(world)
  first = story_at_fanohis(page, world)
  expect first[0] == "Coconut 29, from Noluvi to Lanami"
  expect first[2..4] == ["2 handovers so far", "21 in the shortest chain"]
  expect first[4]
    == "The shortest chain has 9 steps away from the address, which no islander would take."

  page.tab.click(role(:button, "A few of each"))
  expect story_at_fanohis(page, world) == first

  page.tab.click("Short")
  page.click(home_of(world, kala))
  page.tab.click(role(:button, "A few of each"))
  brushed = story_at_fanohis(page, world)
  expect brushed[..4] == first[..4]
  expect brushed[4].starts_with("Friendships changed after it set out.")

  page.tab.click(role(:button, "Neighbors only"))
  page.tab.click(role(:button, "A few of each"))
  expect story_at_fanohis(page, world) == first[..3] + ["50 in the shortest chain", brushed[4]]
}

test "a new coconut is followed all the way to its address" {
  set_time_limit(10m)
  tab = visit(World(first_seed)).tab
  tab.click("One coconut")
  tab.click("Follow a new coconut")
  expect number_in(tab, ".actual b") == 0

  tab.click("Fast forward")
  tab.set_frame_rate(4)
  expect becomes_true(20s, () => tab.has_text(css(".standing"), "Delivered to"))
  expect number_in(tab, ".actual b") >= number_in(tab, ".shortest b") > 0
}

test "pointing at a hut shows whom it knows, and a coconut sent to one of them takes one handover" {
  set_time_limit(10m)
  world = World(first_seed)
  var page = visit(world)
  tab = page.tab
  tie = world.post.network.friendships().first_where(tie => tie.reach == :enormous)
    else panic("there's none")
  (name, arc) = (name_of(tie.from.id), flights.Arc.between(tie.from, tie.to))
  page.point_at(arc.from)
  expect tab.has_text(css(".hint"), "{name} knows 6 neighbors and 1 faraway friend.")

  tab.click("Send")
  page.click(arc.from)
  page.look()
  expect tab.has_text(css(".hint"), "{name} has painted a coconut.")
  expect brightness(page.color_at(arc.from)) > 600 and page.color_at(arc.point(0.95)).b > 190

  page.click(arc.to)
  tab.click("Fast forward")
  wait(600ms)
  expect tab.texts(css(".standing")) == ["Delivered to {name_of(tie.to.id)}."]
  expect tab.texts(css(".comparison p")) == ["1 handover in all", "1 in the shortest chain"]
  expect tab.texts(css(".moral")) == ["Nobody with a map could have done better."]

  // It's still drawn on its addressee's porch, so a click on it keeps its story open.
  tab.click("Follow")
  page.click(arc.to)
  expect tab.texts(css(".standing")) == ["Delivered to {name_of(tie.to.id)}."]
}

test "close up on a large screen, a hut's roof can be pointed at, sent from and brushed" {
  set_time_limit(10m)
  world = World(first_seed)
  tab = visit(world).tab
  var page = resized(tab, world, 1_920, 1_000)
  porch = quiet_porch(world)
  name = name_of(world.post.network.homes.map(land.point_of).find(porch) else panic("it's a home"))
  page.zoom_in(porch)
  tab.click("Zoom in")
  middle = page.viewport.size / 2
  page.viewport.follow(Motion { x: F64(middle.x), y: F64(middle.y), scale: 2.0 })

  roof = porch - vec2(0, 29)
  page.look()
  straw = page.color_at(roof)
  expect straw.r > straw.g > straw.b and straw.r > 110

  page.point_at(roof)
  expect tab.has_text(css(".hint"), "{name} knows 6 neighbors")
  tab.click("Send")
  page.click(roof)
  expect tab.has_text(css(".hint"), "{name} has painted a coconut.")
  tab.click("Short")
  page.click(roof)
  wait_for_ranking()
  expect tab.texts(css(".current .legend .short")) == ["55"]
}

test "the keys that the help lists all work" {
  set_time_limit(10m)
  tab = open_tab("/")
  tab.click("How it works")
  expect tab.has_text(role(:dialog), "Pause or play")
  expect tab.texts(css("dialog dl"))[0].contains("Undo the latest stroke Ctrl Z")
  tab.click("Close")

  for key in ["4", "p", "n"] { tab.press(key) }
  expect tab.texts(css(".toolbar [aria-pressed=true]")) == ["Middling"]
  expect tab.attribute("Pause", "aria-pressed") == "true" and tab.count(css(".standing")) == 1
  tab.press("escape")
  expect tab.count(css(".standing")) == 0
}

// Whether the picture has sea at each spot of a grid that's well offshore, and land well inland.
fn shows_coasts(page: Visit, world: World) -> Bool {
  spots = List.filled_by(
    120,
    k => page.viewport.on_map(vec2(F32(k % 12) * 55 + 60, F32(k / 12) * 45 + 130)),
  )

  var seen = 0
  for spot in spots {
    (height, color) =
      (world.land.height_at(land.place_at(spot)) - world.shoreline, page.color_at(spot))

    // Neither sea nor forest has much red, so a spot that does is under a line or a coconut.
    if height.abs() < 250 or color.r > 60 { continue }
    if (color.b > color.g + 12) != (height < 0) { return false }
    seen += 1
  }

  seen > 50
}

test "new islands are drawn, and come back with their coconuts after the GPU is lost" {
  set_time_limit(10m)
  tab = visit(World(first_seed)).tab
  world = World(first_seed + 1)
  page = Visit.of(tab, world)
  tab.click("New islands")
  tab.set_gpu_drawing(true)
  tab.click("Sail")
  page.look()
  expect shows_coasts(page, world) and number_in(tab, ".painted b") == world.post.painted

  tab.press("n")
  tab.press("escape")
  tab.set_gpu_drawing(true)
  tab.lose_gpu(missing_for: 1s)
  wait(2s)
  page.look()
  expect shows_coasts(page, world) and number_in(tab, ".painted b") == world.post.painted + 1
}

test "the controls fit on a phone and a tablet, without covering each other" {
  set_time_limit(10m)
  tab = open_tab("/")
  for (width, height) in [(360, 740), (844, 390), (900, 700), (1_024, 768), (1_100, 700)] {
    tab.resize(width, height)
    stage = tab.bounding_box(css(".stage"))
    boxes = [css(".ledger"), css(".pace"), css(".toolbar .plate"), "Zoom in"].map(
      target => tab.bounding_box(target)
    )
    expect not tab.overflows_horizontally(css("html"))
      and not tab.overflows_horizontally(css("aside"))
    for k, box in boxes {
      expect box.x >= 0.0 and box.x + box.width <= stage.width
      expect not boxes[..k].any(other => other.overlaps(box))
    }
  }
}

test "on a phone, Undo is above the tools, which still share the whole width" {
  set_time_limit(10m)
  tab = open_tab("/")
  tab.resize(360, 740)
  (undo, tools) = (tab.bounding_box("Undo"), tab.bounding_boxes(css(".toolbar [aria-pressed]")))
  expect tools.size == 6 and tools.all(tool => tool.width > 53.0 and tool.height > 52.0)
  expect undo.height >= 32.0 and undo.y + undo.height <= tools[0].y and undo.x + undo.width < 360.0
  expect not undo.overlaps(tab.bounding_box(css(".room")))
}

test "with a brush in hand, the wheel and a pinch zoom, and one finger brushes" {
  set_time_limit(10m)
  (tab, canvas) = (visit(World(first_seed)).tab, css("canvas"))
  tab.click("Short")
  tab.scroll_by(canvas, 0.0, -200.0)
  expect tab.is_enabled("Zoom out")
  tab.click("Show all")
  expect tab.is_disabled("Zoom out")

  tab.finger_down(canvas, 340.0, 340.0)
  tab.finger_down(canvas, 400.0, 340.0, finger: 2)
  tab.finger_move(canvas, 460.0, 340.0, finger: 2)
  tab.finger_up(finger: 2)
  tab.finger_up()
  wait_for_ranking()
  expect tab.is_enabled("Zoom out") and tab.texts(css(".current b")) == ["A few of each"]

  drag(tab, :finger, vec2(340, 340), vec2(460, 340))
  wait_for_ranking()
  expect tab.texts(css(".current b")) == ["Your mix 1"]
  expect number_in(tab, ".current .legend .short") > 60
}

test "a quick stroke of the eraser ends the friendships that it passes over" {
  set_time_limit(10m)
  world = World(first_seed)
  page = visit(world)
  tie = world.post.network.friendships().first_where(tie => tie.reach == :enormous)
    else panic("there's none")
  (porch, sweep) = (land.point_of(tie.from.home), vec2(90, 0) * page.viewport.meters_per_pixel())
  page.tab.click("Erase")
  drag(page.tab, :mouse, page.pixel_near(porch - sweep), page.pixel_near(porch + sweep))

  page.tab.click("Follow")
  page.point_at(porch)
  expect page.tab.has_text(
    css(".hint"),
    "{name_of(tie.from.id)} knows 6 neighbors and nobody else.",
  )
}

// A pinch over the middle of the largest island, whose second finger lands late.
fn pinch(tab: BrowserTab, lag: Duration) {
  canvas = css("canvas")
  tab.finger_down(canvas, 340.0, 340.0)
  wait(lag)
  tab.finger_down(canvas, 400.0, 340.0, finger: 2)
  tab.finger_move(canvas, 420.0, 340.0, finger: 2)
  wait_for_spray()
  tab.finger_up(finger: 2)
  tab.finger_up()
  wait_for_ranking()
}

test "with any brush, a pinch whose fingers land within a quarter second only zooms" {
  set_time_limit(10m)
  tab = visit(World(first_seed)).tab
  tab.set_frame_rate(4)
  for tool in ["Erase", "Short", "Middling", "Enormous"] {
    tab.click(tool)
    for lag in [0ms, 100ms, 250ms] {
      pinch(tab, lag)
      expect tab.texts(css(".current b")) == ["A few of each"]
      tab.click("Show all")
    }
  }

  // A finger that stays alone does spray.
  tab.finger_down(css("canvas"), 340.0, 340.0)
  wait(1s)
  expect number_in(tab, ".current .legend .enormous") > 55
}

test "a student with only a keyboard can brush in friendships" {
  set_time_limit(10m)
  tab = visit(World(first_seed)).tab
  tab.focus(css("canvas"))
  for key in ["4", "shift+left", "enter"] { tab.press(key) }
  wait_for_ranking()
  expect tab.texts(css(".current")) == ["Your mix 1 50 55 50"]
}

fn readings(tab: BrowserTab) -> List<Text> { tab.texts(css(".ledger, .hint, .panel")) }

test "every tool does the same from the keyboard as it does with a mouse" {
  set_time_limit(40m)
  world = World(first_seed)
  (page, keyed) = (visit(world), visit(world).tab)
  (moused, middle) = (page.tab, page.viewport.size / 2)
  for tab in [moused, keyed] { tab.set_frame_rate(4) }

  // The cross starts in the middle of the canvas, and each press moves it 8 pixels.
  keyed.focus(css("canvas"))
  var x = F64(middle.x), y = F64(middle.y)
  for tool in Tool.all {
    for tab in [moused, keyed] {
      tab.press("escape")
      tab.press("{Int(tool) + 1}")
    }

    before = keyed.texts(css(".panel"))
    for (across, down, dx, dy) in [("left", "down", -24.0, 8.0), ("right", "up", 24.0, -8.0)] {
      for key in [across, across, across, down] { keyed.press("shift+{key}") }
      (x, y) = (x + dx, y + dy)
      moused.point_at(css("canvas"), x, y)
      expect readings(keyed) == readings(moused)

      keyed.press("enter")
      moused.pointer_down()
      moused.pointer_up()
      wait_for_ranking()
      expect readings(keyed) == readings(moused)
    }

    expect keyed.texts(css(".panel")) != before
  }
}

test "the cross shows where Enter will click, stays on the map, and gives way to the mouse" {
  set_time_limit(10m)
  page = visit(World(first_seed))
  tab = page.tab
  tab.click("Erase")
  tab.focus(css("canvas"))
  tab.press("enter")
  wait_for_ranking()
  expect tab.texts(css(".current b")) == ["A few of each"] and tab.is_visible(css(".steering"))
  box = tab.bounding_box(css(".cross"))
  expect (box.x + box.width / 2.0, box.y + box.height / 2.0) == (370.0, 350.0)

  for _ in 0..50 { tab.press("shift+up") }
  expect tab.bounding_box(css(".cross")).y == -box.height / 2.0

  tab.point_at(css("canvas"), 300.0, 300.0)
  expect tab.count(css(".cross")) == 0
  tab.press("tab")
  tab.press("shift+tab")
  expect tab.count(css(".cross")) == 1
}

type Ending = at_once | after_a_recipe | after_sailing

test "the browser asks before a reload from a brush's first dab until new islands" {
  set_time_limit(10m)
  (world, ending) =
    (World(first_seed), each(Ending.at_once, Ending.after_a_recipe, Ending.after_sailing))
  page = visit(world)
  page.tab.click("Short")
  page.click(quiet_porch(world))
  if ending != :at_once { page.tab.click(role(:button, "All short")) }
  if ending == :after_sailing {
    page.tab.click("New islands")
    page.tab.click("Sail")
  }

  expect asks_at_reload(page.tab) == (ending != :after_sailing)
}

test "the browser doesn't ask before a reload after a recipe, or a brush that changed nothing" {
  set_time_limit(10m)
  page = visit(World(first_seed))
  page.tab.click(role(:button, "All short"))
  page.tab.click("Short")
  page.click(page.viewport.on_map(vec2(10, 100)))
  expect not asks_at_reload(page.tab)
}
