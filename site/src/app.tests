// These open the page on a GPU. To know where to look, they keep a twin of its world.
import shading { Vec2, vec2 }
import test_tabs { BrowserTab, TestColor, css, open_blank_tab, open_tab, wait }
import extra/gestures { Motion }
import ./rules/friends { Reach }
import ./session { first_seed }
import ./viewport { Viewport }
import ./world/flights
import ./world/land { point_of }
import ./world/world { World }

with test_tabs

// A tab, and the part of the map that its canvas shows.
data Visit { tab: BrowserTab, viewport: Viewport }

// The page is paused before its first tick, so that it matches a new world. The GPU is a slow one,
// so it draws only when a test calls `look`.
fn visit(world: World) -> Visit {
  tab = open_blank_tab()
  tab.add_gpu()
  tab.resize(1_100, 700)
  tab.visit("/")
  tab.click("Pause")
  wait(20ms)
  tab.set_gpu_drawing(false)
  box = tab.bounding_box(css("canvas"))
  var viewport = Viewport.around(world.post.network.homes)
  viewport.resize(vec2(F32(box.width), F32(box.height)))
  Visit { tab, viewport }
}

fn Visit.look(self) {
  @tab.set_gpu_drawing(true)
  wait(35ms)
  @tab.set_gpu_drawing(false)
}

fn Visit.pixel_of(self, point: Vec2) -> (F64, F64) {
  pixel = (point - @viewport.on_map(Vec2.zero())) / @viewport.meters_per_pixel()
  (F64(pixel.x), F64(pixel.y))
}

fn Visit.color_at(self, point: Vec2) -> TestColor {
  (x, y) = @pixel_of(point)
  @tab.color_at(css("canvas"), x, y)
}

fn Visit.point_at(self, point: Vec2) {
  (x, y) = @pixel_of(point)
  @tab.point_at(css("canvas"), x.round(), y.round())
}

// Zooms in 16 times, dragging a point toward the middle on the way.
fn Visit.zoom_in(edit self, point: Vec2) {
  (x, y) = (F64(@viewport.size.x / 2), F64(@viewport.size.y / 2))
  for _ in 0..4 {
    @tab.click("Zoom in")
    @viewport.follow(Motion { x, y, scale: 2.0 })

    (now_x, now_y) = @pixel_of(point)
    (dx, dy) = ((x - now_x).round().clamp(-340.0, 340.0), (y - now_y).round().clamp(-340.0, 340.0))
    if dx.abs() + dy.abs() < 50.0 { continue }
    @tab.point_at(css("canvas"), x, y)
    @tab.pointer_down()
    @tab.point_at(css("canvas"), x + dx, y + dy)
    @tab.pointer_up()
    @viewport.follow(Motion { x: x + dx, y: y + dy, dx, dy })
  }
}

fn brightness(color: TestColor) -> Int { color.r + color.g + color.b }

// A porch that's well inland, and that no coconut is near.
fn quiet_porch(world: World) -> Vec2 {
  coconuts = world.post.traveling.map(parcel => flights.position_of(parcel, world.post.now))
  porches = world.post.network.homes.map(point_of)
  porches.first_where(porch => coconuts.all(at => (at - porch).length() > 450))
    else panic("it's busy everywhere")
}

test "green islands stand in a blue sea, and close up each hut has a straw roof" {
  set_time_limit(5m)
  world = World(first_seed)
  porch = quiet_porch(world)
  var page = visit(world)
  page.look()
  (sea, island) =
    (page.color_at(page.viewport.on_map(vec2(5, 300))), page.color_at(porch + vec2(0, 40)))
  expect sea.b > sea.g > sea.r
  expect island.g > island.r and island.g > island.b

  page.zoom_in(porch)
  page.look()
  roof = page.color_at(porch - vec2(0, 26))
  expect roof.r > roof.g > roof.b and roof.r > 110
}

fn number_in(tab: BrowserTab, selector: Str) -> Int {
  tab.texts(css(selector))[0].replace(",", "").to_int() else panic("{selector} isn't a number")
}

fn is_husk_or_paint(color: TestColor) -> Bool {
  color.r > max(color.g, 90) or brightness(color) > 300
}

fn is_red(color: TestColor) -> Bool { color.r > 220 and color.g < 120 and color.b < 110 }

test "traveling coconuts show where they are, and stranded ones have a red rim" {
  set_time_limit(5m)
  world = World(first_seed)
  var page = visit(world)
  page.look()
  for parcel in world.post.traveling[..20] {
    expect is_husk_or_paint(page.color_at(flights.position_of(parcel, world.post.now)))
  }

  // The heap is still there later, and the middle of it is a coconut and not the rim.
  heap = flights.porch_of(world.post.stranded[0])
  page.tab.click("Play")
  wait(3s)
  page.zoom_in(heap)
  page.look()
  across = List.filled_by(30, meters => page.color_at(heap - vec2(F32(meters), 0)))
  expect is_husk_or_paint(across[0]) and not is_red(across[0]) and across.any(is_red)
}

// Whether a pixel is tinted as the legend says: cream, mint, amber or orchid.
fn is_tinted(color: TestColor, reach: Reach) -> Bool {
  TestColor { r, g, b, .. } = color
  match reach {
    :neighbor => r > 90 and b > 90
    :short => g > 150 and g > b > r
    :middling => r > 150 and r > g > b
    :enormous => b > 150 and b > r > g
  }
}

test "trails have the color of their reach, and friendships and deliveries show" {
  set_time_limit(5m)
  world = World(first_seed)
  (page, now) = (visit(world), world.post.now)
  page.look()

  // Trails cross each other, so a few of these spots belong to another.
  for reach in Reach.all {
    fresh = world.traces.flights.filter(
      flight => flight.reach == reach and 0 < flight.progress(now - 40) < 1
    )
    spots = fresh.map(flight => flight.arc.point(flight.progress(now - 40)))
    expect spots.count(spot => is_tinted(page.color_at(spot), reach)) * 2 > spots.size
  }

  // Open water has hardly any red in it, until a friendship crosses it.
  crossings = world.post.network.friendships()
    .filter(tie => tie.reach == :enormous)
    .map(tie => flights.Arc.between(tie.from, tie.to).point(0.5))
    .filter(spot => world.land.height_at(land.place_at(spot)) < world.shoreline - 150)
  expect crossings.count(spot => page.color_at(spot).r > 50) * 2 > crossings.size

  cheer = world.traces.cheers.last() else panic("nothing was delivered")
  expect page.color_at(cheer.at).g > 170
}

test "the ledger adds up as the post runs, and stands still while it's paused" {
  set_time_limit(5m)
  world = World(first_seed)
  (tab, post) = (visit(world).tab, world.post)
  wait(1s)
  expect tab.texts(css(".ledger")) == [
    "{post.painted} painted = {post.traveling.size} on the way + {post.stranded.size} on porches + {post.delivered} delivered",
  ]

  tab.click("Fast forward")
  wait(2s)
  expect number_in(tab, ".delivered b") > post.delivered + 150
  expect number_in(tab, ".painted b")
    == number_in(tab, ".traveling b")
      + number_in(tab, ".stranded b")
      + number_in(tab, ".delivered b")
}

test "a browser with no GPU is told so" {
  expect open_tab("/").is_visible("These islands need a browser that has WebGPU.")
}
