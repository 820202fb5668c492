// Helpers for tests that open the page on a GPU. To know where to look, a test keeps a twin of the
// page's world, and its Visit keeps a twin of the viewport.
import shading { Vec2, vec2 }
import test_tabs { BrowserTab, TestColor, css, open_blank_tab, role, wait }
import extra/gestures { Motion }
import ./presses { Way }
import ./rules/coconut { Coconut }
import ./rules/friends { Reach }
import ./viewport { Clearing, Viewport }
import ./world/flights
import ./world/land { point_of }
import ./world/landmarks { home_of, kala }
import ./world/world { World }

// These are on the canvas, in the first view of a wide window and of a phone.
pub const kalas_hut = vec2(374, 341)
pub const kalas_hut_on_phone = vec2(182, 247)

// A tab, and the part of the map that its canvas shows.
pub data Visit { tab: BrowserTab, viewport: Viewport }

// The page is paused before its first tick, so that it matches a new world. The GPU is a slow one,
// so it draws only when a test calls `look`.
pub fn visit(world: World, width: Int = 1_100, height: Int = 700) -> Visit {
  tab = open_blank_tab()
  tab.add_gpu()
  tab.resize(width, height)
  tab.visit("/")
  tab.click("Pause")
  wait(20ms)
  tab.set_gpu_drawing(false)
  Visit.of(tab, world)
}

// A visit with "All middling" on the map, so that there's plenty to erase.
pub fn open_with_eraser(world: World) -> BrowserTab {
  tab = visit(world).tab
  tab.set_frame_rate(4)
  for target in [role(:button, "All middling"), "Erase"] { tab.click(target) }
  tab
}

// It measures the controls apart from stage.stet, so that a slip there can't move the twin too.
pub fn Visit.of(tab: BrowserTab, world: World) -> Visit {
  box = tab.bounding_box(css("canvas"))
  var viewport = Viewport.around(world.post.network.homes)
  hints = tab.bounding_box(css(".toolbar")).y - box.y
  tools = tab.bounding_box(css(".toolbar .plate")).y - box.y
  var buttons = 0.0
  for control in tab.bounding_boxes(css(".ledger, .pace, .zoom button")) {
    if control.y - box.y < tools { buttons = max(buttons, control.y + control.height - box.y) }
  }

  clearing = Clearing.between(F32(buttons), F32(hints), F32(tools))
  viewport.resize(vec2(F32(box.width), F32(box.height)), clearing: clearing)
  Visit { tab, viewport }
}

pub fn resized(tab: BrowserTab, world: World, width: Int, height: Int) -> Visit {
  tab.resize(width, height)
  wait_for_frames()
  Visit.of(tab, world)
}

// Two frames, at the usual rate.
pub fn wait_for_frames() { wait(35ms) }

// The ranking catches up with a brush every 300 ms.
pub fn wait_for_ranking() { wait(400ms) }

// Any brush that's held would have dabbed by then, even under a finger, which first waits 280 ms.
pub fn wait_for_spray() { wait(400ms) }

pub fn Visit.look(self) {
  @tab.set_gpu_drawing(true)
  wait_for_frames()
  @tab.set_gpu_drawing(false)
}

pub fn Visit.pixel_of(self, point: Vec2) -> (F64, F64) {
  pixel = (point - @viewport.on_map(Vec2.zero())) / @viewport.meters_per_pixel()
  (F64(pixel.x), F64(pixel.y))
}

pub fn Visit.color_at(self, point: Vec2) -> TestColor {
  (x, y) = @pixel_of(point)
  @tab.color_at(css("canvas"), x, y)
}

// The whole pixel that's nearest to a point of the map.
pub fn Visit.pixel_near(self, point: Vec2) -> Vec2 {
  (x, y) = @pixel_of(point)
  vec2(F32(x.round()), F32(y.round()))
}

pub fn Visit.point_at(self, point: Vec2) { presses.move(@tab, :mouse, @pixel_near(point)) }

pub fn Visit.click(self, point: Vec2, way: Way = :mouse) {
  presses.click(@tab, way, @pixel_near(point))
}

// Holds the mouse's button down on a point of the map.
pub fn Visit.hold(self, point: Vec2, time: Duration) {
  presses.hold(@tab, :mouse, @pixel_near(point), time)
}

// Zooms in 16 times, dragging a point toward the middle on the way.
pub fn Visit.zoom_in(edit self, point: Vec2) {
  (x, y) = (F64(@viewport.size.x / 2), F64(@viewport.size.y / 2))
  for _ in 0..4 {
    @tab.click("Zoom in")
    @viewport.follow(Motion { x, y, scale: 2.0 })

    (now_x, now_y) = @pixel_of(point)
    (dx, dy) = ((x - now_x).round().clamp(-340.0, 340.0), (y - now_y).round().clamp(-340.0, 340.0))
    if dx.abs() + dy.abs() < 50.0 { continue }
    presses.drag(@tab, :mouse, @viewport.size / 2, @viewport.size / 2 + vec2(F32(dx), F32(dy)))
    @viewport.follow(Motion { x: x + dx, y: y + dy, dx, dy })
  }
}

pub fn brightness(color: TestColor) -> Int { color.r + color.g + color.b }

// The color of a stranded coconut's rim.
pub fn is_red(color: TestColor) -> Bool { color.r > 220 and color.g < 120 and color.b < 110 }

pub fn is_clear_of_coconuts(world: World, point: Vec2, meters: F32) -> Bool {
  world.post.traveling.all(
    parcel => (flights.position_of(parcel, world.post.now) - point).length() > meters
  )
}

// A porch that's well inland, and that no coconut is near.
pub fn quiet_porch(world: World) -> Vec2 {
  porches = world.post.network.homes.map(point_of)
  porches.first_where(porch => is_clear_of_coconuts(world, porch, 450)) else panic("none is quiet")
}

// A stranded coconut that has come some way, and that a click can't mistake for another.
pub fn lone_stranded_coconut(world: World) -> Coconut {
  porches = world.post.stranded.map(flights.porch_of)
  found = world.post.stranded.first_where(coconut => {
    porch = flights.porch_of(coconut)
    coconut.handovers.size > 10
      and is_clear_of_coconuts(world, porch, 200)
      and porches.count(other => (other - porch).length() < 200) == 1
  })

  found else panic("none is alone")
}

// Whether a pixel is tinted as the legend says: cream, mint, amber or orchid.
pub fn is_tinted(color: TestColor, reach: Reach) -> Bool {
  TestColor { r, g, b, .. } = color
  match reach {
    :neighbor => r > 90 and b > 90
    :short => g > 150 and g > b > r
    :middling => r > 150 and r > g > b
    :enormous => b > 150 and b > r > g
  }
}

// Lets the post run for this long by its own clock, in whole seconds, and pauses it again.
pub fn play(tab: BrowserTab, time: Duration) {
  tab.set_frame_rate(4)
  tab.click("Fast forward")
  wait(time / 4)
  tab.click("Pause")
}

// Picks up a brush or the eraser, and clicks once on Kala's hut.
pub fn dab(page: Visit, world: World, tool: Str) {
  page.tab.click(tool)
  page.click(home_of(world, kala))
}

// What's said of coconut 196, which is stranded on Kinimu's porch.
pub fn story_of_196(tab: BrowserTab) -> List<Text> {
  for target in ["One coconut", "Kinimu", "196"] { tab.click(target) }
  story = tab.texts(css(".comparison p"))
  tab.click("Mixtures")
  story
}

// Whether the browser asks at a reload. A test's tab always agrees to leave.
pub fn asks_at_reload(tab: BrowserTab) -> Bool {
  earlier = tab.browser_messages().size
  tab.reload()
  tab.browser_messages()[earlier..] == ["Leave site?"]
}
