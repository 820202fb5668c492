// These open the page on a GPU. To know where to look, they keep a twin of its world.
import shading { Vec2, vec2 }
import test_tabs { BrowserTab, TestColor, css, open_blank_tab, open_tab, wait }
import extra/gestures { Motion }
import ./session { first_seed }
import ./viewport { Viewport }
import ./world/land { point_of }
import ./world/world { World }

with test_tabs

// A tab, and the part of the map that its canvas shows.
data Visit { tab: BrowserTab, viewport: Viewport }

// The GPU is a slow one, so it draws only when a test calls `look`.
fn visit(world: World) -> Visit {
  tab = open_blank_tab()
  tab.add_gpu()
  tab.resize(1_100, 700)
  tab.visit("/")
  wait(20ms)
  tab.set_gpu_drawing(false)
  box = tab.bounding_box(css("canvas"))
  var viewport = Viewport.around(world.post.network.homes)
  viewport.resize(vec2(F32(box.width), F32(box.height)))
  Visit { tab, viewport }
}

fn Visit.look(self) {
  @tab.set_gpu_drawing(true)
  wait(35ms)
  @tab.set_gpu_drawing(false)
}

fn Visit.pixel_of(self, point: Vec2) -> (F64, F64) {
  pixel = (point - @viewport.on_map(Vec2.zero())) / @viewport.meters_per_pixel()
  (F64(pixel.x), F64(pixel.y))
}

fn Visit.color_at(self, point: Vec2) -> TestColor {
  (x, y) = @pixel_of(point)
  @tab.color_at(css("canvas"), x, y)
}

fn Visit.point_at(self, point: Vec2) {
  (x, y) = @pixel_of(point)
  @tab.point_at(css("canvas"), x.round(), y.round())
}

// Turns the wheel until the view is as close as it gets, and then drags a point to the middle. A
// test's wheel always turns over the middle of the canvas.
fn Visit.zoom_in(edit self, point: Vec2) {
  (x, y) = (F64(@viewport.size.x / 2), F64(@viewport.size.y / 2))
  for _ in 0..12 { @tab.scroll_by(css("canvas"), 0.0, -500.0) }
  @viewport.follow(Motion { x, y, scale: 1_000.0 })

  middle = @viewport.on_map(@viewport.size / 2)
  @point_at(middle)
  @tab.pointer_down()
  @point_at(middle * 2 - point)
  @tab.pointer_up()
  @viewport.look_at(point)
}

fn brightness(color: TestColor) -> Int { color.r + color.g + color.b }

fn porch(world: World, id: Int) -> Vec2 { point_of(world.post.network.homes[id]) }

test "green islands stand in a blue sea, and close up each hut has a straw roof" {
  set_time_limit(2m)
  world = World(first_seed)
  var page = visit(world)
  page.look()
  (sea, island) = (
    page.color_at(page.viewport.on_map(vec2(5, 300))),
    page.color_at(porch(world, 0) + vec2(0, 40)),
  )
  expect sea.b > sea.g > sea.r
  expect island.g > island.r and island.g > island.b

  page.zoom_in(porch(world, 0))
  page.look()
  roof = page.color_at(porch(world, 0) - vec2(0, 26))
  expect roof.r > roof.g > roof.b and roof.r > 110
}

test "a browser with no GPU is told so" {
  expect open_tab("/").is_visible("These islands need a browser that has WebGPU.")
}
