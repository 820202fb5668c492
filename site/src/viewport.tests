import ./rules/villages { strangers }

fn whole_grid() -> Viewport {
  var viewport = Viewport.around(strangers().homes)
  viewport.resize(vec2(800, 600))
  viewport
}

test "at first every hut shows, on a wide screen or a tall one" {
  var viewport = whole_grid()
  viewport.resize(each(vec2(1_600, 400), vec2(300, 900), vec2(0, 0)))
  (near, far) = (viewport.on_map(Vec2.zero()), viewport.on_map(viewport.size))
  expect near.x < 0 and near.y < 0 and far.x > 9_900 and far.y > 9_900
}

test "what's under the pointer stays under it through a zoom and a drag" {
  var viewport = whole_grid()
  held = viewport.on_map(vec2(500, 200))
  viewport.follow(Motion { x: 500.0, y: 200.0, scale: 4.0 })
  viewport.follow(Motion { x: 450.0, y: 230.0, dx: -50.0, dy: 30.0 })
  expect viewport.zoom == 4 and (viewport.on_map(vec2(450, 230)) - held).length() < 0.1
}

test "zooming all the way out brings the islands back to the middle" {
  var viewport = whole_grid()
  viewport.follow(Motion { x: 0.0, y: 0.0, dx: 9_999.0, scale: 99.0 })
  viewport.follow(Motion { x: 0.0, y: 0.0, scale: 0.0 })
  expect viewport.camera() == whole_grid().camera()
}

type Pixels = Int where 250 <= it <= 2_000
type Zoom = Int where 1 <= it <= 24

// The controls are those of a narrow stage, with this much in hints above the tools.
fn crowded(width: Pixels, height: Pixels, hints: u8) -> Viewport {
  var viewport = whole_grid()
  tools = F32(height - 113)
  clearing = Clearing.between(104, tools - F32(hints), tools)
  viewport.resize(vec2(F32(width), F32(height)), clearing: clearing)
  viewport
}

fn is_clear(viewport: Viewport, porch: Vec2) -> Bool {
  (pixel, size) = (viewport.on_canvas(porch), viewport.size)
  15 < pixel.x < size.x - 15 and 104 + 15 < pixel.y < size.y - 113 - 15
}

test "any porch can be brought or dragged clear of the controls, without zooming" (
  width: Pixels,
  height: Pixels,
  hints: u8,
  zoom: Zoom,
) {
  var viewport = crowded(width, height, hints)
  viewport.follow(Motion { x: 0.0, y: 0.0, scale: F64(zoom) })
  for porch in [vec2(0, 0), vec2(9_900, 9_900), vec2(0, 9_900), vec2(5_000, 7_000)] {
    var chosen = copy viewport
    chosen.bring_into_view(porch)
    expect is_clear(chosen, porch) and chosen.zoom == F32(zoom)

    way = vec2(F32(width) / 2, 120) - viewport.on_canvas(porch)
    viewport.follow(Motion { x: 0.0, y: 0.0, dx: F64(way.x), dy: F64(way.y), pointer_count: 1 })
    expect is_clear(viewport, porch) and viewport.zoom == F32(zoom)
  }
}

test "where every hut is clear, the whole map can't be dragged" {
  var viewport = whole_grid()
  viewport.resize(vec2(400, 900), clearing: Clearing.between(104, 746, 787))
  first = viewport.camera()
  viewport.follow(Motion { x: 0.0, y: 0.0, dx: 50.0, dy: each(-50.0, 50.0), pointer_count: 1 })
  expect viewport.camera() == first
}

test "a view that was dragged clear stays put, until Show all or a taller window" {
  var viewport = crowded(380, 360, 41)
  first = viewport.camera()
  viewport.follow(Motion { x: 0.0, y: 0.0, dy: -50.0, pointer_count: 1 })
  dragged = viewport.camera()
  viewport.drift_toward(vec2(4_950, 9_900))
  viewport.resize(vec2(380, 360))
  expect viewport.camera() == dragged and dragged != first

  var shown = copy viewport
  shown.follow(Motion { x: 0.0, y: 0.0, scale: 0.0 })
  viewport.resize(vec2(800, 600))
  expect shown.camera() == first and viewport.camera() == whole_grid().camera()
}
