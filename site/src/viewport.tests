import ./rules/villages { strangers }

fn whole_grid() -> Viewport {
  var viewport = Viewport.around(strangers().homes)
  viewport.resize(vec2(800, 600))
  viewport
}

test "at first every hut shows, on a wide screen or a tall one" {
  var viewport = whole_grid()
  viewport.resize(each(vec2(1_600, 400), vec2(300, 900), vec2(0, 0)))
  (near, far) = (viewport.on_map(Vec2.zero()), viewport.on_map(viewport.size))
  expect near.x < 0 and near.y < 0 and far.x > 9_900 and far.y > 9_900
}

test "what's under the pointer stays under it through a zoom and a drag" {
  var viewport = whole_grid()
  held = viewport.on_map(vec2(500, 200))
  viewport.follow(Motion { x: 500.0, y: 200.0, scale: 4.0 })
  viewport.follow(Motion { x: 450.0, y: 230.0, dx: -50.0, dy: 30.0 })
  expect viewport.zoom == 4 and (viewport.on_map(vec2(450, 230)) - held).length() < 0.1
}

test "zooming all the way out brings the islands back to the middle" {
  var viewport = whole_grid()
  viewport.follow(Motion { x: 0.0, y: 0.0, dx: 9_999.0, scale: 99.0 })
  viewport.follow(Motion { x: 0.0, y: 0.0, scale: 0.0 })
  expect viewport.camera() == whole_grid().camera()
}
