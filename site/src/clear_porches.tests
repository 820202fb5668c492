// The controls float over the map, and mustn't hide a porch for good.
import shading { Vec2, vec2 }
import test_tabs { BoundingBox, BrowserTab, css, role, wait }
import extra/gestures { Motion }
import ./rules/islanders { IslanderId }
import ./session { first_seed }
import ./visits { Visit, visit }
import ./world/land { point_of }
import ./world/names { name_of }
import ./world/porches { porches_of, waiting_on }
import ./world/world { World }

with test_tabs

// The twin says where the porch should be, and pointing there shows that the page agrees. There has
// to be room round it for the coconut.
fn expect_clear(page: Visit, world: World, owner: IslanderId) {
  tab = page.tab
  (x, y) = page.pixel_of(point_of(world.post.network.homes[owner]))
  canvas = tab.bounding_box(css("canvas"))
  spot = BoundingBox { x: canvas.x + x - 12.0, y: canvas.y + y - 12.0, width: 24.0, height: 24.0 }
  expect 12.0 <= x <= canvas.width - 12.0 and 12.0 <= y <= canvas.height - 12.0 and spot.y >= 0.0
  expect not tab.bounding_boxes(css(".stage .plate, .stage button")).any(box => box.overlaps(spot))

  tab.point_at(css("canvas"), x, y)
  expect tab.has_text(css(".hint"), "{name_of(owner)} knows")
}

test "on a phone that's held sideways, coconut 168 shows on Pivepe's porch" {
  set_time_limit(10m)
  world = World(first_seed)
  var page = visit(world, width: 740, height: 360)
  for target in ["One coconut", "Pivepe", "168"] { page.tab.tap(target) }
  holder = (world.post.stranded.first_where(coconut => coconut.number == 168)
    else panic("it's stranded")).holder()
  page.viewport.look_at(point_of(holder.home))
  expect_clear(page, world, holder.id)
  expect page.tab.is_disabled("Zoom out")

  // It's drawn large, with a red rim.
  page.look()
  rim = List.filled_by(8, k => page.color_at(point_of(holder.home) + vec2(F32(k + 5) * 62, 0)))
  expect rim.any(color => color.r > 220 and color.g < 120)
}
