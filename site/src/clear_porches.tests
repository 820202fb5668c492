// The controls float over the map, and mustn't hide a porch for good.
import shading { Vec2, vec2 }
import test_tabs { BoundingBox, css, role }
import extra/gestures { Motion }
import ./presses { drag }
import ./rules/islanders { Islander, IslanderId, population }
import ./session { first_seed }
import ./visits { Visit, resized, visit }
import ./world/land { point_of }
import ./world/landmarks { home_of, kala }
import ./world/names { name_of }
import ./world/porches { porches_of, waiting_on }
import ./world/world { World }

with test_tabs

// The twin says where the porch should be, and pointing there shows that the page agrees. There has
// to be room round it for the coconut.
fn expect_clear(page: Visit, world: World, owner: IslanderId) {
  tab = page.tab
  (x, y) = page.pixel_of(home_of(world, owner))
  canvas = tab.bounding_box(css("canvas"))
  spot = BoundingBox { x: canvas.x + x - 12.0, y: canvas.y + y - 12.0, width: 24.0, height: 24.0 }
  expect 12.0 <= x <= canvas.width - 12.0 and 12.0 <= y <= canvas.height - 12.0 and spot.y >= 0.0
  expect not tab.bounding_boxes(css(".stage .plate, .stage button")).any(box => box.overlaps(spot))

  tab.point_at(css("canvas"), x, y)
  expect tab.has_text(css(".hint"), "{name_of(owner)} knows")
}

fn pivepe(world: World) -> Islander {
  world.post.stranded.first_where(coconut => coconut.number == 168)?.holder()
    else panic("168 is stranded")
}

test "on a phone that's held sideways, coconut 168 shows on Pivepe's porch" {
  set_time_limit(10m)
  world = World(first_seed)
  var page = visit(world, width: 740, height: 360)
  for target in ["One coconut", "Pivepe", "168"] { page.tab.tap(target) }
  holder = pivepe(world)
  page.viewport.bring_into_view(point_of(holder.home))

  // Its red rim is looked for first, since pointing at the hut draws a white ring there.
  page.look()
  rim = List.filled_by(8, k => page.color_at(point_of(holder.home) + vec2(F32(k + 1) * 62, 0)))
  expect rim.any(color => color.r > 220 and color.g < 120)
  expect_clear(page, world, holder.id)
  expect page.tab.is_disabled("Zoom out")
}

// Chooses a coconut from its porch's list, looks for it, and goes back to the list.
fn seek_out(edit page: Visit, world: World, owner: IslanderId, number: Int) {
  page.tab.press_in(role(:button, "{number}"), "enter")
  page.viewport.bring_into_view(home_of(world, owner))
  expect_clear(page, world, owner)
  page.tab.press_in("See all on {name_of(owner)}'s porch", "enter")
}

test "on any phone that's held sideways, each stranded coconut is left clear when it's chosen" {
  set_time_limit(40m)
  (world, (width, height)) = (World(first_seed), each((740, 360), (844, 390), (667, 375)))
  var page = visit(world, width: width, height: height)
  page.tab.tap("One coconut")
  for porch in porches_of(world.post) {
    page.tab.press_in(role(:button, porch.name), "enter")
    for label in waiting_on(world.post, porch.owner) {
      seek_out(edit page, world, porch.owner, label.number)
    }

    page.tab.press_in("All porches", "enter")
  }

  expect page.tab.is_disabled("Zoom out")
}

test "a chosen coconut stays clear when the phone is turned on its side" {
  set_time_limit(10m)
  world = World(first_seed)
  tab = visit(world, width: 360, height: 740).tab
  for target in ["One coconut", "Pivepe", "168"] { tab.tap(target) }
  var page = resized(tab, world, 740, 360)
  page.viewport.uncover(point_of(pivepe(world).home))
  expect_clear(page, world, pivepe(world).id)
}

test "Kala's hut starts at a known pixel, and stays there if a chosen coconut is already clear" {
  set_time_limit(10m)
  world = World(first_seed)
  (width, height, x, y) = each((1_100, 700, 374.0, 341.0), (360, 740, 182.0, 247.0))
  page = visit(world, width: width, height: height)
  tab = page.tab
  (kalas_x, kalas_y) = page.pixel_of(home_of(world, kala))
  expect (kalas_x.round(), kalas_y.round()) == (x, y)

  for target in ["One coconut", "Pivepe", "168"] { tab.tap(target) }
  expect_clear(page, world, kala)
}

const windows: List<(Int, Int)> = [(740, 360), (568, 320), (740, 260), (320, 568), (1_280, 400)]

// Of these islanders, the farthest north and the farthest south.
fn farthest(world: World, ids: [IslanderId]) -> List<IslanderId> {
  sorted = ids.sorted_by(id => world.post.network.homes[id].y)
  [sorted[0], sorted[sorted.size - 1]]
}

test "in any small window and at any zoom, the farthest porches are left clear when they're chosen" {
  set_time_limit(40m)
  world = World(first_seed)
  tab = visit(world).tab
  tab.click("One coconut")
  for (width, height) in windows {
    var page = resized(tab, world, width, height)
    for _ in 0..3 {
      for owner in farthest(world, porches_of(world.post).map(porch => porch.owner)) {
        tab.press_in(role(:button, name_of(owner)), "enter")
        seek_out(edit page, world, owner, waiting_on(world.post, owner)[0].number)
        tab.press_in("All porches", "enter")
      }

      tab.click("Zoom in")
      page.viewport.follow(Motion { x: 0.0, y: 0.0, scale: 2.0 })
    }

    tab.click("Show all")
  }
}

test "in any small window, with the whole map in view, the farthest huts can be dragged clear" {
  set_time_limit(10m)
  world = World(first_seed)
  tab = visit(world).tab
  for (width, height) in windows {
    for owner in farthest(world, List.filled_by(population, id => id)) {
      tab.press_in(css("canvas"), "0")
      tab.hover("Follow")
      var page = resized(tab, world, width, height)

      // This row of the canvas is just below the buttons at the top, in every window.
      (x, y) = (F64(page.viewport.size.x / 2), 125.0)
      (_, hut_y) = page.pixel_of(home_of(world, owner))
      dy = max((y - hut_y).round(), -y)
      drag(tab, :mouse, vec2(F32(x), F32(y)), vec2(F32(x), F32(y + dy)))
      page.viewport.follow(Motion { x, y: y + dy, dy })
      expect_clear(page, world, owner)
      expect tab.is_disabled("Zoom out")
    }
  }
}
