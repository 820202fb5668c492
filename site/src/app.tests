// The page as a whole: its count of coconuts, its layout, and leaving it.
import shading { vec2 }
import test_tabs { css, open_tab, role, wait }
import ./readouts { number_in }
import ./session { first_seed }
import ./visits { asks_at_reload, quiet_porch, visit }
import ./world/world { World }

with test_tabs

test "the ledger adds up as the post runs, and stands still while it's paused" {
  set_time_limit(10m)
  world = World(first_seed)
  (tab, post) = (visit(world).tab, world.post)
  wait(1s)
  expect tab.texts(css(".ledger")) == [
    "{post.painted} painted = {post.traveling.size} on the way + {post.stranded.size} on porches + {post.delivered} delivered",
  ]

  tab.click("Fast forward")
  wait(2s)
  expect number_in(tab, ".delivered b") > post.delivered + 150
  expect number_in(tab, ".painted b")
    == number_in(tab, ".traveling b")
      + number_in(tab, ".stranded b")
      + number_in(tab, ".delivered b")
}

test "a browser with no GPU is told so" {
  expect open_tab("/").is_visible("These islands need a browser that has WebGPU.")
}

test "the controls fit on a phone and a tablet, without covering each other" {
  set_time_limit(10m)
  tab = open_tab("/")
  for (width, height) in [(360, 740), (844, 390), (900, 700), (1_024, 768), (1_100, 700)] {
    tab.resize(width, height)
    stage = tab.bounding_box(css(".stage"))
    boxes = [css(".ledger"), css(".pace"), css(".toolbar .plate"), "Zoom in"].map(
      target => tab.bounding_box(target)
    )
    expect not tab.overflows_horizontally(css("html"))
      and not tab.overflows_horizontally(css("aside"))
    for k, box in boxes {
      expect box.x >= 0.0 and box.x + box.width <= stage.width
      expect not boxes[..k].any(other => other.overlaps(box))
    }
  }
}

test "on a phone, Undo is above the tools, which still share the whole width" {
  set_time_limit(10m)
  tab = open_tab("/")
  tab.resize(360, 740)
  (undo, tools) = (tab.bounding_box("Undo"), tab.bounding_boxes(css(".toolbar [aria-pressed]")))
  expect tools.size == 6 and tools.all(tool => tool.width > 53.0 and tool.height > 52.0)
  expect undo.height >= 32.0 and undo.y + undo.height <= tools[0].y and undo.x + undo.width < 360.0
  expect not undo.overlaps(tab.bounding_box(css(".room")))
}

type Ending = at_once | after_a_recipe | after_sailing

test "the browser asks before a reload from a brush's first dab until new islands" {
  set_time_limit(10m)
  (world, ending) =
    (World(first_seed), each(Ending.at_once, Ending.after_a_recipe, Ending.after_sailing))
  page = visit(world)
  page.tab.click("Short")
  page.click(quiet_porch(world))
  if ending != :at_once { page.tab.click(role(:button, "All short")) }
  if ending == :after_sailing {
    page.tab.click("New islands")
    page.tab.click("Sail")
  }

  expect asks_at_reload(page.tab) == (ending != :after_sailing)
}

test "the browser doesn't ask before a reload after a recipe, or a brush that changed nothing" {
  set_time_limit(10m)
  page = visit(World(first_seed))
  page.tab.click(role(:button, "All short"))
  page.tab.click("Short")
  page.click(page.viewport.on_map(vec2(10, 100)))
  expect not asks_at_reload(page.tab)
}
