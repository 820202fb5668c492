// These open the page on a GPU. To know where to look, they keep a twin of its world.
import shading { vec2 }
import test_tabs { BrowserTab, css, open_tab, role, wait }
import ./presses { drag }
import ./readouts { number_in, rows }
import ./session { first_seed }
import ./tools { Tool }
import ./visits { asks_at_reload, is_tinted, quiet_porch, visit, wait_for_ranking, wait_for_spray }
import ./world/flights
import ./world/land
import ./world/landmarks { home_of, kala }
import ./world/names { name_of }
import ./world/world { World }

with test_tabs

test "the ledger adds up as the post runs, and stands still while it's paused" {
  set_time_limit(10m)
  world = World(first_seed)
  (tab, post) = (visit(world).tab, world.post)
  wait(1s)
  expect tab.texts(css(".ledger")) == [
    "{post.painted} painted = {post.traveling.size} on the way + {post.stranded.size} on porches + {post.delivered} delivered",
  ]

  tab.click("Fast forward")
  wait(2s)
  expect number_in(tab, ".delivered b") > post.delivered + 150
  expect number_in(tab, ".painted b")
    == number_in(tab, ".traveling b")
      + number_in(tab, ".stranded b")
      + number_in(tab, ".delivered b")
}

test "a browser with no GPU is told so" {
  expect open_tab("/").is_visible("These islands need a browser that has WebGPU.")
}

test "brushing a heap shows the brush and frees its coconuts" {
  set_time_limit(10m)
  world = World(first_seed)
  page = visit(world)
  heap = flights.porch_of(world.post.stranded[0])
  page.tab.click("Middling")
  page.hold(heap, 1s)
  freed = world.post.stranded.size - number_in(page.tab, ".stranded b")
  expect freed > 0 and number_in(page.tab, ".traveling b") == world.post.traveling.size + freed

  page.tab.point_at(css("canvas"), 60.0, 130.0)
  page.look()
  expect is_tinted(page.tab.color_at(css("canvas"), 26.0, 130.0), :middling)
  expect not is_tinted(page.tab.color_at(css("canvas"), 40.0, 130.0), :middling)
}

test "while it's paused, the heaps that a recipe frees come back with the old friendships" {
  set_time_limit(10m)
  tab = visit(World(first_seed)).tab
  stranded = number_in(tab, ".stranded b")
  tab.click(role(:button, "All middling"))
  expect number_in(tab, ".stranded b") < stranded
  tab.click(role(:button, "A few of each"))
  expect number_in(tab, ".stranded b") == stranded
}

test "after the enormous friendships have come and gone, Kala knows just the same six neighbors" {
  set_time_limit(10m)
  world = World(first_seed)
  page = visit(world)
  page.tab.click(role(:button, "All enormous"))
  page.tab.click(role(:button, "Neighbors only"))
  page.point_at(home_of(world, kala))
  expect page.tab.has_text(css(".hint"), "Kala knows 6 neighbors and nobody else.")
}

test "the notebook ranks the recipes that were tried" {
  set_time_limit(10m)
  tab = open_tab("/")
  tab.click(role(:button, "All short"))
  tab.click(role(:button, "All middling"))
  expect rows(tab) == [
    "All middling 3,000 20.7 96%",
    "All short 3,000 29.5 88%",
    "A few of each 50 50 50 43.4 87%",
    "Neighbors only 47.7 86%",
  ]
  expect tab.texts(css(".current b")) == ["All middling"]
}

test "brushing and erasing are measured as the student's own mix" {
  set_time_limit(10m)
  world = World(first_seed)
  page = visit(world)
  page.tab.click(role(:button, "Neighbors only"))
  page.tab.click("Enormous")
  page.click(quiet_porch(world))
  wait_for_ranking()
  expect page.tab.texts(css(".current b")) == ["Your mix 1"]
  expect page.tab.texts(css(".current .legend .enormous")) == ["5"]

  page.tab.click("Erase")
  page.click(quiet_porch(world))
  wait_for_ranking()
  expect page.tab.texts(css(".current")) == ["Your mix 1"]
}

test "a student who fills the map is told so, and the notebook shows 12,000" {
  set_time_limit(10m)
  world = World(first_seed)
  page = visit(world)
  page.tab.click(role(:button, "All short"))
  page.tab.click("Short")
  page.tab.set_frame_rate(1)
  page.hold(quiet_porch(world), 160s)
  expect page.tab.texts(css(".hint")) == ["There's no room for more friendships. Erase some first."]
  expect number_in(page.tab, ".current .legend .short") == 12_000
}

test "the keys that the help lists all work" {
  set_time_limit(10m)
  tab = open_tab("/")
  tab.click("How it works")
  expect tab.has_text(role(:dialog), "Pause or play")
  expect tab.texts(css("dialog dl"))[0].contains("Undo the latest stroke Ctrl Z")
  tab.click("Close")

  for key in ["4", "p", "n"] { tab.press(key) }
  expect tab.texts(css(".toolbar [aria-pressed=true]")) == ["Middling"]
  expect tab.attribute("Pause", "aria-pressed") == "true" and tab.count(css(".standing")) == 1
  tab.press("escape")
  expect tab.count(css(".standing")) == 0
}

test "the controls fit on a phone and a tablet, without covering each other" {
  set_time_limit(10m)
  tab = open_tab("/")
  for (width, height) in [(360, 740), (844, 390), (900, 700), (1_024, 768), (1_100, 700)] {
    tab.resize(width, height)
    stage = tab.bounding_box(css(".stage"))
    boxes = [css(".ledger"), css(".pace"), css(".toolbar .plate"), "Zoom in"].map(
      target => tab.bounding_box(target)
    )
    expect not tab.overflows_horizontally(css("html"))
      and not tab.overflows_horizontally(css("aside"))
    for k, box in boxes {
      expect box.x >= 0.0 and box.x + box.width <= stage.width
      expect not boxes[..k].any(other => other.overlaps(box))
    }
  }
}

test "on a phone, Undo is above the tools, which still share the whole width" {
  set_time_limit(10m)
  tab = open_tab("/")
  tab.resize(360, 740)
  (undo, tools) = (tab.bounding_box("Undo"), tab.bounding_boxes(css(".toolbar [aria-pressed]")))
  expect tools.size == 6 and tools.all(tool => tool.width > 53.0 and tool.height > 52.0)
  expect undo.height >= 32.0 and undo.y + undo.height <= tools[0].y and undo.x + undo.width < 360.0
  expect not undo.overlaps(tab.bounding_box(css(".room")))
}

test "with a brush in hand, the wheel and a pinch zoom, and one finger brushes" {
  set_time_limit(10m)
  (tab, canvas) = (visit(World(first_seed)).tab, css("canvas"))
  tab.click("Short")
  tab.scroll_by(canvas, 0.0, -200.0)
  expect tab.is_enabled("Zoom out")
  tab.click("Show all")
  expect tab.is_disabled("Zoom out")

  tab.finger_down(canvas, 340.0, 340.0)
  tab.finger_down(canvas, 400.0, 340.0, finger: 2)
  tab.finger_move(canvas, 460.0, 340.0, finger: 2)
  tab.finger_up(finger: 2)
  tab.finger_up()
  wait_for_ranking()
  expect tab.is_enabled("Zoom out") and tab.texts(css(".current b")) == ["A few of each"]

  drag(tab, :finger, vec2(340, 340), vec2(460, 340))
  wait_for_ranking()
  expect tab.texts(css(".current b")) == ["Your mix 1"]
  expect number_in(tab, ".current .legend .short") > 60
}

test "a quick stroke of the eraser ends the friendships that it passes over" {
  set_time_limit(10m)
  world = World(first_seed)
  page = visit(world)
  tie = world.post.network.friendships().first_where(tie => tie.reach == :enormous)
    else panic("there's none")
  (porch, sweep) = (land.point_of(tie.from.home), vec2(90, 0) * page.viewport.meters_per_pixel())
  page.tab.click("Erase")
  drag(page.tab, :mouse, page.pixel_near(porch - sweep), page.pixel_near(porch + sweep))

  page.tab.click("Follow")
  page.point_at(porch)
  expect page.tab.has_text(
    css(".hint"),
    "{name_of(tie.from.id)} knows 6 neighbors and nobody else.",
  )
}

// A pinch over the middle of the largest island, whose second finger lands late.
fn pinch(tab: BrowserTab, lag: Duration) {
  canvas = css("canvas")
  tab.finger_down(canvas, 340.0, 340.0)
  wait(lag)
  tab.finger_down(canvas, 400.0, 340.0, finger: 2)
  tab.finger_move(canvas, 420.0, 340.0, finger: 2)
  wait_for_spray()
  tab.finger_up(finger: 2)
  tab.finger_up()
  wait_for_ranking()
}

test "with any brush, a pinch whose fingers land within a quarter second only zooms" {
  set_time_limit(10m)
  tab = visit(World(first_seed)).tab
  tab.set_frame_rate(4)
  for tool in ["Erase", "Short", "Middling", "Enormous"] {
    tab.click(tool)
    for lag in [0ms, 100ms, 250ms] {
      pinch(tab, lag)
      expect tab.texts(css(".current b")) == ["A few of each"]
      tab.click("Show all")
    }
  }

  // A finger that stays alone does spray.
  tab.finger_down(css("canvas"), 340.0, 340.0)
  wait(1s)
  expect number_in(tab, ".current .legend .enormous") > 55
}

test "a student with only a keyboard can brush in friendships" {
  set_time_limit(10m)
  tab = visit(World(first_seed)).tab
  tab.focus(css("canvas"))
  for key in ["4", "shift+left", "enter"] { tab.press(key) }
  wait_for_ranking()
  expect tab.texts(css(".current")) == ["Your mix 1 50 55 50"]
}

fn readings(tab: BrowserTab) -> List<Text> { tab.texts(css(".ledger, .hint, .panel")) }

test "every tool does the same from the keyboard as it does with a mouse" {
  set_time_limit(40m)
  world = World(first_seed)
  (page, keyed) = (visit(world), visit(world).tab)
  (moused, middle) = (page.tab, page.viewport.size / 2)
  for tab in [moused, keyed] { tab.set_frame_rate(4) }

  // The cross starts in the middle of the canvas, and each press moves it 8 pixels.
  keyed.focus(css("canvas"))
  var x = F64(middle.x), y = F64(middle.y)
  for tool in Tool.all {
    for tab in [moused, keyed] {
      tab.press("escape")
      tab.press("{Int(tool) + 1}")
    }

    before = keyed.texts(css(".panel"))
    for (across, down, dx, dy) in [("left", "down", -24.0, 8.0), ("right", "up", 24.0, -8.0)] {
      for key in [across, across, across, down] { keyed.press("shift+{key}") }
      (x, y) = (x + dx, y + dy)
      moused.point_at(css("canvas"), x, y)
      expect readings(keyed) == readings(moused)

      keyed.press("enter")
      moused.pointer_down()
      moused.pointer_up()
      wait_for_ranking()
      expect readings(keyed) == readings(moused)
    }

    expect keyed.texts(css(".panel")) != before
  }
}

test "the cross shows where Enter will click, stays on the map, and gives way to the mouse" {
  set_time_limit(10m)
  page = visit(World(first_seed))
  tab = page.tab
  tab.click("Erase")
  tab.focus(css("canvas"))
  tab.press("enter")
  wait_for_ranking()
  expect tab.texts(css(".current b")) == ["A few of each"] and tab.is_visible(css(".steering"))
  box = tab.bounding_box(css(".cross"))
  expect (box.x + box.width / 2.0, box.y + box.height / 2.0) == (370.0, 350.0)

  for _ in 0..50 { tab.press("shift+up") }
  expect tab.bounding_box(css(".cross")).y == -box.height / 2.0

  tab.point_at(css("canvas"), 300.0, 300.0)
  expect tab.count(css(".cross")) == 0
  tab.press("tab")
  tab.press("shift+tab")
  expect tab.count(css(".cross")) == 1
}

type Ending = at_once | after_a_recipe | after_sailing

test "the browser asks before a reload from a brush's first dab until new islands" {
  set_time_limit(10m)
  (world, ending) =
    (World(first_seed), each(Ending.at_once, Ending.after_a_recipe, Ending.after_sailing))
  page = visit(world)
  page.tab.click("Short")
  page.click(quiet_porch(world))
  if ending != :at_once { page.tab.click(role(:button, "All short")) }
  if ending == :after_sailing {
    page.tab.click("New islands")
    page.tab.click("Sail")
  }

  expect asks_at_reload(page.tab) == (ending != :after_sailing)
}

test "the browser doesn't ask before a reload after a recipe, or a brush that changed nothing" {
  set_time_limit(10m)
  page = visit(World(first_seed))
  page.tab.click(role(:button, "All short"))
  page.tab.click("Short")
  page.click(page.viewport.on_map(vec2(10, 100)))
  expect not asks_at_reload(page.tab)
}
