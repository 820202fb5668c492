// Using the page with no mouse.
import test_tabs { BrowserTab, css, open_tab, role }
import ./session { first_seed }
import ./tools { Tool }
import ./visits { visit, wait_for_ranking }
import ./world/world { World }

with test_tabs

test "the keys that the help lists all work" {
  set_time_limit(10m)
  tab = open_tab("/")
  tab.click("How it works")
  expect tab.has_text(role(:dialog), "Pause or play")
  expect tab.texts(css("dialog dl"))[0].contains("Undo the latest stroke Ctrl Z")
  tab.click("Close")

  for key in ["4", "p", "n"] { tab.press(key) }
  expect tab.texts(css(".toolbar [aria-pressed=true]")) == ["Middling"]
  expect tab.attribute("Pause", "aria-pressed") == "true" and tab.count(css(".standing")) == 1
  tab.press("escape")
  expect tab.count(css(".standing")) == 0
}

test "a student with only a keyboard can brush in friendships" {
  set_time_limit(10m)
  tab = visit(World(first_seed)).tab
  tab.focus(css("canvas"))
  for key in ["4", "shift+left", "enter"] { tab.press(key) }
  wait_for_ranking()
  expect tab.texts(css(".current")) == ["Your mix 1 50 55 50"]
}

fn readings(tab: BrowserTab) -> List<Text> { tab.texts(css(".ledger, .hint, .panel")) }

test "every tool does the same from the keyboard as it does with a mouse" {
  set_time_limit(40m)
  world = World(first_seed)
  (page, keyed) = (visit(world), visit(world).tab)
  (moused, middle) = (page.tab, page.viewport.size / 2)
  for tab in [moused, keyed] { tab.set_frame_rate(4) }

  // The cross starts in the middle of the canvas, and each press moves it 8 pixels.
  keyed.focus(css("canvas"))
  var x = F64(middle.x), y = F64(middle.y)
  for tool in Tool.all {
    for tab in [moused, keyed] {
      tab.press("escape")
      tab.press("{Int(tool) + 1}")
    }

    before = keyed.texts(css(".panel"))
    for (across, down, dx, dy) in [("left", "down", -24.0, 8.0), ("right", "up", 24.0, -8.0)] {
      for key in [across, across, across, down] { keyed.press("shift+{key}") }
      (x, y) = (x + dx, y + dy)
      moused.point_at(css("canvas"), x, y)
      expect readings(keyed) == readings(moused)

      keyed.press("enter")
      moused.pointer_down()
      moused.pointer_up()
      wait_for_ranking()
      expect readings(keyed) == readings(moused)
    }

    expect keyed.texts(css(".panel")) != before
  }
}

test "the cross shows where Enter will click, stays on the map, and gives way to the mouse" {
  set_time_limit(10m)
  page = visit(World(first_seed))
  tab = page.tab
  tab.click("Erase")
  tab.focus(css("canvas"))
  tab.press("enter")
  wait_for_ranking()
  expect tab.texts(css(".current b")) == ["A few of each"] and tab.is_visible(css(".steering"))
  box = tab.bounding_box(css(".cross"))
  expect (box.x + box.width / 2.0, box.y + box.height / 2.0) == (370.0, 350.0)

  for _ in 0..50 { tab.press("shift+up") }
  expect tab.bounding_box(css(".cross")).y == -box.height / 2.0

  tab.point_at(css("canvas"), 300.0, 300.0)
  expect tab.count(css(".cross")) == 0
  tab.press("tab")
  tab.press("shift+tab")
  expect tab.count(css(".cross")) == 1
}
