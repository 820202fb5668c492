// A double click that closes a dialog does just what a single one does.
import random
import shading { vec2 }
import test_tabs { BrowserTab, css, role, wait }
import ./presses { Way, hold }
import ./readouts { current, friendships }
import ./session { first_seed }
import ./tools { Tool }
import ./visits { dab, visit, wait_for_ranking }
import ./world/world { World }

with test_tabs

fn titles(tab: BrowserTab) -> List<Text> { tab.texts(css(".mixture b")).sorted() }

test "a double click on Cancel or Remove leaves the map and Undo alone" {
  set_time_limit(10m)
  world = World(first_seed)
  page = visit(world)
  tab = page.tab
  tab.set_frame_rate(4)
  dab(page, world, "Short")
  tab.click(role(:button, "All middling"))
  dab(page, world, "Erase")
  wait_for_ranking()
  expect current(tab) == ["Your mix 2 2,782"]

  recipes: List<Text> = ["A few of each", "All middling", "Neighbors only"]
  tab.click("Remove Your mix 1")
  tab.double_click("Cancel")
  expect titles(tab) == recipes + ["Your mix 1", "Your mix 2"] and friendships(tab) == 2_782

  tab.click("Remove Your mix 1")
  tab.double_click(css("dialog .danger"))
  expect titles(tab) == recipes + ["Your mix 2"] and friendships(tab) == 2_782

  tab.click("Undo")
  expect titles(tab) == recipes and current(tab) == ["All middling 3,000"]
  expect friendships(tab) == 3_000

  wait(1s)
  dab(page, world, "Erase")
  expect friendships(tab) == 2_782
}

// Presses a pixel of the window, whether or not a dialog is open.
fn press_window(tab: BrowserTab, way: Way, x: F64, y: F64, time: Duration) {
  within = if tab.count(css("dialog")) > 0 { "dialog" } else { "html" }
  box = tab.bounding_box(css(within))
  hold(tab, way, vec2(F32(x - box.x), F32(y - box.y)), time, within: within)
}

// All that a press could change, but for the hint that names whoever lives under the pointer.
fn readings(tab: BrowserTab) -> List<Text> {
  tab.texts(css(".ledger, .room, .panel, .hint, [aria-pressed=true], :focus, dialog"))
    .filter(text => not text.ends_with("to follow it.") and not text.ends_with("pinch to zoom."))
}

// A button that opens a dialog, and where to press to close it. "How it works" also closes at a
// press outside it, which may be over the map, a recipe, a tool or another dialog's button.
const closings: List<(Text, Text)> = [
  ("New islands", "Cancel"),
  ("How it works", "Close"),
  ("How it works", "All short"),
  ("How it works", "Send"),
  ("How it works", "painted"),
  ("How it works", "New islands"),
  ("New islands", "Sail"),
]

test "however a dialog is closed, and with any tool, the rest of a double press changes nothing" {
  set_time_limit(10m)
  (tab, way) = (visit(World(first_seed)).tab, each(Way.mouse, Way.finger))
  tab.set_frame_rate(4)
  var rng = random.new(1)
  for (opener, closer) in closings {
    for tool in rng.sample(Tool.all, if closer == "Cancel" { 6 } else { 1 }) {
      for target in [tool.label, opener] { tab.click(target) }
      if closer == "Close" { tab.focus(closer) }
      box = tab.bounding_box(css("button, small", text: closer))
      (x, y) = (box.x + box.width / 2.0, box.y + box.height / 2.0)
      press_window(tab, way, x, y, 50ms)
      expect tab.count(css("dialog")) == 0
      after_one = readings(tab)

      // The second press may come late, land a little way off, and linger.
      wait([0ms, 150ms, 500ms][rng.below(3)])
      (dx, dy) = (F64(rng.between(-10, 10)), F64(rng.between(-10, 10)))
      press_window(tab, way, x + dx, y + dy, [0ms, 400ms][rng.below(2)])
      wait(1s)
      expect readings(tab) == after_one
    }
  }
}

test "a press elsewhere counts at once, and one on the same spot counts a second later" {
  set_time_limit(10m)
  (tab, way) = (visit(World(first_seed)).tab, each(Way.mouse, Way.finger))
  tab.set_frame_rate(4)
  for target in ["Middling", "New islands"] { tab.click(target) }
  box = tab.bounding_box("Cancel")
  press_window(tab, way, box.x + 20.0, box.y + 10.0, 0ms)
  press_window(tab, way, 374.0, 341.0, 0ms)
  expect friendships(tab) == 155

  tab.click("New islands")
  for _ in 0..2 { press_window(tab, way, box.x + 20.0, box.y + 10.0, 0ms) }
  wait(1s)
  press_window(tab, way, box.x + 20.0, box.y + 10.0, 0ms)
  expect friendships(tab) == 160
}
