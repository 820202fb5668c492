// A double click that closes a dialog does just what a single one does.
import test_tabs { BrowserTab, css, role, wait }
import ./session { first_seed }
import ./visits { current, dab, friendships, visit }
import ./world/world { World }

with test_tabs

fn titles(tab: BrowserTab) -> List<Text> { tab.texts(css(".entry b")).sorted() }

test "a double click on Cancel or Remove leaves the map and Undo alone" {
  set_time_limit(10m)
  world = World(first_seed)
  page = visit(world)
  tab = page.tab
  tab.set_frame_rate(4)
  dab(page, world, "Short")
  tab.click(role(:button, "All middling"))
  dab(page, world, "Erase")
  wait(400ms)
  expect current(tab) == ["Your mix 2 2,782"]

  recipes: List<Text> = ["A few of each", "All middling", "Neighbors only"]
  tab.click("Remove Your mix 1")
  tab.double_click("Cancel")
  expect titles(tab) == recipes + ["Your mix 1", "Your mix 2"] and friendships(tab) == 2_782

  tab.click("Remove Your mix 1")
  tab.double_click(css("dialog .danger"))
  expect titles(tab) == recipes + ["Your mix 2"] and friendships(tab) == 2_782

  tab.click("Undo")
  expect titles(tab) == recipes and current(tab) == ["All middling 3,000"]
  expect friendships(tab) == 3_000

  wait(1s)
  dab(page, world, "Erase")
  expect friendships(tab) == 2_782
}
