// Undo, as the page shows it. That the friendships are the very same is tested in world/.
import shading { vec2 }
import test_tabs { css, role, wait }
import ./presses { let_go, move, press }
import ./readouts { current, ledger, number_in, room, rows }
import ./session { first_seed }
import ./visits { Visit, asks_at_reload, dab, visit, wait_for_ranking, wait_for_spray }
import ./world/landmarks { home_of, kala, kinimu }
import ./world/world { World }

with test_tabs

const first_rows: List<Text> = ["A few of each 50 50 50 43.4 87%", "Neighbors only 47.7 86%"]

test "Undo takes back one stroke of a mix, and brushing goes on in the same mix" {
  set_time_limit(10m)
  world = World(first_seed)
  page = visit(world)
  tab = page.tab
  expect tab.is_disabled("Undo")
  for _ in 0..2 { dab(page, world, "Short") }
  wait_for_ranking()
  expect rows(tab)[0].starts_with("Your mix 1 60 50 50 43.1 ")

  tab.click("Undo")
  undone = ["Your mix 1 55 50 50 43.2 87%"] + first_rows
  expect rows(tab) == undone and room(tab) == "155 of 12,000 friendships"
  expect tab.is_disabled("Undo")
  tab.press("ctrl+z")
  wait_for_ranking()
  expect rows(tab) == undone and room(tab) == "155 of 12,000 friendships"

  // The button had the focus when it was disabled, and the keys are still heard.
  tab.press("4")
  expect tab.texts(css(".toolbar [aria-pressed=true]")) == ["Middling"]
  dab(page, world, "Short")
  wait_for_ranking()
  expect current(tab) == ["Your mix 1 60 50 50"]
}

test "Ctrl+Z or ⌘Z takes back the mix that the eraser began, and its recipe is current again" {
  set_time_limit(10m)
  world = World(first_seed)
  page = visit(world)
  tab = page.tab
  tab.click(role(:button, "All middling"))
  for (key, mix) in [("ctrl+z", "Your mix 1"), ("meta+z", "Your mix 2")] {
    dab(page, world, "Erase")
    wait_for_ranking()
    tab.press("z")
    tab.press("ctrl+shift+z")
    expect current(tab) == ["{mix} 2,782"] and rows(tab).has("{mix} 2,782 21.9 96%")

    tab.press(key)
    expect rows(tab) == ["All middling 3,000 20.7 96%"] + first_rows
    expect current(tab) == ["All middling 3,000"] and room(tab) == "3,000 of 12,000 friendships"
  }
}

fn brush_kinimus_hut(page: Visit, world: World) {
  page.tab.click("Middling")
  page.click(home_of(world, kinimu))
}

test "the coconuts that a stroke freed are stranded again at once, on either tab" {
  set_time_limit(10m)
  world = World(first_seed)
  page = visit(world)
  tab = page.tab
  brush_kinimus_hut(page, world)
  expect ledger(tab) == ["550", "306", "45", "199"]
  for target in ["One coconut", "Undo", "Kinimu"] { tab.click(target) }
  expect ledger(tab) == ["550", "300", "51", "199"]
  expect tab.texts(css(".row-link")) == ["13", "196", "226", "261", "301"]
}

test "time isn't wound back, and a coconut that's followed stays followed" {
  set_time_limit(10m)
  world = World(first_seed)
  page = visit(world)
  tab = page.tab
  brush_kinimus_hut(page, world)
  visits.play(tab, 9s)
  tab.press("n")
  visits.play(tab, 1s)
  story = css("h2, .standing, .actual, .painted b, .delivered b")
  before = tab.texts(story)
  expect before.size == 5 and number_in(tab, ".actual b") > 0
  expect tab.count(css(".standing.traveling")) == 1

  tab.click("Undo")
  expect room(tab) == "150 of 12,000 friendships" and tab.texts(story) == before
}

test "a held brush is one stroke, and neither a dab that changes nothing nor a zoom loses it" {
  set_time_limit(10m)
  world = World(first_seed)
  page = visit(world)
  tab = page.tab
  tab.set_frame_rate(4)
  tab.click("100")
  dab(page, world, "Short")
  tab.click("Enormous")
  page.hold(home_of(world, kala), 2s)
  expect room(tab) == "100 of 100 friendships"

  dab(page, world, "Middling")
  for target in ["Zoom in", "Undo"] { tab.click(target) }
  expect room(tab) == "5 of 100 friendships" and current(tab) == ["Your mix 1 5"]
  expect rows(tab) == ["Your mix 1 5 47.5 86%", "Neighbors only 47.7 86%"]
}

test "Undo does nothing in the middle of a stroke, or while a dialog is open" {
  set_time_limit(10m)
  world = World(first_seed)
  page = visit(world)
  tab = page.tab
  tab.click("Erase")
  press(tab, :mouse, vec2(10, 330))
  move(tab, :mouse, vec2(730, 330))
  erased = room(tab)
  tab.press("ctrl+z")
  expect room(tab) == erased and erased != "150 of 12,000 friendships" and tab.is_disabled("Undo")
  let_go(tab, :mouse)

  for (opener, closer) in [("How it works", "Close"), ("New islands", "Cancel")] {
    tab.click(opener)
    tab.press("ctrl+z")
    tab.click(css("dialog h2"))
    tab.press("ctrl+z")
    tab.click(closer)
    expect room(tab) == erased
  }

  // A press is the middle of a stroke even before its first dab.
  press(tab, :mouse, vec2(10, 100))
  tab.press("ctrl+z")
  let_go(tab, :mouse)
  expect room(tab) == erased

  tab.click("Undo")
  expect room(tab) == "150 of 12,000 friendships" and rows(tab) == first_rows
}

test "on a phone, a finger's drag is taken back whole, even if it's interrupted" {
  set_time_limit(10m)
  tab = visit(World(first_seed), width: 360, height: 740).tab
  tab.tap("Erase")
  for is_lifted in [true, false] {
    press(tab, :finger, vec2(20, 240))
    move(tab, :finger, vec2(340, 240))
    if is_lifted { let_go(tab, :finger) } else { tab.cancel_touch() }
    expect room(tab) != "150 of 12,000 friendships"
    tab.tap("Undo")
    expect room(tab) == "150 of 12,000 friendships" and rows(tab) == first_rows
  }
}

test "Enter that's held is one stroke, which ends when it's let go or the map loses the focus" {
  set_time_limit(10m)
  tab = visit(World(first_seed)).tab
  tab.focus(css("canvas"))
  for key in ["4", "shift+left", "enter"] { tab.press(key) }
  for is_let_go in [true, false] {
    tab.key_down("enter")
    tab.key_repeat("enter")
    tab.press("ctrl+z")
    wait_for_spray()
    tab.key_repeat("enter")
    expect room(tab) == "170 of 12,000 friendships"

    if is_let_go { tab.key_up("enter") } else { tab.focus("Mixtures") }
    tab.press("ctrl+z")
    expect room(tab) == "155 of 12,000 friendships" and current(tab) == ["Your mix 1 50 55 50"]
  }
}

test "an Undo before the ranking has caught up leaves no row, and new islands have no stroke" {
  set_time_limit(10m)
  world = World(first_seed)
  page = visit(world)
  tab = page.tab
  dab(page, world, "Short")
  expect rows(tab) == first_rows and tab.is_enabled("Undo")
  tab.press("ctrl+z")
  wait(1s)
  expect rows(tab) == first_rows and current(tab) == ["A few of each 50 50 50"]

  dab(page, world, "Short")
  for target in ["New islands", "Sail"] { tab.click(target) }
  expect tab.is_disabled("Undo")
}

test "choosing a row leaves no stroke, and a mix stays if the row that it began from is removed" {
  set_time_limit(10m)
  world = World(first_seed)
  page = visit(world)
  tab = page.tab
  dab(page, world, "Short")
  wait_for_ranking()
  tab.click("Bring back Your mix 1")
  expect tab.is_disabled("Undo")
  dab(page, world, "Short")
  wait_for_ranking()
  expect current(tab) == ["Your mix 2 60 50 50"]

  for target in ["Remove Your mix 1", css("dialog .danger"), "Undo"] { tab.click(target) }
  expect current(tab) == ["Your mix 2 55 50 50"]
  expect rows(tab) == ["Your mix 2 55 50 50 43.2 87%"] + first_rows
}

test "the button works by keys, and the browser still asks before a reload afterward" {
  set_time_limit(10m)
  world = World(first_seed)
  page = visit(world)
  dab(page, world, "Short")
  page.tab.press_in("Undo", "enter")

  // The button is now disabled, and Tab goes on from it.
  page.tab.press("tab")
  expect page.tab.is_focused("Zoom in") and rows(page.tab) == first_rows
  expect asks_at_reload(page.tab)
}
