// What a press does when another tool, finger, key or control comes in the middle of it.
import shading { vec2 }
import test_tabs { BrowserTab, css, role, wait }
import ./presses { Way, click, drag, let_go, move, press }
import ./readouts { current, friendships, rows }
import ./session { first_seed }
import ./visits { kalas_hut, open_with_eraser, visit }
import ./world/world { World }

with test_tabs

fn expect_one_undo_restores_all(tab: BrowserTab) {
  tab.click("Undo")
  expect friendships(tab) == 3_000 and current(tab) == ["All middling 3,000"]
}

test "another tool cuts a stroke short, but Undo waits until the button is let go" {
  set_time_limit(10m)
  tab = open_with_eraser(World(first_seed))
  press(tab, :mouse, kalas_hut)
  move(tab, :mouse, kalas_hut + vec2(50, 0))
  tab.press("3")
  expect tab.texts(css(".toolbar [aria-pressed=true]")) == ["Short"] and friendships(tab) == 2_627

  move(tab, :mouse, vec2(534, 341))
  wait(1s)
  tab.press("ctrl+z")
  expect friendships(tab) == 2_627 and tab.is_disabled("Undo")
  let_go(tab, :mouse)
  expect friendships(tab) == 2_627
  expect_one_undo_restores_all(tab)
}

test "a second finger that lands late cuts a stroke short, but Undo waits until both are lifted" {
  set_time_limit(10m)
  (tab, canvas) = (open_with_eraser(World(first_seed)), css("canvas"))
  press(tab, :finger, kalas_hut)
  wait(500ms)
  tab.finger_down(canvas, 434.0, 341.0, finger: 2)
  expect friendships(tab) == 2_782

  move(tab, :finger, vec2(324, 341))
  tab.finger_move(canvas, 484.0, 341.0, finger: 2)
  let_go(tab, :finger)
  expect tab.is_disabled("Undo")
  tab.finger_up(finger: 2)
  expect tab.is_enabled("Zoom out") and friendships(tab) == 2_782
  expect_one_undo_restores_all(tab)
}

test "the keys can't take a brush from the mouse" {
  set_time_limit(10m)
  tab = open_with_eraser(World(first_seed))
  press(tab, :mouse, kalas_hut)
  for _ in 0..20 { tab.press("shift+right") }
  tab.press("enter")
  expect tab.count(css(".cross")) == 0 and tab.is_disabled("Undo")
  let_go(tab, :mouse)
  expect friendships(tab) == 2_782
  expect_one_undo_restores_all(tab)
}

test "after a recipe in the middle of a stroke, the rest is a new stroke of a new mix" {
  set_time_limit(10m)
  tab = visit(World(first_seed)).tab
  tab.set_frame_rate(4)
  tab.click("Erase")
  press(tab, :mouse, kalas_hut)
  wait(500ms)
  expect current(tab) == ["Your mix 1 48 49 47"]

  tab.press_in(role(:button, "All middling"), "enter")
  wait(500ms)
  let_go(tab, :mouse)
  wait(500ms)
  expect current(tab) == ["Your mix 2 2,782"] and rows(tab).has("Your mix 2 2,782 21.9 96%")

  expect_one_undo_restores_all(tab)
  expect rows(tab).filter(row => row.starts_with("Your mix")) == ["Your mix 1 48 49 47 43.8 87%"]
}

test "a coconut is called off by a second click on its sender's hut, or by another tool" {
  set_time_limit(10m)
  tab = visit(World(first_seed)).tab
  tab.set_frame_rate(4)
  tab.click("Send")
  for is_clicked_again in [true, false] {
    click(tab, :mouse, kalas_hut)
    expect tab.texts(css(".hint")) == ["Kala has painted a coconut. Click the hut that it's for."]
    if is_clicked_again {
      wait(1s)
      click(tab, :mouse, kalas_hut)
    } else {
      for key in ["1", "2"] { tab.press(key) }
    }

    expect tab.texts(css(".hint, .painted b")) == ["550", "Click a hut to send a coconut from it."]
    wait(1s)
  }
}

test "a stroke goes on under the sidebar, and can be let go there" {
  set_time_limit(10m)
  tab = open_with_eraser(World(first_seed))
  for _ in 0..2 { tab.click("Zoom in") }
  for (end, left) in [(vec2(780, 300), 2_965), (vec2(1_050, 300), 2_950)] {
    drag(tab, :mouse, vec2(700, 300), end)
    expect friendships(tab) == left
    expect_one_undo_restores_all(tab)
  }
}

test "a right click erases nothing" {
  set_time_limit(10m)
  tab = open_with_eraser(World(first_seed))
  tab.right_click(css("canvas"))
  wait(1s)
  expect friendships(tab) == 3_000 and tab.is_disabled("Undo")
}

test "a brush that's picked up in the middle of a click dabs once, when that's let go" {
  set_time_limit(10m)
  tab = visit(World(first_seed)).tab
  tab.set_frame_rate(4)
  for way in [Way.mouse, Way.finger] {
    tab.click("Follow")
    press(tab, way, kalas_hut)
    tab.press("3")
    wait(1s)
    expect friendships(tab) == 150
    let_go(tab, way)
    expect friendships(tab) == 155
    tab.click("Undo")
  }
}

test "another brush cuts short a stroke by Enter, and goes on with it when Enter repeats" {
  set_time_limit(10m)
  tab = visit(World(first_seed)).tab
  tab.set_frame_rate(4)
  tab.click("Short")
  press(tab, :keys, vec2(370, 350))
  tab.press("4")
  move(tab, :keys, vec2(410, 350))
  expect friendships(tab) == 155 and tab.is_disabled("Undo")

  tab.key_repeat("enter")
  let_go(tab, :keys)
  expect friendships(tab) == 160
  tab.click("Undo")
  expect friendships(tab) == 150
}
