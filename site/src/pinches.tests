// A pinch zooms, and changes no friendship, whatever the tool.
import random
import shading { vec2 }
import test_tabs { BrowserTab, css, wait }
import ./presses { drag, draw_hop, move, press }
import ./readouts { friendships, number_in }
import ./session { first_seed }
import ./visits { kalas_hut, open_with_eraser, visit, wait_for_ranking, wait_for_spray }
import ./world/world { World }

with test_tabs

test "with a brush in hand, the wheel and a pinch zoom, and one finger brushes" {
  set_time_limit(10m)
  (tab, canvas) = (visit(World(first_seed)).tab, css("canvas"))
  tab.click("Short")
  tab.scroll_by(canvas, 0.0, -200.0)
  expect tab.is_enabled("Zoom out")
  tab.click("Show all")
  expect tab.is_disabled("Zoom out")

  tab.finger_down(canvas, 340.0, 340.0)
  tab.finger_down(canvas, 400.0, 340.0, finger: 2)
  tab.finger_move(canvas, 460.0, 340.0, finger: 2)
  tab.finger_up(finger: 2)
  tab.finger_up()
  wait_for_ranking()
  expect tab.is_enabled("Zoom out") and tab.texts(css(".current b")) == ["A few of each"]

  drag(tab, :finger, vec2(340, 340), vec2(460, 340))
  wait_for_ranking()
  expect tab.texts(css(".current b")) == ["Your mix 1"]
  expect number_in(tab, ".current .legend .short") > 60
}

// A pinch over the middle of the largest island, whose second finger lands late.
fn pinch(tab: BrowserTab, lag: Duration) {
  canvas = css("canvas")
  tab.finger_down(canvas, 340.0, 340.0)
  wait(lag)
  tab.finger_down(canvas, 400.0, 340.0, finger: 2)
  tab.finger_move(canvas, 420.0, 340.0, finger: 2)
  wait_for_spray()
  tab.finger_up(finger: 2)
  tab.finger_up()
  wait_for_ranking()
}

test "with any brush, a pinch whose fingers land within a quarter second only zooms" {
  set_time_limit(10m)
  tab = visit(World(first_seed)).tab
  tab.set_frame_rate(4)
  for tool in ["Erase", "Short", "Middling", "Enormous"] {
    tab.click(tool)
    for lag in [0ms, 100ms, 250ms] {
      pinch(tab, lag)
      expect tab.texts(css(".current b")) == ["A few of each"]
      tab.click("Show all")
    }
  }

  // A finger that stays alone does spray.
  tab.finger_down(css("canvas"), 340.0, 340.0)
  wait(1s)
  expect number_in(tab, ".current .legend .enormous") > 55
}

test "a pinch only zooms, even if its first finger sets off before the second lands" {
  set_time_limit(10m)
  (tab, canvas) = (visit(World(first_seed), width: 360, height: 740).tab, css("canvas"))
  tab.tap("Short")
  for head_start in [0.0, 25.0] {
    tab.finger_down(canvas, 150.0, 247.0)
    tab.finger_move(canvas, 150.0 - head_start, 247.0)
    wait(100ms)
    tab.finger_down(canvas, 210.0, 247.0, finger: 2)
    tab.finger_move(canvas, 100.0, 247.0)
    tab.finger_move(canvas, 260.0, 247.0, finger: 2)
    for finger in [1, 2] { tab.finger_up(finger: finger) }
    expect friendships(tab) == 150 and tab.is_disabled("Undo") and tab.is_enabled("Zoom out")
    tab.tap("Show all")
  }
}

test "no pinch makes or ends a friendship, however its fingers move and lift" {
  set_time_limit(10m)
  (tab, canvas) = (open_with_eraser(World(first_seed)), css("canvas"))
  var rng = random.new(1)
  for round in 0..16 {
    tab.press("{3 + round % 4}")
    press(tab, :finger, kalas_hut)
    move(tab, :finger, kalas_hut + draw_hop(edit rng, [8, 16, 100][rng.below(3)]))
    wait(Duration.from_ms(rng.between(0, 250)))
    tab.finger_down(canvas, 420.0, 300.0, finger: 2)

    // One finger may leave well before the other, which goes on moving.
    for finger in if rng.chance(0.5) { [1, 2] } else { [2, 1] } {
      pixel = kalas_hut + draw_hop(edit rng, 100)
      tab.finger_move(canvas, F64(pixel.x), F64(pixel.y), finger: finger)
      wait([0ms, 400ms][rng.below(2)])
      tab.finger_up(finger: finger)
    }

    expect friendships(tab) == 3_000 and tab.is_disabled("Undo")
    tab.press_in(canvas, "0")
  }
}
