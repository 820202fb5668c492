// What a stroke touches, as the page shows it.
import shading { Vec2, vec2 }
import test_tabs { BrowserTab, css, role, wait }
import ./session { first_seed }
import ./visits { friendships, rows, visit }
import ./world/world { World }

with test_tabs

// Kala's hut, on the canvas of a wide window and of a phone.
const kala = vec2(374, 341)
const kala_on_phone = vec2(182, 247)

type Way = mouse | finger

fn press(tab: BrowserTab, way: Way, pixel: Vec2) {
  (x, y) = (F64(pixel.x), F64(pixel.y))
  match way {
    :mouse => {
      tab.point_at(css("canvas"), x, y)
      tab.pointer_down()
    }
    :finger => tab.finger_down(css("canvas"), x, y)
  }
}

fn move(tab: BrowserTab, way: Way, pixel: Vec2) {
  (x, y) = (F64(pixel.x), F64(pixel.y))
  match way {
    :mouse => tab.point_at(css("canvas"), x, y)
    :finger => tab.finger_move(css("canvas"), x, y)
  }
}

fn let_go(tab: BrowserTab, way: Way) {
  match way {
    :mouse => tab.pointer_up()
    :finger => tab.finger_up()
  }
}

// Presses, moves right in one go, and lets go after a while.
fn slip(tab: BrowserTab, way: Way, from: Vec2, pixels: Int, time: Duration) {
  press(tab, way, from)
  move(tab, way, from + vec2(F32(pixels), 0))
  wait(time)
  let_go(tab, way)
}

fn open_with_eraser(world: World) -> BrowserTab {
  tab = visit(world).tab
  tab.set_frame_rate(4)
  for target in [role(:button, "All middling"), "Erase"] { tab.click(target) }
  tab
}

test "a click of the eraser that slips ends the friendships that it passes over" {
  set_time_limit(10m)
  tab = open_with_eraser(World(first_seed))
  for (pixels, least, most) in [(6, 2_760, 2_782), (16, 2_725, 2_755), (0, 2_782, 2_782)] {
    slip(tab, :mouse, kala, pixels, 60ms)
    expect least <= friendships(tab) <= most
    tab.click("Undo")
    expect friendships(tab) == 3_000
  }
}

test "a click of a brush that slips makes five friendships, and a slow one makes ten" {
  set_time_limit(10m)
  tab = visit(World(first_seed)).tab
  tab.click("Short")
  slip(tab, :mouse, kala, 0, 0ms)
  wait(400ms)
  expect rows(tab)[0] == "Your mix 1 55 50 50 43.2 87%"

  for pixels in [0, 6, 16] {
    for (time, expected) in [(60ms, 155), (100ms, 160)] {
      tab.click("Undo")
      slip(tab, :mouse, kala, pixels, time)
      expect friendships(tab) == expected
    }
  }
}

test "on a phone, a tap of a brush that slips makes five friendships" {
  set_time_limit(10m)
  tab = visit(World(first_seed), width: 360, height: 740).tab
  tab.tap("Short")
  for pixels in [11, 14, 16] {
    slip(tab, :finger, kala_on_phone, pixels, 250ms)
    expect friendships(tab) == 155
    tab.tap("Undo")
  }
}

test "a quick drag of the eraser leaves nothing for a click at either of its ends" {
  set_time_limit(10m)
  tab = open_with_eraser(World(first_seed))
  slip(tab, :mouse, kala, 50, 0ms)
  left = friendships(tab)
  expect 2_620 <= left <= 2_655

  for end in [kala, kala + vec2(50, 0)] { slip(tab, :mouse, end, 0, 0ms) }
  expect friendships(tab) == left
}
