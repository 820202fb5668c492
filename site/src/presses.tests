// Helpers for tests that press on the page by mouse, finger or keys.
import math { tau }
import random { Rng }
import shading { Vec2, direction, vec2 }
import test_tabs { BrowserTab, css, wait }

pub type Way = mouse | finger | keys

// Presses at a pixel of the canvas, or of another element. The keys take the cross as near to that
// as its steps allow, and hold Enter down.
pub fn press(tab: BrowserTab, way: Way, pixel: Vec2, within: Str = "canvas") {
  (x, y) = (F64(pixel.x), F64(pixel.y))
  match way {
    :mouse => {
      tab.point_at(css(within), x, y)
      tab.pointer_down()
    }
    :finger => tab.finger_down(css(within), x, y)
    :keys => {
      show_cross(tab)
      move(tab, way, pixel)
      tab.key_down("enter")
    }
  }
}

pub fn move(tab: BrowserTab, way: Way, pixel: Vec2) {
  (x, y) = (F64(pixel.x), F64(pixel.y))
  match way {
    :mouse => tab.point_at(css("canvas"), x, y)
    :finger => tab.finger_move(css("canvas"), x, y)
    :keys => {
      steps = (pixel - cross_of(tab)) / 8
      for (count, back, on) in [(steps.x, "left", "right"), (steps.y, "up", "down")] {
        for _ in 0..count.abs().round().to_int_clamped() {
          tab.press("shift+{if count < 0 { back } else { on }}")
        }
      }
    }
  }
}

pub fn let_go(tab: BrowserTab, way: Way) {
  match way {
    :mouse => tab.pointer_up()
    :finger => tab.finger_up()
    :keys => tab.key_up("enter")
  }
}

pub fn click(tab: BrowserTab, way: Way, pixel: Vec2) {
  press(tab, way, pixel)
  let_go(tab, way)
}

// Presses, moves in one go, and lets go at once.
pub fn drag(tab: BrowserTab, way: Way, from: Vec2, to: Vec2) {
  press(tab, way, from)
  move(tab, way, to)
  let_go(tab, way)
}

// Presses, keeps still for a while, and lets go.
pub fn hold(tab: BrowserTab, way: Way, pixel: Vec2, time: Duration, within: Str = "canvas") {
  press(tab, way, pixel, within: within)
  wait(time)
  let_go(tab, way)
}

// Presses a control. The keys get to it by Tab alone, from wherever the focus is.
pub fn use(tab: BrowserTab, way: Way, target: Str) {
  match way {
    :mouse => tab.click(target)
    :finger => tab.tap(target)
    :keys => {
      tab_to(tab, target)
      tab.press("enter")
    }
  }
}

pub fn cross_of(tab: BrowserTab) -> Vec2 {
  box = tab.bounding_box(css(".cross"))
  vec2(F32(box.x + box.width / 2.0), F32(box.y + box.height / 2.0))
}

// The cross shows when Tab reaches the map, or else once it's moved.
fn show_cross(tab: BrowserTab) {
  if not tab.is_focused(css("canvas")) { return tab_to(tab, css("canvas")) }
  for key in ["shift+left", "shift+right"] { tab.press(key) }
}

// Tab may lead out of the page at its end, so this also looks backward.
fn tab_to(tab: BrowserTab, target: Str) {
  for key in ["tab", "shift+tab"] {
    for _ in 0..45 {
      if tab.is_focused(target) { return }
      if key == "tab" and tab.is_focused("New islands") { break }
      tab.press(key)
    }
  }

  panic("Tab doesn't reach {target}")
}

// A move of whole pixels, in any direction.
pub fn draw_hop(edit rng: Rng, longest: Int) -> Vec2 {
  (turn, stretch) = rng.float32_pair()
  (direction(turn * tau) * stretch * F32(longest)).map(pixels => pixels.trunc())
}
