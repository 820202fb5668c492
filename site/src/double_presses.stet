// A dialog goes at the first half of a double click or tap, so the second half would land on
// whatever was behind it. This drops that half before the map or any control hears of it.
import browser
import page
import shading { Vec2, vec2 }

// The two halves land within this many pixels of each other.
const double_pixels: F32 = 48

// The dialog's answer has begun to be carried out within this long of the first half.
const answer_delay = 100ms

// The second half comes within this long after that.
const double_time = 500ms

// Where a pointer has just been let go while a dialog was open.
var first_half: Vec2? = none

// Whether the latest press is being dropped. A second finger shares the first's fate.
var is_dropping = false

pub fn watch(root: HTMLElement) {
  root.on_pointerup(event => if page.exists("dialog") { remember(pixel_of(event)) }, capture: true)
  root.on_pointerdown(event => hear_press(event, event.is_primary), capture: true)

  // These would move the focus and press a button.
  root.on_mousedown(event => if @is_dropping { drop(event) }, capture: true)
  root.on_click(event => hear_click(event), capture: true)
}

action remember(pixel: Vec2) {
  restart if running

  @first_half = pixel

  // Sailing keeps the page busy for about half a second, so one long sleep could run out before the
  // second half was heard. No sleep ends while the page is busy, so the first of these outlasts
  // that work, and the second gets its full time.
  await sleep(answer_delay)
  await sleep(double_time)
  @first_half = none
}

fn pixel_of(event: MouseEvent) -> Vec2 { vec2(F32(event.client_x), F32(event.client_y)) }

fn hear_press(event: MouseEvent, is_first_finger: Bool) {
  if is_first_finger {
    is_near = @first_half is some(first) and (pixel_of(event) - first).length() <= double_pixels
    @is_dropping = is_near and not page.exists("dialog")
  }

  if @is_dropping { drop(event) }
}

fn hear_click(event: MouseEvent) {
  // A click that comes from a key has no count.
  if @is_dropping and event.detail > 0 { drop(event) }
  @is_dropping = false
}

fn drop(event: Event) {
  event.prevent_default()
  event.stop_propagation()
}
