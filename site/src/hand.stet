// What the pointer does on the canvas, with each tool. A mouse, a finger or the keys can move it.
import shading { Vec2, vec2 }
import extra/gestures
import ./brush { dabs_between, patch_at }
import ./picture/picking { coconut_at, islander_at }
import ./picture/scene { Scene }
import ./rules/islanders { Islander }
import ./rules/network { Patch }
import ./session
import ./tools { Tool }
import ./world/trial { Errand }

// A tap picks whatever is nearest within this many pixels.
const finger_pixels: F32 = 26

// The keys move the pointer this far at each press.
const step_pixels: F32 = 8

pub var tool = Tool.follow

// The first of the two huts that the send tool asks for.
pub var sender: Islander? = none

var pointers = gestures.Pointers()

// These two are on the canvas. `last_dab` is none unless a brush is held down.
var pointer: Vec2? = none
var last_dab: Vec2? = none

// A stroke goes on until what began it is let go, even if a pinch or another tool cuts it short.
var is_pointer_in_stroke = false
var is_enter_in_stroke = false

pub live can_undo =
  session.world.can_undo() and not @is_pointer_in_stroke and not @is_enter_in_stroke

type Driver = mouse | finger | keys

// What last moved the pointer.
var driver = Driver.mouse

// The keys have no cursor of their own, so a cross is drawn for them.
pub live cross: Vec2? = if @driver == :keys { @pointer } else { none }

// The patch of the map that's under the brush.
pub live brushed: Patch? = if @tool.is_brush {
  @pointer.map(pixel => patch_under(pixel))
} else {
  none
}

// Whoever lives under the pointer, unless it holds a brush.
pub live host: Islander? = if not @tool.is_brush and @pointer is some(pixel) {
  islander_under(pixel)
} else {
  none
}

pub fn choose(chosen: Tool) { (@tool, @last_dab, @sender) = (chosen, none, none) }

pub fn undo() {
  if @can_undo { session.undo() }
}

fn pixel_of(event: PointerEvent) -> Vec2 { vec2(F32(event.x), F32(event.y)) }

fn track(event: PointerEvent) {
  (@pointer, @driver) = (pixel_of(event), if event.touch { Driver.finger } else { Driver.mouse })
}

fn patch_under(pixel: Vec2) -> Patch {
  patch_at(session.viewport.on_map(pixel), session.viewport.meters_per_pixel())
}

fn islander_under(pixel: Vec2) -> Islander? {
  meters = finger_pixels * session.viewport.meters_per_pixel()
  islander_at(session.world.huts, session.viewport.on_map(pixel), meters)
}

// A second finger, or any button but the main one, moves the view whatever the tool.
pub fn press(event: PointerEvent) {
  @pointers.press(event)
  track(event)
  is_brushing = @tool.is_brush and event.button == 0 and @pointers.count() == 1
  @last_dab = if is_brushing { @pointer } else { none }
  if @pointers.count() == 1 {
    session.begin_stroke()
    (@is_pointer_in_stroke, @is_enter_in_stroke) = (is_brushing, false)
  }
}

pub fn move(event: PointerEvent) {
  track(event)
  motion = @pointers.move(event) else return
  match @last_dab {
    none => session.move_view(motion)
    some(dabbed) => for pixel in dabs_between(dabbed, pixel_of(event)) { dab(pixel) }
  }
}

pub fn lift(event: PointerEvent) {
  if @pointers.lift(event) and event.button == 0 { tap(pixel_of(event)) }
  release_pointer()
}

pub fn cancel(event: PointerEvent) {
  @pointers.cancel(event)
  release_pointer()
}

fn release_pointer() {
  @last_dab = none
  if @pointers.count() == 0 { @is_pointer_in_stroke = false }
}

pub fn leave() { @pointer = none }

// Moves the cross by some steps. If it isn't showing, it starts from the middle of the canvas.
pub fn move_cross(steps: Vec2) {
  size = session.viewport.size
  from = @cross else size / 2
  (@pointer, @driver) = ((from + steps * step_pixels).max(Vec2.zero()).min(size), :keys)
}

// Nothing is done at a spot that the student can't see, so the first press may only show the cross.
// A key that's held keeps a brush going, as a button does.
pub fn press_at_cross(is_repeat: Bool) {
  if not is_repeat and not @is_pointer_in_stroke { session.begin_stroke() }
  @is_enter_in_stroke = @tool.is_brush

  was_showing = @cross is not none
  move_cross(Vec2.zero())
  if was_showing and (@tool.is_brush or not is_repeat) and @cross is some(pixel) { tap(pixel) }
}

pub fn release_enter() { @is_enter_in_stroke = false }

fn tap(pixel: Vec2) {
  match @tool {
    :follow => pick_coconut(pixel)
    :send => pick_hut(pixel)
    :short | :middling | :enormous | :erase => dab(pixel)
  }
}

fn pick_coconut(pixel: Vec2) {
  (scene, point) = (Scene(session.viewport, session.world.post.now), session.viewport.on_map(pixel))
  picked = coconut_at(session.world.post, session.world.followed, scene, point, finger_pixels)
  session.follow(picked)
}

// Picking the sender's hut again calls the coconut off.
fn pick_hut(pixel: Vec2) {
  picked = islander_under(pixel) else return
  match @sender.take() {
    none => @sender = picked
    some(from) => if from != picked { session.send(Errand { from: from.id, to: picked.id }) }
  }
}

// A brush that's held still goes on working, like a spray can.
task spray {
  run while @last_dab is not none

  // A finger may be the first of a pinch.
  if @driver == :finger { await sleep(200ms) }
  loop {
    await sleep(80ms)
    if @pointer is some(pixel) { dab(pixel) }
  }
}

fn dab(pixel: Vec2) {
  patch = patch_under(pixel)
  if @last_dab is not none { @last_dab = pixel }
  if @tool.reach is some(reach) { session.befriend(patch, reach) } else { session.erase(patch) }
}
