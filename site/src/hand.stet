// What the pointer does on the canvas, with each tool. A mouse, a finger or the keys can move it.
import shading { Vec2 }
import extra/gestures
import ./aim { pixel_of }
import ./brush { Track, patch_at }
import ./picks { islander_under, pick_coconut, pick_hut }
import ./rules/islanders { Islander }
import ./rules/network { Patch }
import ./session
import ./tools { Tool }

pub var tool = Tool.follow

var pointers = gestures.Pointers()

// A brush that's held down by a pointer, or else by Enter. Nothing else can move it meanwhile. Its
// dabs wait for as long as it may be the first finger of a pinch.
data Held { track: Track, pointer_id: Int? = none, may_be_pinch: Bool = false }

var held: Held? = none

// A stroke goes on until what began it is let go, even if a pinch or another tool cuts it short.
var is_pointer_in_stroke = false
var is_enter_in_stroke = false

pub live can_undo =
  session.world.can_undo() and not @is_pointer_in_stroke and not @is_enter_in_stroke

// The patch of the map that's under the brush.
pub live brushed: Patch? = if @tool.is_brush {
  aim.pixel.map(pixel => patch_under(pixel))
} else {
  none
}

// Whoever lives under the pointer, unless it holds a brush.
pub live host: Islander? = if not @tool.is_brush and aim.pixel is some(pixel) {
  islander_under(pixel)
} else {
  none
}

pub fn choose(chosen: Tool) {
  put_down()
  picks.forget_sender()
  @tool = chosen
}

pub fn undo() {
  if @can_undo { session.undo() }
}

fn patch_under(pixel: Vec2) -> Patch {
  patch_at(session.viewport.on_map(pixel), session.viewport.meters_per_pixel())
}

// A second finger, or any button but the main one, moves the view whatever the tool.
pub fn press(event: PointerEvent) {
  if @held is some(held) and held.may_be_pinch { @held = none } else { put_down() }
  @pointers.press(event)
  aim.point_at(event)
  is_brushing = @tool.is_brush and event.button == 0 and @pointers.count() == 1
  if is_brushing {
    @held = Held {
      track: track_from(pixel_of(event)),
      pointer_id: event.id,
      may_be_pinch: event.touch,
    }
  }

  if @pointers.count() == 1 {
    session.begin_stroke()
    (@is_pointer_in_stroke, @is_enter_in_stroke) = (is_brushing, false)
  }
}

fn is_bystander(event: PointerEvent) -> Bool { @held is some(held) and held.pointer_id != event.id }

pub fn move(event: PointerEvent) {
  if is_bystander(event) { return }
  aim.point_at(event)
  motion = @pointers.move(event)
  if @held is not none { drag() } else if motion is some(moved) { session.move_view(moved) }
}

pub fn lift(event: PointerEvent) {
  is_tap = @pointers.lift(event) and event.button == 0
  if is_bystander(event) { return }
  if @held is not none {
    aim.point_at(event)
    drag()
    dab()
    @held = none
  } else if is_tap {
    tap(pixel_of(event))
  }

  release_pointer()
}

pub fn cancel(event: PointerEvent) {
  @pointers.cancel(event)
  if is_bystander(event) { return }
  put_down()
  release_pointer()
}

fn release_pointer() {
  if @pointers.count() == 0 { @is_pointer_in_stroke = false }
}

pub fn leave() {
  if @held is none { aim.clear() }
}

pub fn move_cross(steps: Vec2) {
  if @is_pointer_in_stroke { return }
  aim.move_cross(steps, session.viewport.size)
  drag()
}

// Nothing is done at a spot that the student can't see, so the first press may only show the cross.
// A key that's held keeps a brush going, as a button does.
pub fn press_at_cross(is_repeat: Bool) {
  if @is_pointer_in_stroke { return }
  if not is_repeat {
    put_down()
    session.begin_stroke()
  }

  @is_enter_in_stroke = @tool.is_brush

  was_showing = aim.cross is not none
  move_cross(Vec2.zero())
  pixel = aim.cross else return
  if @tool.is_brush and @held is none { @held = Held { track: track_from(pixel) } }
  if not was_showing { return }
  if @tool.is_brush { dab() } else if not is_repeat { tap(pixel) }
}

pub fn release_enter() {
  if @is_enter_in_stroke { put_down() }
  @is_enter_in_stroke = false
}

fn tap(pixel: Vec2) {
  match @tool {
    :follow => pick_coconut(pixel)
    :send => pick_hut(pixel)
    :short | :middling | :enormous | :erase => work_on([patch_under(pixel)])
  }
}

// A brush that's held still goes on working, like a spray can. Enter has its repeats for that.
task spray {
  run while @held is not none
  restart on aim.driver

  // This gives the second finger of a pinch time to land.
  if aim.driver == :finger { await sleep(200ms) }
  loop {
    await sleep(80ms)
    if aim.driver == :keys { catch_up() } else { dab() }
  }
}

// A brush also passes over the map when the view moves under it.
task follow_view {
  run while @held is not none
  restart on session.viewport

  if edit @held is some(held) and aim.pixel is some(pixel) {
    held.track.follow_view(session.viewport.on_map(pixel), session.viewport.meters_per_pixel())
  }
}

fn track_from(pixel: Vec2) -> Track {
  Track(session.viewport.on_map(pixel), session.viewport.meters_per_pixel())
}

// Brings a held brush to the pointer.
fn drag() {
  if edit @held is some(held) and aim.pixel is some(pixel) {
    held.track.extend(session.viewport.on_map(pixel))
  }

  work()
}

fn dab() {
  if edit @held is some(held) {
    held.track.dab()
    held.may_be_pinch = false
  }

  work()
}

// Dabs if there's anything that a held brush has passed over and not yet worked on.
fn catch_up() {
  if @held is some(held) and held.track.has_moved() { dab() }
}

fn put_down() {
  catch_up()
  @held = none
}

fn work() {
  swaths = if edit @held is some(held) and not held.may_be_pinch {
    held.track.take_dabs()
  } else {
    []
  }

  for swath in swaths { work_on(swath) }
}

fn work_on(swath: [Patch]) {
  if @tool.reach is some(reach) { session.befriend(swath, reach) } else { session.erase(swath) }
}
