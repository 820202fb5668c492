// The tool that's in hand, and what each press on the canvas does with it.
import shading { Vec2 }
import extra/gestures
import ./aim
import ./brushing { patch_under }
import ./picks
import ./rules/islanders { Islander }
import ./rules/network { Patch }
import ./session
import ./tools { Tool }

pub var tool = Tool.follow

var pointers = gestures.Pointers()

pub live can_undo = session.world.can_undo() and brushing.holder is none

// The patch of the map that's under the brush.
pub live brushed: Patch? = if @tool.is_brush {
  aim.pixel.map(pixel => patch_under(pixel))
} else {
  none
}

// Whoever lives under the pointer, unless it holds a brush.
pub live host: Islander? = if not @tool.is_brush and aim.pixel is some(pixel) {
  picks.islander_under(pixel)
} else {
  none
}

live is_pointers_stroke = brushing.holder is some(:pointer(_))

pub fn choose(chosen: Tool) {
  brushing.cut_short()
  picks.forget_sender()
  @tool = chosen
}

pub fn undo() {
  if @can_undo { session.undo() }
}

// A second finger, or any button but the main one, moves the view whatever the tool.
pub fn press(event: PointerEvent) {
  brushing.give_way()
  @pointers.press(event)
  aim.point_at(event)
  if @pointers.count() != 1 { return }

  brushing.start_afresh()
  if @tool.is_brush and event.button == 0 {
    brushing.touch_down(@tool, :pointer(event.id), aim.pixel_of(event))
  }
}

// Whether something else is holding a brush on the map.
fn is_bystander(event: PointerEvent) -> Bool {
  brushing.is_down and brushing.holder != :pointer(event.id)
}

pub fn move(event: PointerEvent) {
  if is_bystander(event) { return }
  aim.point_at(event)
  motion = @pointers.move(event)
  if brushing.is_down {
    brushing.follow_aim()
  } else if motion is some(moved) {
    session.move_view(moved)
  }
}

pub fn lift(event: PointerEvent) {
  is_click = @pointers.lift(event) and event.button == 0
  if is_bystander(event) { return }
  if brushing.is_down {
    aim.point_at(event)
    brushing.follow_aim()
    brushing.dab()
  } else if is_click {
    click(aim.pixel_of(event))
  }

  end_with_last_pointer()
}

pub fn cancel(event: PointerEvent) {
  @pointers.cancel(event)
  end_with_last_pointer()
}

// A stroke that became a pinch lasts until both fingers have left.
fn end_with_last_pointer() {
  if @is_pointers_stroke and @pointers.count() == 0 { brushing.end() }
}

pub fn leave() {
  if not brushing.is_down { aim.clear() }
}

pub fn move_cross(steps: Vec2) {
  if @is_pointers_stroke { return }
  aim.move_cross(steps, session.viewport.size)
  brushing.follow_aim()
}

// Nothing is done at a spot that the student can't see, so the first press may only show the cross.
// A key that's held keeps a brush going, as a button does.
pub fn press_enter(is_repeat: Bool) {
  if @is_pointers_stroke { return }
  if not is_repeat { brushing.start_afresh() }

  was_showing = aim.cross is not none
  move_cross(Vec2.zero())
  pixel = aim.cross else return
  if @tool.is_brush {
    if not brushing.is_down { brushing.touch_down(@tool, :enter, pixel) }
    if was_showing { brushing.dab() }
  } else {
    brushing.end()
    if was_showing and not is_repeat { click(pixel) }
  }
}

pub fn release_enter() {
  if brushing.holder == :enter { brushing.end() }
}

fn click(pixel: Vec2) {
  match @tool {
    :follow => picks.pick_coconut(pixel)
    :send => picks.pick_hut(pixel)

    // This brush was picked up in the middle of the click, so it never touched down, and has no
    // track to dab from. The click still counts, with the tool that's in hand when it ends.
    :short | :middling | :enormous | :erase => brushing.apply(@tool, [patch_under(pixel)])
  }
}
