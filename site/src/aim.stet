// Where on the canvas the student is pointing, with a mouse, a finger or the keys' cross.
import shading { Vec2, vec2 }

// The keys move the cross this far at each press.
const step_pixels: F32 = 8

pub type Driver = mouse | finger | keys

pub var pixel: Vec2? = none

// What last moved it.
pub var driver = Driver.mouse

// The keys have no cursor of their own, so a cross is drawn for them.
pub live cross: Vec2? = if @driver == :keys { @pixel } else { none }

pub fn pixel_of(event: PointerEvent) -> Vec2 { vec2(F32(event.x), F32(event.y)) }

pub fn point_at(event: PointerEvent) {
  (@pixel, @driver) = (pixel_of(event), if event.touch { Driver.finger } else { Driver.mouse })
}

// Moves the cross by some steps. If it isn't showing, it starts from the middle of the canvas.
pub fn move_cross(steps: Vec2, canvas_size: Vec2) {
  from = @cross else canvas_size / 2
  (@pixel, @driver) = ((from + steps * step_pixels).max(Vec2.zero()).min(canvas_size), :keys)
}

pub fn clear() { @pixel = none }
