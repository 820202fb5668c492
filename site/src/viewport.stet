// Which part of the map the canvas shows. Points on the map are in meters, and those on the canvas
// are in CSS pixels.
import shading { Camera2d, Vec2, vec2 }
import extra/gestures { Motion }
import ./rules/islanders { Homes }
import ./world/land { point_of }

pub const closest_zoom: F32 = 24

// This many pixels of the canvas's width and height are left for the controls and a strip of sea.
const margin = vec2(40, 130)

// The toolbar is the tallest control, so this many meters more are shown to the south.
const southern_sea = vec2(0, 1_100)

// A followed coconut and its rim reach this many pixels from its porch.
const elbow_room: F32 = 16

// No control hides a coconut whose porch is between these two rows of the canvas.
pub data Clearing { top: F32, bottom: F32 }

// The upper controls end at `buttons`, and the toolbar has its `hints` above its `tools`. The hints
// are only words over the map, so they're the first to give way if there's too little room.
pub fn Clearing.between(buttons: F32, hints: F32, tools: F32) -> Clearing {
  top = min(buttons + elbow_room, (buttons + tools) / 2)
  Clearing { top, bottom: max(hints - elbow_room, top) }
}

// The huts lie between `northwest` and `southeast`, and all of them show at a zoom of 1.
pub type Viewport {
  northwest: Vec2,
  southeast: Vec2,
  center: Vec2,
  pub readonly zoom: F32 = 1,
  pub readonly size: Vec2 = vec2(1, 1),
  clearing: Clearing = Clearing { top: 0, bottom: 1 },
}

pub fn Viewport.around(homes: Homes) -> Viewport {
  var northwest = point_of(homes[0]), southeast = point_of(homes[0])
  for home in homes {
    (northwest, southeast) = (northwest.min(point_of(home)), southeast.max(point_of(home)))
  }

  southeast += southern_sea
  Viewport { northwest, southeast, center: northwest.mix(southeast, 0.5) }
}

// The hints come and go as the pointer moves, so a new clearing alone never moves the view.
pub fn Viewport.resize(edit self, size: Vec2, clearing: Clearing? = none) {
  before = @size
  @size = size.max(vec2(1, 1))
  @clearing = clearing else Clearing { top: 0, bottom: @size.y }
  if @size != before { @drag_to(@center) }
}

pub fn Viewport.meters_per_pixel(self) -> F32 {
  room = (@size - margin).max(@size / 2)
  ((@southeast - @northwest) / room).max_abs_component() / @zoom
}

pub fn Viewport.on_map(self, pixel: Vec2) -> Vec2 {
  @center + (pixel - @size / 2) * @meters_per_pixel()
}

pub fn Viewport.on_canvas(self, point: Vec2) -> Vec2 {
  (point - @center) / @meters_per_pixel() + @size / 2
}

pub fn Viewport.camera(self) -> Camera2d {
  Camera2d { top_left: @on_map(Vec2.zero()), size: @size * @meters_per_pixel() }
}

// Keeps what was under a gesture under it, as long as the islands stay in view.
pub fn Viewport.follow(edit self, motion: Motion) {
  pixel = vec2(F32(motion.x), F32(motion.y))
  held = @on_map(pixel - vec2(F32(motion.dx), F32(motion.dy)))
  @zoom = (@zoom * F32(motion.scale)).clamp(1, closest_zoom)
  wanted = @center + held - @on_map(pixel)

  // Zooming all the way out brings back the first view, though a pinch may be a drag as well.
  if motion.scale < 1.0 and motion.pointer_count == 0 { @look_at(wanted) } else { @drag_to(wanted) }
}

// The farther out the zoom, the nearer the center is kept to the middle of the archipelago.
fn Viewport.bounds(self) -> (Vec2, Vec2) {
  middle = @northwest.mix(@southeast, 0.5)
  slack = (@southeast - middle) * (1 - 1 / (@zoom * @zoom))
  (middle - slack, middle + slack)
}

pub fn Viewport.look_at(edit self, point: Vec2) {
  (low, high) = @bounds()
  @center = point.max(low).min(high)
}

// A drag can go past those bounds, as far as it takes to bring any hut out from behind a control.
fn Viewport.drag_to(edit self, point: Vec2) {
  (low, high) = @bounds()
  north = min(low.y, @northwest.y - (@clearing.top - @size.y / 2) * @meters_per_pixel())
  south = max(
    high.y,
    (@southeast - southern_sea).y - (@clearing.bottom - @size.y / 2) * @meters_per_pixel(),
  )
  @center = point.max(vec2(low.x, north)).min(vec2(high.x, south))
}

// A view that's past its bounds doesn't jump back, but it drifts no farther out.
pub fn Viewport.drift_toward(edit self, point: Vec2) {
  (low, high) = @bounds()
  @center = @center.mix(point, 0.04 + @zoom * 0.008).max(low.min(@center)).min(high.max(@center))
}

// Looks at a porch, and leaves it clear of the controls.
pub fn Viewport.bring_into_view(edit self, porch: Vec2) {
  @look_at(porch)
  @uncover(porch)
}

// Moves no farther than it takes to leave a porch clear.
pub fn Viewport.uncover(edit self, porch: Vec2) {
  @center += @past_clearing(porch) * @meters_per_pixel()
}

pub fn Viewport.shows(self, porch: Vec2) -> Bool { @past_clearing(porch).length() < elbow_room }

fn Viewport.past_clearing(self, point: Vec2) -> Vec2 {
  pixel = @on_canvas(point)
  pixel
    - pixel.max(vec2(elbow_room, @clearing.top)).min(vec2(@size.x - elbow_room, @clearing.bottom))
}
