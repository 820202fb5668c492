// Which part of the map the canvas shows. Points on the map are in meters, and those on the canvas
// are in CSS pixels.
import shading { Camera2d, Vec2, vec2 }
import extra/gestures { Motion }
import ./rules/islanders { Homes }
import ./world/land { point_of }

pub const closest_zoom: F32 = 24

// This many pixels of the canvas's width and height are left for the controls and a strip of sea.
const margin = vec2(40, 130)

// The toolbar is the tallest control, so this many meters more are shown to the south.
const southern_sea = vec2(0, 1_100)

// A followed coconut and its rim reach this many pixels from its porch.
const elbow_room: F32 = 16

// No control hides a coconut whose porch is between these two rows of the canvas.
pub data Clearing { top: F32, bottom: F32 }

// The upper controls end at `buttons`, and the toolbar has its `hints` above its `tools`. The hints
// are only words over the map, so they're the first to give way if there's too little room.
pub fn Clearing.between(buttons: F32, hints: F32, tools: F32) -> Clearing {
  top = min(buttons + elbow_room, (buttons + tools) / 2)
  Clearing { top, bottom: max(hints - elbow_room, top) }
}

// A rectangle of the map or of the canvas.
type Area { northwest: Vec2, southeast: Vec2 }

fn Area.middle(self) -> Vec2 { @northwest.mix(@southeast, 0.5) }

fn Area.nearest_to(self, point: Vec2) -> Vec2 { point.max(@northwest).min(@southeast) }

// Moves each corner out as far as the given one, but never in.
fn Area.stretched(self, northwest: Vec2, southeast: Vec2) -> Area {
  Area { northwest: @northwest.min(northwest), southeast: @southeast.max(southeast) }
}

// Why the view is moving, which decides how far its center may go.
type Move = look | drag | drift | uncover

// `huts` just holds every hut, and all of them show at a zoom of 1.
pub type Viewport {
  huts: Area,
  center: Vec2,
  pub readonly zoom: F32 = 1,
  pub readonly size: Vec2 = vec2(1, 1),
  clearing: Clearing = Clearing { top: 0, bottom: 1 },
}

pub fn Viewport.around(homes: Homes) -> Viewport {
  var huts = Area { northwest: point_of(homes[0]), southeast: point_of(homes[0]) }
  for home in homes { huts = huts.stretched(point_of(home), point_of(home)) }
  Viewport { huts, center: frame_around(huts).middle() }
}

// What's fitted to the canvas at a zoom of 1.
fn frame_around(huts: Area) -> Area { Area { ..huts, southeast: huts.southeast + southern_sea } }

// The hints come and go as the pointer moves, so a new clearing alone never moves the view.
pub fn Viewport.resize(edit self, size: Vec2, clearing: Clearing? = none) {
  before = @size
  @size = size.max(vec2(1, 1))
  @clearing = clearing else Clearing { top: 0, bottom: @size.y }
  if @size != before { @move_to(@center, :drag) }
}

pub fn Viewport.meters_per_pixel(self) -> F32 {
  (frame, room) = (frame_around(@huts), (@size - margin).max(@size / 2))
  ((frame.southeast - frame.northwest) / room).max_abs_component() / @zoom
}

pub fn Viewport.on_map(self, pixel: Vec2) -> Vec2 {
  @center + (pixel - @size / 2) * @meters_per_pixel()
}

pub fn Viewport.on_canvas(self, point: Vec2) -> Vec2 {
  (point - @center) / @meters_per_pixel() + @size / 2
}

pub fn Viewport.camera(self) -> Camera2d {
  Camera2d { top_left: @on_map(Vec2.zero()), size: @size * @meters_per_pixel() }
}

// Keeps what was under a gesture under it, as long as the islands stay in view.
pub fn Viewport.follow(edit self, motion: Motion) {
  pixel = vec2(F32(motion.x), F32(motion.y))
  held = @on_map(pixel - vec2(F32(motion.dx), F32(motion.dy)))
  @zoom = (@zoom * F32(motion.scale)).clamp(1, closest_zoom)
  @move_to(@center + held - @on_map(pixel), move_for(motion))
}

// Zooming out by a button, a key or the wheel heads back to the first view. A pinch doesn't, since
// its fingers are holding the map, and may be dragging a hut clear.
fn move_for(motion: Motion) -> Move {
  is_held = motion.pointer_count > 0
  if motion.scale < 1.0 and not is_held { :look } else { :drag }
}

pub fn Viewport.look_at(edit self, point: Vec2) { @move_to(point, :look) }

pub fn Viewport.drift_toward(edit self, point: Vec2) {
  @move_to(@center.mix(point, 0.04 + @zoom * 0.008), :drift)
}

// Looks at a porch, and leaves it clear of the controls.
pub fn Viewport.bring_into_view(edit self, porch: Vec2) {
  @look_at(porch)
  @uncover(porch)
}

// Moves no farther than it takes to leave a porch clear.
pub fn Viewport.uncover(edit self, porch: Vec2) {
  @move_to(@center + @past_clearing(porch) * @meters_per_pixel(), :uncover)
}

pub fn Viewport.shows(self, porch: Vec2) -> Bool { @past_clearing(porch).length() < elbow_room }

// How many pixels a point is outside the part of the canvas where a coconut shows whole.
fn Viewport.past_clearing(self, point: Vec2) -> Vec2 {
  clear = Area {
    northwest: vec2(elbow_room, @clearing.top),
    southeast: vec2(@size.x - elbow_room, @clearing.bottom),
  }

  pixel = @on_canvas(point)
  pixel - clear.nearest_to(pixel)
}

// Nothing else moves the center. It stays in its usual area, stretched by what the move needs.
fn Viewport.move_to(edit self, wanted: Vec2, move: Move) {
  usual = @usual_centers()
  allowed = match move {
    :look => usual

    // A drag goes as far as it takes to bring any hut out from behind a control.
    :drag => usual.stretched(
      vec2(usual.northwest.x, @center_y_for(@huts.northwest, @clearing.top)),
      vec2(usual.southeast.x, @center_y_for(@huts.southeast, @clearing.bottom)),
    )

    // A view that's outside already doesn't jump back, but it drifts no farther out.
    :drift => usual.stretched(@center, @center)

    // A chosen porch has to show, wherever that takes the view.
    :uncover => usual.stretched(wanted, wanted)
  }

  @center = allowed.nearest_to(wanted)
}

// The farther out the zoom, the nearer the center is kept to the middle of the archipelago.
fn Viewport.usual_centers(self) -> Area {
  frame = frame_around(@huts)
  slack = (frame.southeast - frame.middle()) * (1 - 1 / (@zoom * @zoom))
  Area { northwest: frame.middle() - slack, southeast: frame.middle() + slack }
}

// How far south the center is when a point of the map is on this row of the canvas.
fn Viewport.center_y_for(self, point: Vec2, row: F32) -> F32 {
  point.y - (row - @size.y / 2) * @meters_per_pixel()
}
