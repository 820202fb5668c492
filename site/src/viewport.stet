// Which part of the map the canvas shows. Points on the map are in meters, and those on the canvas
// are in CSS pixels.
import shading { Camera2d, Vec2, vec2 }
import extra/gestures { Motion }
import ./rules/islanders { Homes }
import ./world/land { point_of }

pub const closest_zoom: F32 = 24

// This many pixels of the canvas's width and height are left for the controls and a strip of sea.
const margin = vec2(40, 130)

// The toolbar is the tallest control, so this many meters more are shown to the south.
const southern_sea = vec2(0, 1_100)

// The huts lie between `northwest` and `southeast`, and all of them show at a zoom of 1.
pub type Viewport {
  northwest: Vec2,
  southeast: Vec2,
  center: Vec2,
  pub readonly zoom: F32 = 1,
  pub readonly size: Vec2 = vec2(1, 1),
}

pub fn Viewport.around(homes: Homes) -> Viewport {
  var northwest = point_of(homes[0]), southeast = point_of(homes[0])
  for home in homes {
    (northwest, southeast) = (northwest.min(point_of(home)), southeast.max(point_of(home)))
  }

  southeast += southern_sea
  Viewport { northwest, southeast, center: northwest.mix(southeast, 0.5) }
}

pub fn Viewport.resize(edit self, size: Vec2) { @size = size.max(vec2(1, 1)) }

pub fn Viewport.meters_per_pixel(self) -> F32 {
  room = (@size - margin).max(@size / 2)
  ((@southeast - @northwest) / room).max_abs_component() / @zoom
}

pub fn Viewport.on_map(self, pixel: Vec2) -> Vec2 {
  @center + (pixel - @size / 2) * @meters_per_pixel()
}

pub fn Viewport.on_canvas(self, point: Vec2) -> Vec2 {
  (point - @center) / @meters_per_pixel() + @size / 2
}

pub fn Viewport.camera(self) -> Camera2d {
  Camera2d { top_left: @on_map(Vec2.zero()), size: @size * @meters_per_pixel() }
}

// Keeps what was under a gesture under it, as long as the islands stay in view.
pub fn Viewport.follow(edit self, motion: Motion) {
  pixel = vec2(F32(motion.x), F32(motion.y))
  held = @on_map(pixel - vec2(F32(motion.dx), F32(motion.dy)))
  @zoom = (@zoom * F32(motion.scale)).clamp(1, closest_zoom)
  @look_at(@center + held - @on_map(pixel))
}

// The farther out the zoom, the nearer the view is kept to the middle of the archipelago.
pub fn Viewport.look_at(edit self, point: Vec2) {
  middle = @northwest.mix(@southeast, 0.5)
  slack = (@southeast - middle) * (1 - 1 / (@zoom * @zoom))
  @center = point.max(middle - slack).min(middle + slack)
}

pub fn Viewport.drift_toward(edit self, point: Vec2) {
  @look_at(@center.mix(point, 0.04 + @zoom * 0.008))
}
