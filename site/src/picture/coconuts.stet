// The coconuts, in the air and on porches.
import gpu
import graphics { RenderPass }
import math
import shading {
  Quad, Rgb, Rgba, Vec2, abs, black, cos, direction, exp, fract, mix, random, rgb, sin, smoothstep,
  sqrt, srgb, vec2,
}
import ../rules/coconut { Coconut }
import ../rules/post { Parcel }
import ../world/flights { Flight, porch_of, position_of }
import ./palette
import ./scene { Scene, coverage }

const husk = srgb(0xb5723e)
const whitewash = srgb(0xfff4dc)
pub const golden_angle: F32 = 2.39996

// A coconut is drawn `offset` of its own radii from `at`, so that a heap holds together at any
// zoom. `height` is 0 on the ground and 1 at the top of the longest throw.
pub data Nut {
  number: Int,
  at: Vec2,
  offset: Vec2 = Vec2.zero(),
  size: F32 = 1,
  height: F32 = 0,
  shadow: F32 = 0.7,
  turn: F32,
  paint: Rgb,
}

pub fn Nut.resting(coconut: Coconut) -> Nut {
  hue = F32(coconut.number % 1_000) * golden_angle
  paint = rgb(0, 2.1, 4.2).map(phase => (0.55 + 0.45 * cos(hue + phase)).powi(2))
  Nut { number: coconut.number, at: porch_of(coconut), turn: random(coconut.number) * 6, paint }
}

pub fn Nut.traveling(parcel: Parcel, now: Int) -> Nut {
  nut = Nut.resting(parcel.coconut)
  flight = Flight.of(parcel) else return nut
  progress = flight.progress(now)
  height = 4 * progress * (1 - progress) * sqrt(flight.arc.span() / 12_000)
  Nut {
    ..nut,
    at: position_of(parcel, now),
    size: 1 + height * 1.1,
    height,
    turn: nut.turn + progress * math.tau,
  }
}

// From far off a coconut would be invisible, so it's kept a few pixels across. On a small screen
// that would bury the islands, so there's a limit.
pub fn Nut.radius(self, scene: Scene) -> F32 { min(scene.pixel * 3.1 + 10, 105) * @size }

pub fn Nut.center(self, scene: Scene) -> Vec2 { @at + @offset * @radius(scene) }

pub fn draw(edit pass: RenderPass, scene: Scene, nuts: gpu.Buffer<Nut>) {
  pass.draw_quads(
    nuts,
    :premultiplied,
    nut => Quad.square(nut.center(scene), nut.radius(scene) * (1.8 + nut.height * 2)),
    (pixel, nut) => {
      at = (pixel.position_2d() - nut.center(scene)) / nut.radius(scene)
      blur = scene.pixel / nut.radius(scene)
      shadow = coverage((at - 0.15 - nut.height * 2).length() - 1.15, 0.7) * nut.shadow
        * (1 - nut.height / 2)
      black.with_alpha(shadow).mix(shell(nut, at, blur).opaque(), coverage(at.length() - 1, blur))
    },
  )
}

// A red rim goes under each heap, to tell it from the coconuts that are passing by.
pub fn draw_alarms(edit pass: RenderPass, scene: Scene, nuts: gpu.Buffer<Nut>) {
  pass.draw_quads(
    nuts,
    :alpha,
    nut => Quad.square(nut.center(scene), nut.radius(scene) + scene.pixel * 4),
    (pixel, nut) => {
      outside = (pixel.position_2d() - nut.center(scene)).length() - nut.radius(scene)
      rim = 2.3 + sin(scene.seconds * 3 + nut.at.x * 0.002) * 0.5
      palette.stranded.with_alpha(coverage(outside - rim * scene.pixel, scene.pixel))
    },
  )
}

// A brown shell with three eyes and a zigzag band of paint. `at` is in radii from its middle.
fn shell(nut: Nut, at: Vec2, blur: F32) -> Rgb {
  turned = at.rotate(direction(nut.turn))
  zigzag = abs(fract(turned.x * 2) - 0.5) * 0.36
  from_band = abs(turned.y - 0.33 + turned.x * turned.x * 0.2 + zigzag)
  from_eye = min(
    (vec2(abs(turned.x), turned.y) - vec2(0.2, -0.66)).length(),
    (turned - vec2(0, -0.38)).length(),
  )
  bare = husk * (1 + sin(turned.x * 26) * 0.14 * smoothstep(0.2, 0.05, blur))
    * (1 - coverage(from_eye - 0.11, blur) * 0.85)
  painted = bare
    .mix(whitewash, coverage(from_band - 0.25, blur))
    .mix(nut.paint, coverage(from_band - 0.17, blur))
  from_sun = (at + 0.35).length_squared()

  // The dark edge tells each coconut in a heap from the next.
  edge = 1 - smoothstep(0.7, 1, at.length()) * 0.7
  painted * (1.3 - from_sun * 0.35) * edge + exp(-from_sun * 9) * 0.14
}
