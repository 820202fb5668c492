// The huts. From far off each is a speck, and close up it has a porch, an islander and maybe a
// palm.
import gpu
import graphics { RenderPass }
import shading {
  Quad, Rgb, Rgba, Vec2, abs, black, cos, exp, mix, random, rgb, sin, smoothstep, srgb, vec2,
}
import ../rules/islanders { Homes, Islander }
import ../world/land { point_of }
import ./scene { Scene, coverage }

const straw = srgb(0xc9a15c)
const old_straw = srgb(0x9a6b40)
const planks = srgb(0x8a6a4c)
const fronds = srgb(0x58a24c)
const lantern = rgb(1, 0.5, 0.13)

// The roof is a circle behind the porch, and no part of either is farther out than `extent`.
const roof_center = vec2(0, -22)
const roof_radius: F32 = 18
pub const extent: F32 = 40

// `porch` is where coconuts land. `quirk` is a number from 0 to 1 that makes each hut different.
pub data Hut { porch: Vec2, quirk: F32 }

pub fn Hut.of(islander: Islander) -> Hut {
  Hut { porch: point_of(islander.home), quirk: random(islander.id) }
}

// Each hut stands a little askew. This is where a point of the map lies on the hut's own plan.
fn Hut.on_plan(self, point: Vec2) -> Vec2 {
  (point - @porch).rotate(shading.direction(@quirk - 0.5))
}

// How many meters a point of the map is outside the roof and the porch. It's negative on them.
pub fn Hut.distance_to(self, point: Vec2) -> F32 {
  at = @on_plan(point)
  min(outside_roof(at), outside_porch(at))
}

fn outside_roof(at: Vec2) -> F32 { (at - roof_center).length() - roof_radius }

fn outside_porch(at: Vec2) -> F32 { max(abs(at.x) - 15, abs(at.y) - 10) }

pub fn build(homes: Homes) -> gpu.Buffer<Hut> {
  gpu.Buffer.of(List.filled_by(homes.size, id => Hut.of(Islander { id, home: homes[id] })))
}

pub fn draw(edit pass: RenderPass, scene: Scene, huts: gpu.Buffer<Hut>) {
  pass.draw_quads(
    huts,
    :premultiplied,
    hut => Quad.square(hut.porch - vec2(0, 14), 58),
    (pixel, hut) => {
      at = pixel.position_2d() - hut.porch
      home = homestead(scene, hut.on_plan(pixel.position_2d()), hut.quirk)
      shown = home * mix(0.4, 1, scene.closeness())
      (shown.rgb() * scene.light + lantern_light(scene, at, hut.quirk)).with_alpha(shown.a)
    },
  )
}

// `at` is in meters from the middle of the porch. The parts are painted from the ground up.
fn homestead(scene: Scene, at: Vec2, quirk: F32) -> Rgba {
  shadow = black.with_alpha(coverage(outside_roof(at - 5), scene.pixel + 5) * 0.45)
  boards = planks * (1 - smoothstep(0.7, 1, sin(at.x * 1.5)) * 0.35 * scene.closeness())
  porch = paint(shadow, boards, coverage(outside_porch(at), scene.pixel))
  roofed = paint(porch, thatch(at - roof_center, quirk), coverage(outside_roof(at), scene.pixel))
  lived_in = with_islander(scene, roofed, at - vec2(-14, 9), quirk)
  if quirk < 0.5 { return lived_in }
  side = shading.sign(sin(quirk * 999))
  with_palm(scene, lived_in, at - vec2(27 * side, quirk * 30 - 50), quirk)
}

// Paints over a premultiplied color.
fn paint(under: Rgba, color: Rgb, amount: F32) -> Rgba { under.mix(color.opaque(), amount) }

// The roof is a cone, and the sun is in the northwest.
fn thatch(at: Vec2, quirk: F32) -> Rgb {
  sunlight = 0.8 - at.normalize_or_zero().dot(vec2(0.25, 0.25))
  reeds = sin(bearing(at) * 23) * 0.06 + sin(at.length() * 1.05) * 0.08
  straw.mix(old_straw, shading.fract(quirk * 7)) * (sunlight + reeds)
}

// Seen from above, an islander is a bright shirt and a head of hair.
fn with_islander(scene: Scene, under: Rgba, at: Vec2, quirk: F32) -> Rgba {
  swaying = at.rotate(shading.direction(sin(scene.seconds * 0.8 + quirk * 90) * 0.6))
  shirt = rgb(0, 2.1, 4.2).map(phase => 0.45 + 0.4 * cos(quirk * 200 + phase))
  dressed = paint(
    under,
    shirt,
    coverage((swaying * vec2(0.6, 1)).length() - 4, scene.pixel) * scene.closeness(),
  )
  paint(
    dressed,
    rgb(0.03, 0.015, 0.01),
    coverage(swaying.length() - 2.8, scene.pixel) * scene.closeness(),
  )
}

fn with_palm(scene: Scene, under: Rgba, at: Vec2, quirk: F32) -> Rgba {
  turn = quirk * 50 + sin(scene.seconds + quirk * 40) * 0.25
  shaded = paint(
    under,
    black,
    coverage(outside_palm(at - 4, turn), scene.pixel + 4) * 0.35 * scene.closeness(),
  )
  leaf = fronds * (0.45 + at.length() / 26)
  paint(shaded, leaf, coverage(outside_palm(at, turn), scene.pixel * 1.5) * scene.closeness())
}

fn outside_palm(at: Vec2, turn: F32) -> F32 {
  at.length() - 19 + abs(sin(bearing(at) * 3.5 + turn + at.length() * 0.04)) * 14
}

// The angle has no value at the very middle, so that point is nudged aside.
fn bearing(at: Vec2) -> F32 { at.y.atan2(at.x + 0.0001) }

// The lanterns are lit one by one as night falls, and some never are.
fn lantern_light(scene: Scene, at: Vec2, quirk: F32) -> Rgb {
  is_lit =
    smoothstep(0, 0.02, scene.night * mix(0.1, 0.7, scene.closeness()) - shading.fract(quirk * 31))
  radius = max(11, scene.pixel * 0.7)
  lantern * (is_lit * exp(-at.length_squared() / (radius * radius)) * 0.55)
}
