// The sea and the islands.
import gpu
import graphics { RenderPass, Sampler, Texture }
import shading {
  Camera2d, Rgb, Rgba, Vec2, abs, exp, noise, rgba, sin, smoothstep, srgb, transparent, vec2,
}
import ../world/land { Land, inland, map_size }
import ./scene { Scene, coverage }

const deep_sea = srgb(0x0a2f52)
const open_sea = srgb(0x0c5878)
const shallows = srgb(0x2aa9a8)
const foam = srgb(0xd9f5ec)
const sand = srgb(0xd8c08c)
const meadow = srgb(0x3a7048)
const forest = srgb(0x143f35)

// The land never changes, so it's worked out once. The four channels are the meters inland, the
// sunlight on the hills, the thickness of the forest and the coral.
pub fn survey(land: Land, shoreline: F32) -> Texture {
  (islands, drift) = (gpu.Buffer.of(land.islands), land.drift)
  sampler = Sampler { repeats: false, mipmaps: false }
  graphics.create_texture_by_drawing(
    1_100,
    800,
    transparent,
    sampler: sampler,
    draw: (edit pass) => {
      pass.camera = Camera2d { top_left: Vec2.zero(), size: map_size }
      pass.fill_with_alpha(:replace, pixel => {
        at = pixel.position_2d()
        slope = hills(at + 30) - hills(at - 30)
        coral = noise(at / 130) * 0.6 + noise(at / 55) * 0.4
        rgba(inland(islands.items(), drift, at) - shoreline, slope, hills(at * 1.7), coral)
      })
    },
  )
}

// Each layer is turned, which hides the square grid that the noise is built on.
fn hills(at: Vec2) -> F32 {
  turned = at.rotate(vec2(0.8, 0.6))
  noise(turned / 800) * 0.6 + noise(at / 370) * 0.28 + noise(turned / 150) * 0.12
}

pub fn draw(edit pass: RenderPass, scene: Scene, chart: Texture) {
  pass.fill(pixel => {
    at = pixel.position_2d()
    ground = chart.sample(at / map_size)
    off_chart = ((at - map_size / 2).abs() - map_size / 2).max(Vec2.zero()).length()
    water = sea_color(scene, at, max(off_chart - ground.r, 0), ground.a)
    color = water.mix(land_color(scene, at, ground), coverage(-ground.r, scene.pixel * 1.5))
    color * scene.light * (1 - cloud_shadow(scene, at) * 0.28)
  })
}

fn sea_color(scene: Scene, at: Vec2, offshore: F32, coral: F32) -> Rgb {
  shallowness = exp(-offshore / 120)
  reef =
    smoothstep(0.55, 0.7, coral) * smoothstep(30, 110, offshore) * smoothstep(420, 160, offshore)
  water = deep_sea.mix(open_sea, exp(-offshore / 620)).mix(shallows, shallowness) * (1 - reef * 0.3)

  // Waves roll in toward every shore, and break up as they go.
  breaking = noise(at / 210 + scene.seconds * 0.1)
  crest = smoothstep(0.75, 1, sin(offshore / 13 + scene.seconds * 1.3 + breaking * 6))
  surf = crest * smoothstep(130, 10, offshore) * breaking * 0.5 + smoothstep(9, 0, offshore) * 0.5
  (water * (1 + ripples(scene, at) * 0.3)).mix(foam, surf)
}

fn ripples(scene: Scene, at: Vec2) -> F32 {
  along = at.rotate(vec2(0.94, 0.34)) / vec2(420, 130)
  drift = vec2(0.05, 0.16) * scene.seconds
  (1 - abs(noise(along + drift) - noise(along.rotate(vec2(0.96, 0.28)) * 1.4 - drift))).powi(10)
}

fn land_color(scene: Scene, at: Vec2, ground: Rgba) -> Rgb {
  (meters_inland, slope, growth) = (ground.r, ground.g, ground.b)
  tufts = (noise(at.rotate(vec2(0.8, 0.6)) / 13) - noise(at.rotate(vec2(0.96, -0.28)) / 6)) * 0.6
    * scene.closeness()
  thickness = smoothstep(-100, 620, meters_inland + (growth - 0.5) * 900)
  green = meadow.mix(forest, thickness) * max(1 + slope * 4 + tufts * 0.22, 0.3)
  beach = sand * (0.72 + smoothstep(0, 22, meters_inland) * 0.28 + tufts * 0.06)
  beach.mix(
    green,
    smoothstep(44, 58 + scene.pixel, meters_inland + (ground.a - 0.5) * 50 + tufts * 12),
  )
}

fn cloud_shadow(scene: Scene, at: Vec2) -> F32 {
  blown = at + vec2(70, 22) * scene.seconds
  smoothstep(0.5, 0.8, noise(blown / 3_100) * 0.7 + noise(blown / 1_100) * 0.3)
}
