// Draws the world, from the sea upward.
import browser
import gpu
import graphics { Frame, RenderPass, Texture }
import shading { black }
import ../rules/post { Post }
import ../viewport { Viewport }
import ../world/traces { Traces }
import ../world/world { World }
import ./coconuts { Nut }
import ./heaps { Heaps }
import ./huts { Hut }
import ./lines { Line }
import ./overlay { Overlay }
import ./rings
import ./scene { Scene }
import ./spotlight
import ./terrain
import ./trails
import ./web { Web }

// What's kept on the GPU between frames. It can all be made again from the world.
pub type Picture { chart: Texture, huts: gpu.Buffer<Hut>, heaps: Heaps, web: Web }

pub fn Picture.new(world: World) -> Picture {
  Picture {
    chart: terrain.survey(world.land, world.shoreline),
    huts: huts.build(world.post.network.homes),
    heaps: Heaps(),
    web: Web(world.post.network),
  }
}

// Call this before each frame, with the real time since the last one.
pub fn Picture.catch_up(edit self, post: Post, seconds: F32) {
  @web.catch_up(post.network, seconds)
  @heaps.catch_up(post)
}

pub fn Picture.draw(
  self,
  canvas: HTMLCanvasElement,
  world: World,
  viewport: Viewport,
  overlay: Overlay,
) {
  scene = Scene(viewport, world.post.now)
  Frame(canvas).render_to_screen(black, (edit pass) => {
    pass.camera = scene.camera
    terrain.draw(edit pass, scene, @chart)
    huts.draw(edit pass, scene, @huts)
    @web.draw(edit pass, scene)
    if world.followed is none { draw_traces(edit pass, scene, world.traces, world.post.now) }
    @draw_coconuts(edit pass, scene, world.post)
    if world.followed is some(journey) { spotlight.draw(edit pass, scene, world.post, journey) }
    overlay.draw(edit pass, scene, world.post.network)
  })
}

fn draw_traces(edit pass: RenderPass, scene: Scene, traces: Traces, now: Int) {
  // Most trails go only next door, and look round with a few pieces.
  var steps = List<Line>(), leaps = List<Line>()
  for flight in traces.flights {
    line = trails.trail(flight, now, scene)
    if flight.arc.span() < 250 { steps.push(line) } else { leaps.push(line) }
  }

  lines.draw(edit pass, scene, gpu.Buffer.of(steps), pieces: 6)
  lines.draw(edit pass, scene, gpu.Buffer.of(leaps))
  rings.draw(edit pass, scene, traces.cheers.map(cheer => trails.ripple(cheer, now, scene)))
}

// picking.stet goes by this order, with the followed coconut on top of all.
fn Picture.draw_coconuts(self, edit pass: RenderPass, scene: Scene, post: Post) {
  traveling = post.traveling.map(parcel => Nut.traveling(parcel, post.now))
  @heaps.draw(edit pass, scene)
  coconuts.draw(edit pass, scene, gpu.Buffer.of(traveling))
}
