// Draws the world, from the sea upward.
import browser
import gpu
import graphics { Frame, RenderPass, Texture }
import shading { black }
import ../rules/post { Post }
import ../world/traces { Traces }
import ../viewport { Viewport }
import ../world/world { World }
import ./coconuts { Nut }
import ./huts { Hut }
import ./lines { Line }
import ./rings
import ./scene { Scene }
import ./terrain
import ./trails

// What's kept on the GPU between frames. It can all be made again from the world. `edition` and
// `stranded_count` are the world's when the web and the heaps were last made.
pub type Picture {
  chart: Texture,
  huts: gpu.Buffer<Hut>,
  heaps: gpu.Buffer<Nut>,
  web: gpu.Buffer<Line>,
  edition: Int = 0,
  stranded_count: Int = 0,
}

pub fn Picture.new(world: World) -> Picture {
  Picture {
    chart: terrain.survey(world.land, world.shoreline),
    huts: huts.build(world.post.network.homes),
    heaps: gpu.Buffer.of(List<Nut>()),
    web: gpu.Buffer.of(List<Line>()),
  }
}

// A coconut only leaves a porch when the ties change, so until then the heaps can only grow.
fn Picture.catch_up(edit self, post: Post) {
  is_rewired = @edition != post.network.edition
  if is_rewired { @web = gpu.Buffer.of(trails.web(post.network.friendships())) }
  if is_rewired or @stranded_count != post.stranded.size {
    @heaps = gpu.Buffer.of(coconuts.heaps(post.stranded))
  }

  (@edition, @stranded_count) = (post.network.edition, post.stranded.size)
}

pub fn Picture.draw(edit self, canvas: HTMLCanvasElement, world: World, viewport: Viewport) {
  @catch_up(world.post)
  scene = Scene(viewport, world.post.now)
  Frame(canvas).render_to_screen(black, (edit pass) => {
    pass.camera = scene.camera
    terrain.draw(edit pass, scene, @chart)
    huts.draw(edit pass, scene, @huts)
    lines.draw(edit pass, scene, @web)
    draw_traces(edit pass, scene, world.traces, world.post.now)
    @draw_coconuts(edit pass, scene, world.post)
  })
}

fn draw_traces(edit pass: RenderPass, scene: Scene, traces: Traces, now: Int) {
  // Most trails go only next door, and look round with a few pieces.
  var steps = List<Line>(), leaps = List<Line>()
  for flight in traces.flights {
    line = trails.trail(flight, now, scene)
    if flight.reach == :neighbor { steps.push(line) } else { leaps.push(line) }
  }

  lines.draw(edit pass, scene, gpu.Buffer.of(steps), pieces: 6)
  lines.draw(edit pass, scene, gpu.Buffer.of(leaps))
  rings.draw(edit pass, scene, traces.cheers.map(cheer => trails.ripple(cheer, now, scene)))
}

fn Picture.draw_coconuts(self, edit pass: RenderPass, scene: Scene, post: Post) {
  traveling = post.traveling.map(parcel => Nut.traveling(parcel, post.now))
  coconuts.draw_alarms(edit pass, scene, @heaps)
  coconuts.draw(edit pass, scene, @heaps)
  coconuts.draw(edit pass, scene, gpu.Buffer.of(traveling))
}
