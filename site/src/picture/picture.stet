// Draws the world, from the sea upward.
import browser
import gpu
import graphics { Frame, Texture }
import shading { black }
import ../viewport { Viewport }
import ../world/world { World }
import ./coconuts { Nut }
import ./huts { Hut }
import ./scene { Scene }
import ./terrain

// What's kept on the GPU between frames. It can all be made again from the world. The heaps were
// made when the network's edition and the number of stranded coconuts were `heaps_as_of`.
pub type Picture {
  chart: Texture,
  huts: gpu.Buffer<Hut>,
  heaps: gpu.Buffer<Nut>,
  heaps_as_of: (Int, Int)? = none,
}

pub fn Picture.new(world: World) -> Picture {
  Picture {
    chart: terrain.survey(world.land, world.shoreline),
    huts: huts.build(world.post.network.homes),
    heaps: gpu.Buffer.of(List<Nut>()),
  }
}

fn Picture.catch_up(edit self, world: World) {
  as_of = (world.post.network.edition, world.post.stranded.size)
  if @heaps_as_of != as_of {
    (@heaps, @heaps_as_of) = (gpu.Buffer.of(coconuts.heaps(world.post.stranded)), as_of)
  }
}

pub fn Picture.draw(edit self, canvas: HTMLCanvasElement, world: World, viewport: Viewport) {
  @catch_up(world)
  now = world.post.now
  scene = Scene(viewport, now)
  traveling = world.post.traveling.map(parcel => Nut.traveling(parcel, now))
  Frame(canvas).render_to_screen(black, (edit pass) => {
    pass.camera = scene.camera
    terrain.draw(edit pass, scene, @chart)
    huts.draw(edit pass, scene, @huts)
    coconuts.draw_alarms(edit pass, scene, @heaps)
    coconuts.draw(edit pass, scene, @heaps)
    coconuts.draw(edit pass, scene, gpu.Buffer.of(traveling))
  })
}
