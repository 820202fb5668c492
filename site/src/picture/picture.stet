// Draws the world, from the sea upward.
import browser
import gpu
import graphics { Frame, Texture }
import shading { black }
import ../viewport { Viewport }
import ../world/world { World }
import ./huts { Hut }
import ./scene { Scene }
import ./terrain

// What's kept on the GPU between frames. It can all be made again from the world.
pub type Picture { chart: Texture, huts: gpu.Buffer<Hut> }

pub fn Picture.new(world: World) -> Picture {
  Picture {
    chart: terrain.survey(world.land, world.shoreline),
    huts: huts.build(world.post.network.homes),
  }
}

pub fn Picture.draw(self, canvas: HTMLCanvasElement, world: World, viewport: Viewport) {
  scene = Scene(viewport, world.post.now)
  Frame(canvas).render_to_screen(black, (edit pass) => {
    pass.camera = scene.camera
    terrain.draw(edit pass, scene, @chart)
    huts.draw(edit pass, scene, @huts)
  })
}
