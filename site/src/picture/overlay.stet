// What's drawn over the world to answer the pointer.
import gpu
import graphics { RenderPass }
import shading { white }
import ../rules/friends { Reach }
import ../rules/islanders { Islander }
import ../rules/network { Network, Patch }
import ../world/land { point_of }
import ./lines
import ./palette
import ./rings { Ring }
import ./scene { Scene }
import ./spotlight { acquaintances }

// The eraser is a brush that has no reach. `host` lives under the pointer, and `sender` is waiting
// to be given an address.
pub data Overlay { brush: Patch?, brush_reach: Reach?, host: Islander?, sender: Islander? }

pub fn Overlay.draw(self, edit pass: RenderPass, scene: Scene, network: Network) {
  var marks = List<Ring>()
  if @brush is some(patch) {
    color = @brush_reach.map(palette.of) else white
    marks.push(Ring {
      center: point_of(patch.center),
      radius: F32(patch.radius),
      color,
      fill: 0.06,
    })
  }

  if @host is some(host) {
    lines.draw(edit pass, scene, gpu.Buffer.of(acquaintances(network, host)))
    marks.push(halo(scene, host))
  }

  if @sender is some(sender) {
    marks.push(Ring { ..halo(scene, sender), width: 3, fill: 0.6 })
  }

  rings.draw(edit pass, scene, marks)
}

fn halo(scene: Scene, islander: Islander) -> Ring {
  Ring { center: point_of(islander.home), radius: 38 + scene.pixel * 4, color: white }
}
