// What's drawn over the world to answer the student.
import graphics { RenderPass }
import shading { white }
import ../rules/friends { Reach }
import ../rules/network { Patch }
import ../world/land { point_of }
import ./palette
import ./rings { Ring }
import ./scene { Scene }

// The eraser is a brush that has no reach.
pub data Overlay { brush: Patch?, brush_reach: Reach? }

pub fn Overlay.draw(self, edit pass: RenderPass, scene: Scene) {
  if @brush is some(patch) {
    color = @brush_reach.map(palette.of) else white
    rings.draw(edit pass, scene, [
      Ring { center: point_of(patch.center), radius: F32(patch.radius), color, fill: 0.06 },
    ])
  }
}
