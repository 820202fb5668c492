// Where each heap's count goes. It's on a tag, which stands above the porch on a stalk.
import shading { Vec2, vec2 }
import ../rules/islanders { Homes, IslanderId }
import ../viewport { Viewport }
import ../world/land { point_of }
import ../world/porches { Porch }

const least_zoom: F32 = 16

// These are in pixels. The shortest stalk holds a tag clear of a small heap.
const tag_height: F32 = 18
const shortest_stalk: F32 = 20
const digit_width: F32 = 8

// `foot` is the porch's place on the canvas.
pub data Tag { key owner: IslanderId, text: Text, foot: Vec2, stalk: F32, size: Vec2 }

fn Tag.middle(self) -> Vec2 { @foot - vec2(0, @stalk + @size.y / 2) }

fn Tag.overlaps(self, middle: Vec2, size: Vec2) -> Bool {
  (apart, reach) = (@middle() - middle, (@size + size) / 2)
  apart.x.abs() < reach.x and apart.y.abs() < reach.y
}

pub fn shows_tags(viewport: Viewport) -> Bool { viewport.zoom >= least_zoom }

// The tags that are in view. Heaps can be closer together than their tags are wide, so they're
// placed from the south, and each rises until it's clear of those before it.
pub fn tags_of(porches: [Porch], homes: Homes, viewport: Viewport) -> List<Tag> {
  var tags = List<Tag>()
  for porch in porches.sorted_by(porch => (-homes[porch.owner].y, porch.owner)) {
    if porch.count < 2 { continue }
    text = porch.count.with_commas()
    var tag = Tag {
      owner: porch.owner,
      text,
      foot: viewport.on_canvas(point_of(homes[porch.owner])),
      stalk: shortest_stalk,
      size: vec2(F32(text.size + 1) * digit_width, tag_height),
    }

    while tags.any(other => other.overlaps(tag.middle(), tag.size)) { tag.stalk += 4 }
    tags.push(tag)
  }

  tags.filter(tag => tag.overlaps(viewport.size / 2, viewport.size))
}
