// The stranded coconuts, every one of them, heaped on their porches.
import gpu
import graphics { RenderPass }
import shading { direction, sqrt }
import ../rules/coconut { Coconut }
import ../rules/islanders { IslanderId }
import ../rules/post { Post }
import ./coconuts { Nut, golden_angle }
import ./scene { Scene }

// There's a nut for each stranded coconut, in the order in which they landed. `counts` is by porch.
type Layout { nuts: List<Nut> = [], counts: Map<IslanderId, Int> = Map() }

// A heap spirals outward ever more tightly. Shadows would muddy its red rim.
fn Layout.add(edit self, coconut: Coconut) {
  edit count = @counts.get_or_insert(coconut.holder().id, 0)
  offset = direction(F32(count) * golden_angle) * sqrt(sqrt(F32(count))) * 1.25
  @nuts.push(Nut { ..Nut.resting(coconut), offset, size: 0.85, shadow: 0 })
  count += 1
}

// The first to arrive are drawn last, so that the middle of a heap is on top.
fn Layout.bottom_up(self) -> List<Nut> { @nuts.reversed() }

// Every stranded coconut, where it's drawn and in the order in which it's drawn.
pub fn nuts_of(post: Post) -> List<Nut> {
  var layout = Layout {}
  for coconut in post.stranded { layout.add(coconut) }
  layout.bottom_up()
}

// The same nuts, kept from frame to frame, as of the network's `edition`.
pub type Heaps {
  layout: Layout = Layout {},
  edition: Int = 0,
  pub readonly buffer: gpu.Buffer<Nut>,
}

pub fn Heaps.new() -> Heaps { Heaps { buffer: gpu.Buffer.of(List<Nut>()) } }

// A coconut only leaves a porch when the ties change, so until then it's enough to add newcomers.
pub fn Heaps.catch_up(edit self, post: Post) {
  if @edition == post.network.edition and @layout.nuts.size == post.stranded.size { return }
  if @edition != post.network.edition { (@layout, @edition) = (Layout {}, post.network.edition) }

  for coconut in post.stranded[@layout.nuts.size..] { @layout.add(coconut) }
  @buffer = gpu.Buffer.of(@layout.bottom_up())
}

pub fn Heaps.draw(self, edit pass: RenderPass, scene: Scene) {
  coconuts.draw_alarms(edit pass, scene, @buffer)
  coconuts.draw(edit pass, scene, @buffer)
}
