// What Undo needs to know of a student's strokes with a brush or the eraser.
import ../rules/network { Network, Snapshot }
import ./notebook { Source }

// The ties just before a stroke, and the network's edition then. If it began a mix, `began_from` is
// the row that was current.
pub data Stroke { before: Snapshot, edition: Int, began_from: Source? }

// The `present` stroke is none until its first dab. It only counts once it has changed a
// friendship, so the `earlier` one is kept beside it.
pub type Strokes { pub readonly present: Stroke? = none, pub readonly earlier: Stroke? = none }

pub fn Strokes.new() -> Strokes { Strokes {} }

// The latest stroke that has changed a friendship.
pub fn Strokes.latest(self, network: Network) -> read Stroke? {
  if @present is some(stroke) and stroke.edition != network.edition { return stroke }
  @earlier
}

// The next dab will be the first of a new stroke.
pub fn Strokes.begin(edit self, network: Network) {
  if @present.take() is some(stroke) and stroke.edition != network.edition { @earlier = stroke }
}

// Call this before each dab. A snapshot is too much work for any but a stroke's first.
pub fn Strokes.note_dab(edit self, network: Network, began_from: Source?) {
  if @present is not none { return }
  @present = Stroke { before: Snapshot.of(network), edition: network.edition, began_from }
}
