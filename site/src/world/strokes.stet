// What Undo needs to know of a student's strokes with a brush or the eraser.
import ../rules/network { Network, Snapshot, keeps_neighbors, same_ties }
import ./mixtures { Race, Recipe }
import ./notebook { Notebook, Source }

// The ties just before a stroke, and the network's edition then. If it began a mix, `began_from` is
// the row that was current.
pub data Stroke { before: Snapshot, edition: Int, began_from: Source? }

// Whether its ties could go back on the map, and are those of the row that it began from. That row
// is a finished one, and may have been removed if it was a mix.
pub spec fn Stroke.agrees_with(self, notebook: Notebook) -> Bool {
  keeps_neighbors(notebook.islands, @before.original)
    and @before.original.friendship_count() <= notebook.race.limit
    and if @began_from is some(source) {
      is_finished(source, notebook) and every row in notebook.rows {
        if row.is_at(notebook.race, source) { same_ties(row.snapshot.original, @before.original) }
      }
    }
}

pub spec fn is_finished(source: Source, notebook: Notebook) -> Bool {
  match source {
    :recipe(_) => notebook.has_row(notebook.race, source)
    :mix(number) => number < notebook.newest_mix()
  }
}

pub proof fn outlasts_new_recipe(
  stroke: Stroke,
  before: Notebook,
  after: Notebook,
  race: Race,
  recipe: Recipe,
) {
  require not before.has_row(race, :recipe(recipe)) and identical(after.islands, before.islands)
  require after.race == before.race and after.newest_mix() == before.newest_mix()
  require every row in before.rows { after.rows.has(row) }
  require every row in after.rows { row.is_at(race, :recipe(recipe)) or before.rows.has(row) }

  claim if stroke.agrees_with(before) { stroke.agrees_with(after) }
}

// The `present` stroke is none until its first dab. It only counts once it has changed a
// friendship, so the `earlier` one is kept beside it.
pub type Strokes { pub readonly present: Stroke? = none, pub readonly earlier: Stroke? = none }

pub fn Strokes.new() -> Strokes { Strokes {} }

pub spec fn Strokes.is_empty(self) -> Bool { @present is none and @earlier is none }

// The latest stroke that has changed a friendship.
pub fn Strokes.latest(self, network: Network) -> read Stroke? {
  if @present is some(stroke) and stroke.edition != network.edition { return stroke }
  @earlier
}

// The next dab will be the first of a new stroke.
pub fn Strokes.begin(edit self, network: Network) {
  if @present.take() is some(stroke) and stroke.edition != network.edition { @earlier = stroke }
}

// Call this before each dab. A snapshot is too much work for any but a stroke's first.
pub fn Strokes.note_dab(edit self, network: Network, began_from: Source?) {
  if @present is not none { return }
  @present = Stroke { before: Snapshot.of(network), edition: network.edition, began_from }
}
