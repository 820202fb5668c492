// Undo. A stroke's first dab takes a snapshot of the ties. Taking the stroke back then goes one of
// two ways: if it began its mix, `drop_mix` returns to the row that it began from, and otherwise
// `rewind_mix` puts the snapshot back on the map.
part of world

// The ties just before a stroke, and the network's edition then. If it began a mix, `began_from` is
// the row that was current.
type Stroke { before: Snapshot, edition: Int, began_from: Source? }

// Whether its ties could go back on the map, and are those of the row that it began from. That row
// is a finished one, and may have been removed if it was a mix.
spec fn Stroke.agrees_with(self, notebook: Notebook) -> Bool {
  keeps_neighbors(notebook.islands, @before.original)
    and @before.original.friendship_count() <= notebook.race.limit
    and if @began_from is some(source) {
      is_finished(source, notebook) and every row in notebook.rows {
        if row.is_at(notebook.race, source) { same_ties(row.snapshot.original, @before.original) }
      }
    }
}

// Whether it names a recipe that has its row, or a mix that no dab can change any more.
spec fn is_finished(source: Source, notebook: Notebook) -> Bool {
  match source {
    :recipe(_) => notebook.has_row(notebook.race, source)
    :mix(number) => number < notebook.newest_mix()
  }
}

// The `present` stroke is none until its first dab. It only counts once it has changed a
// friendship, so the `earlier` one is kept beside it.
type Strokes { present: Stroke? = none, earlier: Stroke? = none }

fn Strokes.new() -> Strokes { Strokes {} }

spec fn Strokes.is_empty(self) -> Bool { @present is none and @earlier is none }

// The latest stroke that has changed a friendship.
fn Strokes.latest(self, network: Network) -> read Stroke? {
  if @present is some(stroke) and stroke.edition != network.edition { return stroke }
  @earlier
}

// The next dab will be the first of a new stroke.
fn Strokes.begin(edit self, network: Network) {
  if @present.take() is some(stroke) and stroke.edition != network.edition { @earlier = stroke }
}

// The dabs from now until the next call are one stroke.
pub fn World.begin_stroke(edit self) {
  claim identical(self, World { ..old self, strokes: @strokes }) and @strokes.present is none
  claim identical(@strokes.latest(@post.network), (old @strokes).latest(@post.network))

  @strokes.begin(@post.network)
}

// A brush and the eraser call this before each dab. A snapshot is too much work for any but a
// stroke's first.
fn World.note_dab(edit self) {
  claim identical(self, World { ..old self, strokes: @strokes })
    and continues_stroke(old self, self)

  if @strokes.present is not none { return }
  began_from = if @is_in_mix() { none } else { @notebook.current() }
  @strokes.present = Stroke {
    before: Snapshot.of(@post.network),
    edition: @post.network.edition,
    began_from,
  }
}

// A stroke keeps the map as it was before its first dab. It's the one to take back from when it
// first changes a friendship, and until then the one before it still is.
spec fn continues_stroke(before: World, after: World) -> Bool {
  (was, now) = (before.post.network, after.post.network)
  after.strokes.present is some(stroke)
    and (if before.strokes.present is some(begun) {
      identical(stroke, begun)
    } else {
      starts_at(stroke, before)
    })
    and marks_change(was, now)
    and identical(
      after.strokes.latest(now),
      if now.edition == was.edition { before.strokes.latest(was) } else { some(stroke) },
    )
}

// Whether the stroke has the map, and the current row, of this world.
spec fn starts_at(stroke: Stroke, world: World) -> Bool {
  identical(stroke.before.original, world.post.network)
    and stroke.edition == world.post.network.edition
    and stroke.began_from == if world.is_in_mix() { none } else { world.notebook.current() }
}

pub fn World.can_undo(self) -> Bool { @strokes.latest(@post.network) is not none }

// Takes back the latest stroke that changed a friendship.
pub fn World.undo(edit self) {
  claim keeps_neighbors(old @post.network, @post.network) and carries_on(old @post, @post)
  claim number_of(@followed) == number_of(old @followed)
  claim not @can_undo() and ((old self).can_undo() or identical(self, old self))

  // The map has just the friendships that it had before the stroke.
  spec latest = (old @strokes).latest(old @post.network)
  claim if latest is some(stroke) { same_ties(stroke.before.original, @post.network) }

  // The current row has their figures, whether or not the ranking had caught up.
  spec race = old @notebook.race
  claim if latest is some(stroke) {
    mix = Source.mix(@notebook.mixes_begun)
    @notebook.mixes_begun == (old @notebook).newest_mix()
      and if stroke.began_from is some(source) and (old @notebook).has_row(race, source) {
        @shows(race, source) and not @notebook.is_brushing and not @notebook.has_row(race, mix)
      } else {
        @shows(race, mix) and @notebook.is_brushing
      }
  }

  stroke = copy (@strokes.latest(@post.network) else return)
  if stroke.began_from is some(source) and @notebook.find(@notebook.race, source) is not none {
    @drop_mix(source)
    proof if latest is some(undone) and (old @notebook).find(race, source) is some(row) {
      ties_carry_over(row.snapshot.original, undone.before.original, @post.network)
    }
  } else {
    @rewind_mix(stroke.before)
  }
}

// Returns to a finished row, and takes away the mix that's being brushed.
fn World.drop_mix(edit self, source: Source) {
  proved require @is_in_mix()
    and @notebook.has_row(@notebook.race, source)
    and is_finished(source, @notebook)
  claim takes_back(old self, self)
    and @shows(old @notebook.race, source)
    and not @notebook.is_brushing
  claim not @notebook.has_row(@notebook.race, :mix(@notebook.mixes_begun))
  claim every row in old @notebook.rows {
    if row.is_at(old @notebook.race, source) { same_ties(row.snapshot.original, @post.network) }
  }

  // This ranks the mix first, so it uses up its number whether or not its row had shown.
  @put_on_map(@notebook.race, source)

  // The finished rows are as they were, and none of them is the mix.
  prove every row in old @notebook.rows {
    if (old @notebook).has_finished(row) {
      @notebook.rows.has(row) and row.source != :mix(@notebook.mixes_begun)
    }
  }

  @notebook.remove(:mix(@notebook.mixes_begun))
}

// Gives the mix that's being brushed these ties, and ranks it again.
fn World.rewind_mix(edit self, ties: Snapshot) {
  proved require @is_in_mix() and keeps_neighbors(@notebook.islands, ties.original)
  proved require ties.original.friendship_count() <= @notebook.race.limit
  claim takes_back(old self, self) and same_ties(ties.original, @post.network)
  claim @shows(old @notebook.race, :mix(@notebook.mixes_begun)) and @notebook.is_brushing

  @strokes = Strokes()
  proof neighbors_carry_over(@notebook.islands, @post.network, ties.original)
  restore(ties, edit @post, edit @amounts, edit @followed)
  @measure_mix()
}

// What's true after either way of taking a stroke back.
spec fn takes_back(before: World, after: World) -> Bool {
  keeps_neighbors(before.post.network, after.post.network)
    and carries_on(before.post, after.post)
    and number_of(after.followed) == number_of(before.followed)
    and keeps_finished(before.notebook, after.notebook)
    and after.notebook.mixes_begun == before.notebook.newest_mix()
    and after.strokes.is_empty()
}

// Ranking a recipe for the first time doesn't spoil a stroke.
proof fn outlasts_new_recipe(
  stroke: Stroke,
  before: Notebook,
  after: Notebook,
  race: Race,
  recipe: Recipe,
) {
  require not before.has_row(race, :recipe(recipe)) and identical(after.islands, before.islands)
  require after.race == before.race and after.newest_mix() == before.newest_mix()
  require every row in before.rows { after.rows.has(row) }
  require every row in after.rows { row.is_at(race, :recipe(recipe)) or before.rows.has(row) }

  claim if stroke.agrees_with(before) { stroke.agrees_with(after) }
}
