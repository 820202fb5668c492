// Trying recipes, bringing rows back or removing them, and changing races.
part of world

// Whether this row is current, and the map has just the friendships that it was measured on.
spec fn World.shows(self, race: Race, source: Source) -> Bool {
  @notebook.race == race
    and @notebook.current() == source
    and not @has_unmeasured_mix()
    and was_measured_on(@post.network, @notebook.rows, race, source)
}

// Whether any mix that was being brushed is now finished, as it last stood and in its own race.
spec fn finishes_mix(before: World, after: World) -> Bool {
  was_brushing = before.has_unmeasured_mix() or before.notebook.is_brushing
  mix = Source.mix(after.notebook.mixes_begun)
  not after.notebook.is_brushing
    and (not was_brushing
      or was_measured_on(before.post.network, after.notebook.rows, before.notebook.race, mix))
}

// Whether a race that has been left is marked with the friendships that were on the map.
spec fn remembers_race(before: World, after: World) -> Bool {
  race = before.notebook.race
  if race != after.notebook.race and after.notebook.marked.get(race) is some(source) {
    was_measured_on(before.post.network, after.notebook.rows, race, source)
  }
}

// Leaves just the recipe's friendships, unless the race has no room for them.
pub fn World.try_recipe(edit self, recipe: Recipe) {
  claim keeps_neighbors(old @post.network, @post.network) and carries_on(old @post, @post)
  claim if recipe.fits(old @notebook.race) {
    @shows(old @notebook.race, :recipe(recipe)) and finishes_mix(old self, self)
  } else {
    identical(self, old self)
  }

  if not recipe.fits(@notebook.race) { return }
  @rank_recipe(@notebook.race, recipe)
  @put_on_map(@notebook.race, :recipe(recipe))
}

// Leaves just the friendships that a row of the ranking was measured on.
pub fn World.bring_back(edit self, source: Source) {
  claim keeps_neighbors(old @post.network, @post.network) and carries_on(old @post, @post)
  claim if (old @notebook).has_row(old @notebook.race, source) {
    @shows(old @notebook.race, source) and finishes_mix(old self, self)
  }

  @put_on_map(@notebook.race, source)
}

// A race begins with neighbors only, and after that it comes back as it was left.
pub fn World.choose_race(edit self, race: Race) {
  claim keeps_neighbors(old @post.network, @post.network) and carries_on(old @post, @post)
  claim if race == old @notebook.race {
    identical(self, old self)
  } else {
    @shows(race, (old @notebook.marked).get(race) else :recipe(:neighbors_only))
      and finishes_mix(old self, self)
  }

  claim remembers_race(old self, self)

  if race == @notebook.race { return }
  @rank_recipe(race, :neighbors_only)
  @put_on_map(race, @notebook.marked.get(race) else :recipe(:neighbors_only))
}

pub fn World.remove_mix(edit self, source: Source) {
  claim identical(self, World { ..old self, notebook: @notebook })
  claim identical(@notebook.marked, old @notebook.marked) and @notebook.race == old @notebook.race
  claim @notebook.is_brushing == old @notebook.is_brushing

  // That one row goes, if it's a mix of this race that isn't current, and every other stays.
  spec is_allowed = source is :mix(_) and (old @notebook).current() != source
  claim every row in old @notebook.rows {
    @notebook.rows.has(row) == not (is_allowed and row.is_at(@notebook.race, source))
  }

  @notebook.remove(source)
}

// Makes a row current, in place of whatever is on the map. That finishes the mix, so no stroke of
// it can be taken back.
fn World.put_on_map(edit self, race: Race, source: Source) {
  claim keeps_neighbors(old @post.network, @post.network) and carries_on(old @post, @post)
  claim keeps_finished(old @notebook, @notebook) and remembers_race(old self, self)
  claim if (old @notebook).has_row(race, source) {
    @shows(race, source) and finishes_mix(old self, self) and @strokes.is_empty()
  }

  claim number_of(@followed) == number_of(old @followed)
  claim if (old self).is_in_mix() { @notebook.mixes_begun == (old @notebook).newest_mix() }

  // The row may be the mix that's being brushed, so that's measured first.
  @measure_mix()
  spec measured = @notebook
  prove if measured.current() is some(left) {
    was_measured_on((old @post).network, measured.rows, old @notebook.race, left)
  }

  row = @notebook.find(race, source) else return
  proof neighbors_carry_over(@notebook.islands, @post.network, row.snapshot.original)
  prove row.snapshot.original.friendship_count() <= race.limit <= 12_000
  restore(row.snapshot, edit @post, edit @amounts, edit @followed)

  prove was_measured_on(@post.network, @notebook.rows, race, source)
  @notebook.turn_to(race, source)
  @strokes = Strokes()
  @measured_edition = @post.network.edition
  prove @notebook.current() == source and @notebook.race == race
}

// Gives a recipe its row in a race, unless it has one.
fn World.rank_recipe(edit self, race: Race, recipe: Recipe) {
  proved require recipe.fits(race)
  claim identical(self, World { ..old self, notebook: @notebook })
  claim @notebook.race == old @notebook.race and identical(@notebook.marked, old @notebook.marked)
  claim @notebook.is_brushing == old @notebook.is_brushing
  claim every row in old @notebook.rows { @notebook.rows.has(row) }
  claim @notebook.has_row(race, :recipe(recipe)) and keeps_finished(old @notebook, @notebook)

  if @notebook.find(race, :recipe(recipe)) is not none { return }
  @notebook.note_recipe(race, recipe, @plan_for(race, recipe))

  // The new row isn't one that a stroke began from.
  prove every stroke: Stroke {
    if stroke.agrees_with(old @notebook) { stroke.agrees_with(@notebook) }
  } by {
    outlasts_new_recipe(stroke, old @notebook, @notebook, race, recipe)
  }
}

// A recipe's friendships are always the same on the same islands and in the same race.
fn World.plan_for(self, race: Race, recipe: Recipe) -> Network {
  // The recipe is scored on this plan, so it has to have the map's neighbors.
  claim keeps_neighbors(@post.network, result)
  claim every reach: Reach {
    reach == :neighbor or result.tally(reach) == recipe.amounts(race).count(reach)
  }

  claim result.friendship_count() == recipe.amounts(race).total()
  claim if recipe.fits(race) { result.friendship_count() <= race.limit }

  var plan = copy @post.network, rng = random.stream(@seed, Int(recipe))
  plan.end_friendships([everywhere])
  sprinkle(edit plan, @huts, recipe.amounts(race), edit rng)
  plan
}
