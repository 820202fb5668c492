// The class's record of how each mixture did, with the friendships that it was measured on.
import ../rules/network { Network, Snapshot, keeps_neighbors, same_ties }
import ./mixtures { Amounts, Race, Recipe }
import ./trial { Errand, Trial }

// A mixture is either a ready-made recipe or a student's own mix, and the mixes are numbered.
pub type Source = recipe(Recipe) | mix(Int)

pub fn Source.title(self) -> Text {
  match self {
    :recipe(recipe) => recipe.title
    :mix(number) => "Your mix {number}"
  }
}

// A row of one race's ranking. Within that race, its source names it.
pub type Row {
  pub readonly race: Race,
  pub readonly source: Source,
  pub readonly amounts: Amounts,
  pub readonly trial: Trial,
  pub readonly snapshot: Snapshot,
}
  // Its amounts are those of the friendships that it keeps, and its race has room for them.
  claim @amounts.describes(@snapshot.original)
  claim @snapshot.original.friendship_count() <= @race.limit
  claim if @source is :recipe(recipe) { @amounts == recipe.amounts(@race) }

pub spec fn Row.is_at(self, race: Race, source: Source) -> Bool {
  @race == race and @source == source
}

// What the ranking shows of a row. It leaves out the snapshot, which is too large to pass round.
pub data RowSummary { source: Source, amounts: Amounts, trial: Trial }

fn Row.summary(self) -> RowSummary {
  RowSummary { source: @source, amounts: @amounts, trial: @trial }
}

// Every mixture is tried among the neighbors of `islands`, and on the same `errands`. The rows
// of all the races are in one order, with the fewest handovers first. `marked` has the row that
// each race last had on the map, and while `is_brushing` the present race's is the newest mix.
pub type Notebook {
  pub readonly islands: ProofOnly<Network>,
  pub readonly errands: List<Errand>,
  pub readonly rows: List<Row> = [],
  pub readonly race: Race = :open,
  pub readonly marked: Map<Race, Source> = Map(),
  pub readonly mixes_begun: Int = 0,
  pub readonly is_brushing: Bool = false,
}
  // Each row's figures were measured on the very friendships that it keeps.
  claim every row in @rows { row.trial == Trial.run(row.snapshot.original, @errands) }
  claim every row in @rows { keeps_neighbors(@islands, row.snapshot.original) }
  // A recipe has at most one row in a race, and a mix has at most one in all.
  claim every one in @rows {
    every other in @rows {
      one == other or not shares_row(one, other.race, other.source)
    }
  }
  // The next mix's number is unused.
  claim every row in @rows {
    if row.source is :mix(number) { number <= @mixes_begun }
  }
  // Each race still has the row that it was left on.
  claim every race, source in @marked { @has_row(race, source) }
  claim if @is_brushing { @current() == :mix(@mixes_begun) }
  // No number is used twice, even once its mix has been removed.
  claim every pub method { numbers_afresh(old self, self) }
  // The addresses never change, and nor does the row that another race was left on.
  claim every pub method {
    @errands == old @errands and every other: Race {
      other == @race or @marked.get(other) == (old @marked).get(other)
    }
  }

spec fn shares_row(row: Row, race: Race, source: Source) -> Bool {
  row.source == source and (row.race == race or source is :mix(_))
}

pub spec fn Notebook.has_row(self, race: Race, source: Source) -> Bool {
  any row in @rows { row.is_at(race, source) }
}

// The number of the mix that a dab would be part of.
pub spec fn Notebook.newest_mix(self) -> Int {
  @mixes_begun + if @is_brushing { 0 } else { 1 }
}

// Whether there's such a row, and it was measured on just these friendships.
pub spec fn was_measured_on(network: Network, rows: [Row], race: Race, source: Source) -> Bool {
  opaque
  any row in rows {
    row.is_at(race, source) and same_ties(row.snapshot.original, network)
  }
}

// Whether the row is here for good, and isn't the mix that's still being brushed.
pub spec fn Notebook.has_finished(self, row: Row) -> Bool {
  @rows.has(row) and not (@is_brushing and row.source == :mix(@mixes_begun))
}

// Every finished row is still there, just as it was, and is still finished.
pub spec fn keeps_finished(before: Notebook, after: Notebook) -> Bool {
  opaque
  every row in before.rows {
    if before.has_finished(row) { after.has_finished(row) }
  }
}

// A mix either had its row before, or has a number that's higher than any so far.
spec fn numbers_afresh(before: Notebook, after: Notebook) -> Bool {
  before.mixes_begun <= after.mixes_begun and every row in after.rows {
    if row.source is :mix(number) {
      number > before.mixes_begun or before.has_row(row.race, row.source)
    }
  }
}

pub fn Notebook.new(islands: Network, take errands: List<Errand>) -> Notebook {
  Notebook { islands: proof_only(islands), errands }
}

pub fn Notebook.has_begun_a_mix(self) -> Bool { @mixes_begun > 0 }

// The row that's on the map.
pub fn Notebook.current(self) -> Source? { @marked.get(@race) }

// The present race's rows, fastest first.
pub fn Notebook.ranking(self) -> List<RowSummary> {
  claim every shown: RowSummary {
    result.has(shown) == any row in @rows { row.race == @race and row.summary() == shown }
  }

  @rows.filter_map(row => if row.race == @race { row.summary() } else { none })
}

pub fn Notebook.find(self, race: Race, source: Source) -> read Row? {
  claim (result is none) == not @has_row(race, source)
  claim if result is some(row) { row.is_at(race, source) and @rows.has(row) }

  @rows.first_where(row => row.race == race and row.source == source)
}

pub fn Notebook.note_recipe(edit self, race: Race, recipe: Recipe, plan: Network) {
  proved require plan.friendship_count() <= race.limit and keeps_neighbors(@islands, plan)
  proved require recipe.amounts(race).describes(plan)
  claim every row in old @rows { row.is_at(race, :recipe(recipe)) or @rows.has(row) }
  claim every row in @rows { row.is_at(race, :recipe(recipe)) or (old @rows).has(row) }

  claim identical(self, Notebook { ..old self, rows: @rows })
  claim @has_row(race, :recipe(recipe))
  claim if not (old self).has_row(race, :recipe(recipe)) {
    keeps_finished(old self, self) and every row in old @rows { @rows.has(row) }
  }

  @write(race, :recipe(recipe), plan)
}

pub fn Notebook.note_mix(edit self, network: Network) {
  proved require network.friendship_count() <= @race.limit and keeps_neighbors(@islands, network)

  // No row is lost, but for an earlier measure of the mix that's still being brushed.
  claim every row in old @rows {
    @rows.has(row) or (old @is_brushing and row.source == :mix(@mixes_begun))
  }

  claim keeps_finished(old self, self) and @is_brushing
  claim was_measured_on(network, @rows, @race, :mix(@mixes_begun))
  claim every race: Race, source: Source {
    if (old self).has_row(race, source) { @has_row(race, source) }
  }

  if not @is_brushing { @mixes_begun += 1 }
  @write(@race, :mix(@mixes_begun), network)
  @marked[@race] = :mix(@mixes_begun)
  @is_brushing = true
}

// Marks a row as the one on the map, which finishes any mix that was being brushed.
pub fn Notebook.turn_to(edit self, race: Race, source: Source) {
  proved require @has_row(race, source)
  claim keeps_finished(old self, self)

  @marked[race] = source
  (@race, @is_brushing) = (race, false)
}

pub fn Notebook.can_remove(self, source: Source) -> Bool {
  source is :mix(_) and @current() != source
}

// Takes a row out of the present race's ranking.
pub fn Notebook.remove(edit self, source: Source) {
  if @can_remove(source) {
    @rows.retain(row => row.race != @race or row.source != source)
  }
}

fn Notebook.write(edit self, race: Race, source: Source, network: Network) {
  proved require network.friendship_count() <= race.limit and keeps_neighbors(@islands, network)
  proved require if source is :recipe(recipe) { recipe.amounts(race).describes(network) }
  proved require if source is :mix(number) {
    number <= @mixes_begun and every row in @rows { row.source != source or row.race == race }
  }

  claim identical(self, Notebook { ..old self, rows: @rows })
  claim every row in old @rows { row.is_at(race, source) or @rows.has(row) }
  claim @has_row(race, source) and every row in @rows {
    if row.is_at(race, source) {
      identical(row.snapshot.original, network)
    } else {
      (old @rows).has(row)
    }
  }

  row = Row {
    race,
    source,
    amounts: Amounts.of(network.friendships()),
    trial: Trial.run(network, @errands),
    snapshot: Snapshot.of(network),
  }

  prove row.trial == Trial.run(row.snapshot.original, @errands)
  prove keeps_neighbors(@islands, row.snapshot.original)
  rank(edit @rows, row)
}

// Puts a row in its place, and takes out any older one of the same race and source.
fn rank(edit rows: List<Row>, take row: Row) {
  claim every other: Row {
    rows.has(other)
      == (other == row or ((old rows).has(other) and not other.is_at(row.race, row.source)))
  }

  // These two follow from that. Without them, the prover needs its longest search for `write`.
  claim rows.has(row)
  claim every other in rows { other == row or (old rows).has(other) }

  rows.retain(other => other.race != row.race or other.source != row.source)
  rows.push(row)
  rows.sort_with((a, b) => a.trial.average() < b.trial.average())
}
