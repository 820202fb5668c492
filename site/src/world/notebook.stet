// The class's record of how each mixture did, with the friendships that it was measured on.
import ../rules/network { Network, Snapshot }
import ./mixtures { Mixture, Race, Recipe }
import ./trial { Errand, Trial }

// Where a mixture came from. A student's own mixes are numbered.
pub type Source = recipe(Recipe) | brushwork(Int)

pub fn Source.title(self) -> Text {
  match self {
    :recipe(recipe) => recipe.title
    :brushwork(number) => "Your mix {number}"
  }
}

pub data Entry { race: Race, source: Source, mixture: Mixture, trial: Trial, snapshot: Snapshot }

// What the ranking shows of an entry. It leaves out the snapshot, which is too large to pass round.
pub data Result { source: Source, mixture: Mixture, trial: Trial }

fn Entry.result(self) -> Result { Result { source: @source, mixture: @mixture, trial: @trial } }

// Every mixture is tried on the same `errands`. The entries of all the races are in one order, with
// the fewest handovers first. `marked` has the row that each race last had on the map, and while
// `is_brushing` the present race's is the newest mix.
pub type Notebook {
  pub readonly errands: List<Errand>,
  pub readonly entries: List<Entry> = [],
  pub readonly race: Race = :open,
  pub readonly marked: Map<Race, Source> = Map(),
  brushworks: Int = 0,
  is_brushing: Bool = false,
}
  // The next brushwork's number is unused.
  claim every entry in @entries {
    if entry.source is :brushwork(number) { number <= @brushworks }
  }

pub fn Notebook.new(take errands: List<Errand>) -> Notebook { Notebook { errands } }

pub fn Notebook.has_brushwork(self) -> Bool { @brushworks > 0 }

// The row that's on the map.
pub fn Notebook.current(self) -> Source? { @marked.get(@race) }

// The present race's rows, fastest first.
pub fn Notebook.ranking(self) -> List<Result> {
  @entries.filter_map(entry => if entry.race == @race { entry.result() } else { none })
}

pub fn Notebook.find(self, race: Race, source: Source) -> read Entry? {
  @entries.first_where(entry => entry.race == race and entry.source == source)
}

pub fn Notebook.note_recipe(edit self, race: Race, recipe: Recipe, plan: Network) {
  claim every entry in old @entries { entry.source == :recipe(recipe) or @entries.has(entry) }

  @write(race, :recipe(recipe), plan)
}

pub fn Notebook.note_brushwork(edit self, network: Network) {
  // No result is lost, but for an earlier one of the mix that's still being brushed.
  claim every entry in old @entries {
    @entries.has(entry) or (old @is_brushing and entry.source == :brushwork(@brushworks))
  }

  if not @is_brushing { @brushworks += 1 }
  @write(@race, :brushwork(@brushworks), network)
  @marked[@race] = :brushwork(@brushworks)
  @is_brushing = true
}

// Marks an entry as the one on the map, which finishes any mix that was being brushed.
pub fn Notebook.turn_to(edit self, race: Race, source: Source) {
  @marked[race] = source
  (@race, @is_brushing) = (race, false)
}

pub fn Notebook.can_remove(self, source: Source) -> Bool {
  source is :brushwork(_) and @current() != source
}

// Takes a row out of the present race's ranking.
pub fn Notebook.remove(edit self, source: Source) {
  if @can_remove(source) {
    @entries.retain(entry => entry.race != @race or entry.source != source)
  }
}

fn Notebook.write(edit self, race: Race, source: Source, network: Network) {
  proved require if source is :brushwork(number) { number <= @brushworks }

  @entries.retain(other => other.race != race or other.source != source)
  @entries.push(Entry {
    race,
    source,
    mixture: Mixture.of(network.friendships()),
    trial: Trial.run(network, @errands),
    snapshot: Snapshot.of(network),
  })

  @entries.sort_with((a, b) => a.trial.average() < b.trial.average())
}
