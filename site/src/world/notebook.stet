// The class's record of how each mixture did, with the friendships that it was measured on.
import ../rules/network { Network, Snapshot }
import ./mixtures { Mixture, Recipe }
import ./trial { Errand, Trial }

// Where a mixture came from. A student's own mixes are numbered.
pub type Source = recipe(Recipe) | brushwork(Int)

pub fn Source.title(self) -> Text {
  match self {
    :recipe(recipe) => recipe.title
    :brushwork(number) => "Your mix {number}"
  }
}

pub data Entry { source: Source, mixture: Mixture, trial: Trial, snapshot: Snapshot }

// Every mixture is tried on the same `errands`. The entries are in order, with the fewest handovers
// first. `current` is what's on the map, and while `is_brushing` that's the newest mix.
pub type Notebook {
  pub readonly errands: List<Errand>,
  pub readonly entries: List<Entry> = [],
  pub readonly current: Source? = none,
  brushworks: Int = 0,
  is_brushing: Bool = false,
}
  // The next brushwork's number is unused.
  claim every entry in @entries {
    if entry.source is :brushwork(number) { number <= @brushworks }
  }

pub fn Notebook.new(take errands: List<Errand>) -> Notebook { Notebook { errands } }

pub fn Notebook.has_brushwork(self) -> Bool { @brushworks > 0 }

pub fn Notebook.find(self, source: Source) -> read Entry? {
  @entries.first_where(entry => entry.source == source)
}

pub fn Notebook.note_recipe(edit self, recipe: Recipe, plan: Network) {
  claim every entry in old @entries { entry.source == :recipe(recipe) or @entries.has(entry) }

  @write(:recipe(recipe), plan)
}

pub fn Notebook.note_brushwork(edit self, network: Network) {
  // No result is lost, but for an earlier one of the mix that's still being brushed.
  claim every entry in old @entries {
    @entries.has(entry) or (old @is_brushing and entry.source == :brushwork(@brushworks))
  }

  if not @is_brushing { @brushworks += 1 }
  @write(:brushwork(@brushworks), network)
  (@current, @is_brushing) = (Source.brushwork(@brushworks), true)
}

// Marks an entry as the one on the map, which finishes any mix that was being brushed.
pub fn Notebook.turn_to(edit self, source: Source) { (@current, @is_brushing) = (source, false) }

pub fn Notebook.can_remove(self, source: Source) -> Bool {
  source is :brushwork(_) and @current != source
}

pub fn Notebook.remove(edit self, source: Source) {
  if @can_remove(source) { @entries.retain(entry => entry.source != source) }
}

fn Notebook.write(edit self, source: Source, network: Network) {
  proved require if source is :brushwork(number) { number <= @brushworks }

  @entries.retain(other => other.source != source)
  @entries.push(Entry {
    source,
    mixture: Mixture.of(network.friendships()),
    trial: Trial.run(network, @errands),
    snapshot: Snapshot.of(network),
  })

  @entries.sort_with((a, b) => a.trial.average() < b.trial.average())
}
