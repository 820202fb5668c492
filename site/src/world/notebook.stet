// The class's record of how each mixture did.
import ./mixtures { Mixture, Recipe }
import ./trial { Trial }

// Where a mixture came from. All the brushing between two recipes is one brushwork.
pub type Source = recipe(Recipe) | brushwork(Int)

pub fn Source.title(self) -> Text {
  match self {
    :recipe(recipe) => recipe.title
    :brushwork(number) => "Your mix {number}"
  }
}

pub data Entry { source: Source, mixture: Mixture, trial: Trial }

// The entries are in order, with the fewest handovers first. `current` is what's on the map.
pub type Notebook {
  pub readonly entries: List<Entry> = [],
  pub readonly current: Source? = none,
  brushworks: Int = 0,
}
  // The next brushwork's number is unused.
  claim every entry in @entries {
    if entry.source is :brushwork(number) { number <= @brushworks }
  }

pub fn Notebook.new() -> Notebook { Notebook {} }

pub fn Notebook.has_brushwork(self) -> Bool { @brushworks > 0 }

pub fn Notebook.note_recipe(edit self, recipe: Recipe, trial: Trial) {
  claim every entry in old @entries { entry.source == :recipe(recipe) or @entries.has(entry) }

  @write(Entry { source: :recipe(recipe), mixture: recipe.mixture, trial })
}

pub fn Notebook.note_brushwork(edit self, mixture: Mixture, trial: Trial) {
  // No result is lost, but for an earlier one of the mix that's still being brushed.
  spec is_same_mix = old @current is some(:brushwork(_))
  claim every entry in old @entries {
    @entries.has(entry) or (is_same_mix and entry.source == :brushwork(@brushworks))
  }

  if @current is not some(:brushwork(_)) { @brushworks += 1 }
  @write(Entry { source: :brushwork(@brushworks), mixture, trial })
}

fn Notebook.write(edit self, entry: Entry) {
  proved require if entry.source is :brushwork(number) { number <= @brushworks }

  @current = entry.source
  @entries.retain(other => other.source != entry.source)
  @entries.push(entry)
  @entries.sort_with((a, b) => a.trial.average() < b.trial.average())
}
