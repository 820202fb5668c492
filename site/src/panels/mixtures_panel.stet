// The recipes to try, and the notebook that ranks them.
import fields
import extra/data_table
import ../rules/friends { Reach }
import ../session
import ../world/mixtures { Mixture, Recipe, friendship_reaches }
import ../world/notebook { Entry }
import ../world/trial { Trial, trial_size }
import ./legend { Legend }

// `rank` is the entry's position in the notebook.
data Row { rank: Int, title: Text, handovers: Text, arrived: Text }
Row is fields.Fields

fn Row.of(rank: Int, entry: Entry) -> Row {
  Row {
    rank,
    title: entry.source.title(),
    handovers: entry.trial.average().to_fixed(1),
    arrived: "{entry.trial.percent_arrived()}%",
  }
}

pub view MixturesPanel() {
  <p>"Which reach delivers fastest? Guess, and then try a recipe or brush in your own."</p>
  <div class="recipes" role="group" aria-label="Recipes">
    for recipe in Recipe.all {
      <button
        class="small"
        aria-pressed={session.world.notebook.current == :recipe(recipe)}
        on.click={session.try_recipe(recipe)}
      >
        {recipe.title}
      </button>
    }
  </div>
  <Ranking entries={session.world.notebook.entries}/>
  <Legend/>
  <small class="muted">
    "Each mixture is tried on the same {trial_size.with_commas()} addresses. "
    "A bar is the average trail of the coconuts that arrived, colored by the ties that carried them."
  </small>
}

view Ranking(entries: List<Entry>) {
  live columns = [
    data_table.column("title", "Mixture", sortable: false),
    data_table.column("handovers", "Handovers", sortable: false, numeric: true),
    data_table.column("arrived", "Arrive", sortable: false, numeric: true),
  ]
  live rows = List.filled_by(entries.size, rank => Row.of(rank, entries[rank]))
  live table = data_table.table(@rows, row => row.title, @columns, is_paged: false)
  live slowest = entries.last()?.trial.average() else 0.0

  <data_table.Table table={@table} label="Mixtures, fastest first" cards={false} class="ranking">
    view cell(row, field) {
      if field == "title" and entries.get(row.rank) is some(entry) {
        <div class="entry" class.current={session.world.notebook.current == entry.source}>
          <b>{row.title}</b>
          <Amounts mixture={entry.mixture}/>
          <AverageTrail trial={entry.trial} slowest={@slowest}/>
        </div>
      } else {
        "{@table.cell_text(row, field)}"
      }
    }
  </data_table.Table>
}

view Amounts(mixture: Mixture) {
  <small class="legend">
    for reach in friendship_reaches {
      if mixture.count(reach) > 0 {
        <span class={reach.name} title="{reach.name} friendships">
          " {mixture.count(reach).with_commas()}"
        </span>
      }
    }
  </small>
}

view AverageTrail(trial: Trial, slowest: F64) {
  <div class="bar">
    for reach in Reach.all {
      <span
        class={reach.name}
        style.width="{trial.average_by(reach) / max(slowest, 1.0) * 100.0}%"
      ></span>
    }
  </div>
}
