// The mixtures that were tried, fastest first. Choosing one puts it back on the map.
import fields
import icons { Icon }
import extra/data_table
import widgets/dialog
import ../rules/friends { Reach }
import ../session
import ../world/mixtures { Amounts, friendship_reaches }
import ../world/notebook { Result, Source }
import ../world/trial { Trial }
import ./choices { Choice, ChoiceTable }

// `rank` is the entry's position in the ranking.
data Row { rank: Int, title: Text, handovers: Text, arrived: Text }
Row is fields.Fields

fn Row.of(rank: Int, entry: Result) -> Row {
  Row {
    rank,
    title: entry.source.title(),
    handovers: entry.trial.average().to_fixed(1),
    arrived: "{entry.trial.percent_arrived()}%",
  }
}

// A row's id is part of its button's, which can't have spaces.
fn id_of(title: Str) -> Text { title.replace(" ", "-") }

pub view Ranking(entries: List<Result>) {
  live columns = [
    data_table.column("title", "Mixture", sortable: false),
    data_table.column("handovers", "Handovers", sortable: false, numeric: true),
    data_table.column("arrived", "Arrive", sortable: false, numeric: true),
    data_table.actions_column("Remove"),
  ]
  live rows = List.filled_by(entries.size, rank => Row.of(rank, entries[rank]))
  live table = data_table.table(@rows, row => id_of(row.title), @columns, is_paged: false)
  live slowest = entries.last()?.trial.average() else 0.0
  live current = entries
    .find_where(entry => session.world.notebook.current() == entry.source)
    .map(rank => @rows[rank])

  // A student sees how the mixture on the map is doing, however long the ranking is.
  task show_current {
    restart on @current

    if @current is some(row) { await choices.scroll_to(id_of(row.title)) }
  }

  <div class="ranking">
    <ChoiceTable table={@table} label="Mixtures, fastest first">
      view cell(row, field) {
        entry = entries.get(row.record.rank) else return
        is_current = session.world.notebook.current() == entry.source
        if field == "title" {
          <div class="entry" class.current={is_current}>
            <Choice
              row={row.id}
              aria-label="Bring back {row.record.title}"
              aria-current={is_current}
              on.click={session.bring_back(entry.source)}
            >
              <b>{row.record.title}</b>
            </Choice>
            <AmountsLine amounts={entry.amounts}/>
            <AverageTrail trial={entry.trial} slowest={@slowest}/>
          </div>
        } else if field == "actions" {
          if session.world.notebook.can_remove(entry.source) {
            <button
              class="ghost icon small remove"
              aria-label="Remove {row.record.title}"
              on.click={await ask_to_remove(entry.source)}
            >
              <Icon name={icons.x}/>
            </button>
          }
        } else {
          "{@table.cell_text(row.record, field)}"
        }
      }
    </ChoiceTable>
  </div>
}

fn ask_to_remove(source: Source) {
  (question, detail) = ("Remove “{source.title()}”?", "It can't be brought back afterward.")
  if not await dialog.confirm(question, detail: detail, accept: "Remove", is_destructive: true) {
    return
  }

  // The button goes with its row, so the focus moves to the row that takes its place.
  rank = session.world.notebook.ranking().find_where(entry => entry.source == source) else return
  session.remove_mix(source)
  rest = session.world.notebook.ranking()
  choices.focus(id_of(rest[min(rank, rest.size - 1)].source.title()))
}

view AmountsLine(amounts: Amounts) {
  <small class="legend">
    for reach in friendship_reaches {
      if amounts.count(reach) > 0 {
        <span class={reach.name} title="{reach.name} friendships">
          " {amounts.count(reach).with_commas()}"
        </span>
      }
    }
  </small>
}

view AverageTrail(trial: Trial, slowest: F64) {
  <div class="bar">
    for reach in Reach.all {
      <span
        class={reach.name}
        style.width="{trial.average_by(reach) / max(slowest, 1.0) * 100.0}%"
      ></span>
    }
  </div>
}
