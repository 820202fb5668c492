// The mixtures that were tried, fastest first. Choosing one puts it back on the map.
import fields
import icons { Icon }
import extra/data_table
import widgets/dialog
import ../rules/friends { Reach }
import ../session
import ../world/mixtures { Amounts, friendship_reaches }
import ../world/notebook { RowSummary, Source }
import ../world/trial { Trial }
import ./choices { Choice, ChoiceTable }

// A row as the table words it. `rank` is its position in the ranking.
data RowText { rank: Int, title: Text, handovers: Text, arrived: Text }
RowText is fields.Fields

fn RowText.of(rank: Int, summary: RowSummary) -> RowText {
  RowText {
    rank,
    title: summary.source.title(),
    handovers: summary.trial.average().to_fixed(1),
    arrived: "{summary.trial.percent_arrived()}%",
  }
}

// A row's id is part of its button's, which can't have spaces.
fn id_of(title: Str) -> Text { title.replace(" ", "-") }

pub view Ranking(summaries: List<RowSummary>) {
  live columns = [
    data_table.column("title", "Mixture", sortable: false),
    data_table.column("handovers", "Handovers", sortable: false, numeric: true),
    data_table.column("arrived", "Arrive", sortable: false, numeric: true),
    data_table.actions_column("Remove"),
  ]
  live texts = List.filled_by(summaries.size, rank => RowText.of(rank, summaries[rank]))
  live table = data_table.table(@texts, text => id_of(text.title), @columns, is_paged: false)
  live slowest = summaries.last()?.trial.average() else 0.0
  live current = summaries
    .find_where(summary => session.world.notebook.current() == summary.source)
    .map(rank => @texts[rank])

  // A student sees how the mixture on the map is doing, however long the ranking is.
  task show_current {
    restart on @current

    if @current is some(text) { await choices.scroll_to(id_of(text.title)) }
  }

  <div class="ranking">
    <ChoiceTable table={@table} label="Mixtures, fastest first">
      view cell(row, field) {
        summary = summaries.get(row.record.rank) else return
        is_current = session.world.notebook.current() == summary.source
        if field == "title" {
          <div class="mixture" class.current={is_current}>
            <Choice
              row={row.id}
              aria-label="Bring back {row.record.title}"
              aria-current={is_current}
              on.click={session.bring_back(summary.source)}
            >
              <b>{row.record.title}</b>
            </Choice>
            <AmountsLine amounts={summary.amounts}/>
            <AverageTrail trial={summary.trial} slowest={@slowest}/>
          </div>
        } else if field == "actions" {
          if session.world.notebook.can_remove(summary.source) {
            <button
              class="ghost icon small remove"
              aria-label="Remove {row.record.title}"
              on.click={await ask_to_remove(summary.source)}
            >
              <Icon name={icons.x}/>
            </button>
          }
        } else {
          "{@table.cell_text(row.record, field)}"
        }
      }
    </ChoiceTable>
  </div>
}

fn ask_to_remove(source: Source) {
  (question, detail) = ("Remove “{source.title()}”?", "It can't be brought back afterward.")
  if not await dialog.confirm(question, detail: detail, accept: "Remove", is_destructive: true) {
    return
  }

  // The button goes with its row, so the focus moves to the row that takes its place.
  rank =
    session.world.notebook.ranking().find_where(summary => summary.source == source) else return
  session.remove_mix(source)
  rest = session.world.notebook.ranking()
  choices.focus(id_of(rest[min(rank, rest.size - 1)].source.title()))
}

view AmountsLine(amounts: Amounts) {
  <small class="legend">
    for reach in friendship_reaches {
      if amounts.count(reach) > 0 {
        <span class={reach.name} title="{reach.name} friendships">
          " {amounts.count(reach).with_commas()}"
        </span>
      }
    }
  </small>
}

view AverageTrail(trial: Trial, slowest: F64) {
  <div class="bar">
    for reach in Reach.all {
      <span
        class={reach.name}
        style.width="{trial.average_by(reach) / max(slowest, 1.0) * 100.0}%"
      ></span>
    }
  </div>
}
