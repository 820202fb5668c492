// A table to choose one row from. It may have thousands, and they may come and go while it's read.
import browser
import fields
import extra/data_table
import widgets/list_keys

// The header sticks to the top of the table's box, and would cover a row that was scrolled there.
// This many pixels down, a row is clear of it, and still shows whole in the shortest box, of 13rem.
const below_header = 120.0

// Each row is a button, whose words are in the column named "label".
pub view Choices<T: fields.Fields + Owned + Copy + Equal>(
  table: data_table.table<T>,
  label: Str,
  empty: Str,
  on.choose: T,
) {
  <ChoiceTable table={table} label={label} empty={empty}>
    view cell(row, field) {
      text = table.cell_text(row.record, field)
      if field == "label" {
        <Choice row={row.id} on.click={on.choose(row.record)}>{text}</Choice>
      } else {
        {text}
      }
    }
  </ChoiceTable>
}

// The button that covers a row.
pub view Choice(row: Str, children: view(), ...button) {
  <button id="choice-{row}" class="plain row-link" ...>children()</button>
}

// The same table, with cells of the caller's own. Each row needs one `Choice`.
pub view ChoiceTable<T: fields.Fields + Owned + Copy + Equal>(
  table: data_table.table<T>,
  label: Str,
  empty: Str = "",
  cell: view(data_table.Row<T>, Text),
) {
  // The row that the keys are on stays in view as others overtake it, until the pointer takes over.
  var keyed: Text? = none

  task keep_in_view {
    run while @keyed is some(id)
    restart on table.records

    Window.reveal_row("choices", id)
    Window.scroll_into_view("choice-{id}")
  }

  fn steer(event: KeyEvent, from: Size) {
    move = list_keys.move_for(event.key, :column) else return
    event.prevent_default()
    to = list_keys.item_after(move, from, table.records.size, :stop, _ => true) else return
    if table.id_at(to) is some(id) { focus(id) }
  }

  <data_table.Table
    id="choices"
    table={table}
    label={label}
    empty={empty}
    cards={false}
    class="choices"
    tabindex="-1"
    on.focusout={@keyed = none}
    on.pointerdown={@keyed = none}
    on.wheel={@keyed = none}
  >
    view row(index, row) {
      <data_table.TableRow
        table={table}
        index={index}
        row={row}
        on.keydown={steer(event, index)}
        on.keyup={if moves_focus(event.key) { @keyed = row.id }}
      >
        view cell(_, field) { cell(row, field) }
      </data_table.TableRow>
    }
  </data_table.Table>
}

fn moves_focus(key: Str) -> Bool {
  key is "Tab" | "Enter" or list_keys.move_for(key, :column) is not none
}

// Scrolls to a row and gives it the focus. If there's none, the table takes the focus instead.
pub fn focus(row: Text?) {
  id = row else return Window.focus("choices")
  Window.reveal_row("choices", id)
  Window.focus("choice-{id}")
}

// Scrolls the table just far enough to show a row. Unlike `Window.reveal_row`, it leaves the page
// where it is, since on a phone a student may be brushing the map above.
pub fn scroll_to(row: Str) {
  await next_draw()
  box = document.get_element_by_id("choices") else return
  header = box.query_selector("th") else return

  // A row that isn't drawn can't be measured, so it's sent to a set place. The offset is added to
  // how far the table is scrolled, so a negative one leaves the row lower.
  drawn = document.get_element_by_id("choice-{row}")?.closest("tr")
    else return Window.scroll_to_row("choices", row, -below_header)

  place = drawn.get_bounding_client_rect()
  above = header.get_bounding_client_rect().bottom - place.top
  below = place.bottom - box.get_bounding_client_rect().bottom
  box.scroll_by(0.0, max(below, 0.0) - max(above, 0.0))
}
