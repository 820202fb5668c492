// The porches that have stranded coconuts, and the coconuts on one of them.
import fields
import icons { Icon }
import extra/data_table
import ../rules/coconut { Coconut }
import ../rules/islanders { IslanderId }
import ../session
import ../world/names { name_of }
import ../world/porches { Label, Porch, waiting_on }
import ./choices { Choices }

data PorchRow { owner: IslanderId, label: Text, count: Text }
PorchRow is fields.Fields

fn PorchRow.of(porch: Porch) -> PorchRow {
  PorchRow { owner: porch.owner, label: porch.name, count: porch.count.with_commas() }
}

data CoconutRow { number: Int, label: Text, from: Text, to: Text }
CoconutRow is fields.Fields

fn CoconutRow.of(label: Label) -> CoconutRow {
  CoconutRow {
    number: label.number,
    label: label.number.with_commas(),
    from: name_of(label.sender),
    to: name_of(label.addressee),
  }
}

pub view Porches() {
  live columns = [
    data_table.column("label", "Porch", sortable: false),
    data_table.column("count", "Coconuts", sortable: false, numeric: true),
  ]
  live rows = session.porches.map(porch => PorchRow.of(porch))
  live table = data_table.table(@rows, row => "{row.owner}", @columns, is_paged: false)

  <h2>"Stranded on porches"</h2>
  <Choices
    table={@table}
    label="Porches, fullest first"
    empty="No coconut is stranded."
    on.choose={open(value.owner)}
  />
}

pub view Waiting(owner: IslanderId) {
  live columns = [
    data_table.column("label", "Coconut", sortable: false),
    data_table.column("from", "From", sortable: false),
    data_table.column("to", "To", sortable: false),
  ]

  // These are kept apart, so that the rows are only worded afresh when this porch has changed.
  live labels = waiting_on(session.world.post, owner)
  live rows = @labels.map(label => CoconutRow.of(label))
  live table = data_table.table(@rows, row => "{row.number}", @columns, is_paged: false)

  <div class="row">
    <h2>"{@labels.size.with_commas()} on {name_of(owner)}'s porch"</h2>
    <button class="small ghost end" on.click={go_back(owner)}>
      <Icon name={icons.arrow_left}/>"All porches"
    </button>
  </div>
  <Choices
    table={@table}
    label="Stranded coconuts, lowest number first"
    empty="Nothing is waiting on this porch."
    on.choose={choose(value.number)}
  />
}

// Each of these steps removes the button that was pressed, so it says where the focus goes.
fn open(owner: IslanderId) {
  session.list_porch(owner)
  choices.focus(waiting_on(session.world.post, owner).first().map(label => "{label.number}"))
}

pub fn open_at(coconut: Coconut) {
  session.list_porch(coconut.holder().id)
  choices.focus("{coconut.number}")
}

fn go_back(owner: IslanderId) {
  session.list_porch(none)
  choices.focus(if session.porches.any(porch => porch.owner == owner) { "{owner}" } else { none })
}

// On a phone, the map may have been scrolled away to read the list.
fn choose(number: Int) {
  session.seek_out(number)
  Window.focus("story")
  Window.scroll_into_view("stage")
}
