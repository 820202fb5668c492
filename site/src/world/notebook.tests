import ../rules/islanders { IslanderId }
import ../rules/villages { street }

fn blank() -> Notebook { Notebook(street(20), [Errand { from: 0, to: 20 }]) }

// A street with one shortcut, along which the notebook's one errand takes this many handovers.
fn taking(handovers: IslanderId) -> Network {
  var network = street(20)
  expect network.befriend(0, 21 - handovers)
  network
}

fn titles(notebook: Notebook) -> Text {
  notebook.ranking().map(row => row.source.title()).join(", ")
}

test "each mixture is listed once, with the fastest first" {
  var notebook = blank()
  notebook.note_recipe(:open, :all_short, taking(9))
  notebook.note_recipe(:open, :all_middling, taking(5))
  notebook.note_recipe(:open, :all_short, taking(9))
  notebook.note_mix(taking(2))
  notebook.note_mix(taking(7))
  expect titles(notebook) == "All middling, Your mix 1, All short"
}

test "the class's fastest mix stays on top, however many come after it" {
  var notebook = blank()
  for handovers in 1..=4 {
    notebook.note_recipe(:open, :all_short, taking(9))
    notebook.turn_to(:open, :recipe(:all_short))
    notebook.note_mix(taking(handovers))
  }

  expect titles(notebook) == "Your mix 1, Your mix 2, Your mix 3, Your mix 4, All short"
}

test "turning to the mix that's being brushed finishes it" {
  var notebook = blank()
  notebook.note_mix(taking(7))
  notebook.turn_to(:open, :mix(1))
  notebook.note_mix(taking(2))
  expect titles(notebook) == "Your mix 2, Your mix 1"
  expect notebook.rows.map(row => row.trial.average()) == [2.0, 7.0]
}

test "only a mix that isn't current can be removed, and its number isn't used again" {
  var notebook = blank()
  notebook.note_recipe(:open, :all_short, taking(9))
  for handovers in 1..=2 {
    notebook.turn_to(:open, :recipe(:all_short))
    notebook.note_mix(taking(handovers))
  }

  notebook.remove(:mix(2))
  notebook.remove(:recipe(:all_short))
  expect titles(notebook) == "Your mix 1, Your mix 2, All short"

  notebook.turn_to(:open, :recipe(:all_short))
  for number in 1..=2 { notebook.remove(:mix(number)) }
  expect titles(notebook) == "All short" and notebook.has_begun_a_mix()
  notebook.note_mix(taking(3))
  expect titles(notebook) == "Your mix 3, All short"
}

test "removing one mix doesn't finish the one that's being brushed" {
  var notebook = blank()
  notebook.note_mix(taking(7))
  notebook.turn_to(:open, :mix(1))
  notebook.note_mix(taking(2))
  notebook.remove(:mix(1))
  notebook.note_mix(taking(3))
  expect titles(notebook) == "Your mix 2"
}

test "each race ranks just what was tried in it, and the mixes share one series of numbers" {
  var notebook = blank()
  for (race, handovers) in [(Race.of_300, 7), (Race.of_100, 3)] {
    notebook.note_recipe(race, :all_short, taking(12 - handovers))
    notebook.turn_to(race, :recipe(:all_short))
    notebook.note_mix(taking(handovers))
  }

  // The mix that another race was left on is out of reach.
  notebook.remove(:mix(1))
  expect titles(notebook) == "Your mix 2, All short"
  notebook.turn_to(:of_300, :mix(1))
  expect titles(notebook) == "All short, Your mix 1"
}
