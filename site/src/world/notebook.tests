import ../rules/islanders { IslanderId }
import ../rules/villages { street }
import ./trial { Errand }

fn taking(handovers: IslanderId) -> Trial {
  Trial.run(street(20), [Errand { from: 0, to: handovers }])
}

fn titles(notebook: Notebook) -> Text {
  notebook.entries.map(entry => entry.source.title()).join(", ")
}

test "each mixture is listed once, with the fastest first" {
  var notebook = Notebook()
  notebook.note_recipe(:all_short, taking(9))
  notebook.note_recipe(:all_middling, taking(5))
  notebook.note_recipe(:all_short, taking(9))
  notebook.note_brushwork(Mixture {}, taking(2))
  notebook.note_brushwork(Mixture {}, taking(7))
  expect titles(notebook) == "All middling, Your mix 1, All short"
}

test "the class's fastest mix stays on top, however many come after it" {
  var notebook = Notebook()
  for handovers in 1..=4 {
    notebook.note_recipe(:all_short, taking(9))
    notebook.note_brushwork(Mixture {}, taking(handovers))
  }

  expect titles(notebook) == "Your mix 1, Your mix 2, Your mix 3, Your mix 4, All short"
}
