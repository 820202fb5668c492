// The lists of porches and stranded coconuts, as the page shows them.
import test_tabs { BrowserTab, css, role }
import ./session { first_seed }
import ./visits { number_in, play, visit }
import ./world/world { World }

with test_tabs

// Pages down the list that has the focus, until this row is drawn, and clicks it.
fn choose(tab: BrowserTab, label: Str) {
  for _ in 0..100 {
    if tab.count(role(:button, label)) > 0 { break }
    tab.press("pagedown")
  }

  tab.click(role(:button, label))
}

test "after 15 minutes, coconut 14,038 can be followed, though others cover it" {
  set_time_limit(10m)
  tab = visit(World(first_seed)).tab
  play(tab, 15m)
  expect (number_in(tab, ".painted b"), number_in(tab, ".stranded b")) == (26_418, 3_647)

  tab.click("One coconut")
  choose(tab, "Kinimu")
  choose(tab, "14,038")
  expect tab.texts(css("h2, .comparison .actual"))
    == ["Coconut 14,038, from Pivelua to Novera", "23 handovers so far"]
}
