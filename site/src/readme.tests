// The example in README.md.
import test_tabs { css, role }
import ./readouts { rows }
import ./session { first_seed }
import ./visits { play, visit }
import ./world/world { World }

with test_tabs

const recipes: List<Text> = ["All short", "All enormous", "All middling"]

test "the example's races and story have its figures, however soon Pause is pressed" {
  set_time_limit(10m)
  tab = visit(World(first_seed)).tab
  play(tab, each(0s, 2m))

  tab.click("300")
  for recipe in recipes { tab.click(role(:button, recipe)) }
  expect rows(tab) == [
    "All enormous 300 38.2 89%",
    "All middling 300 39.0 88%",
    "All short 300 44.7 85%",
    "Neighbors only 47.7 86%",
  ]

  tab.click("3,000")
  for recipe in recipes { tab.click(role(:button, recipe)) }
  expect rows(tab) == [
    "All middling 3,000 20.7 96%",
    "All enormous 3,000 24.6 92%",
    "All short 3,000 29.5 88%",
    "Neighbors only 47.7 86%",
  ]

  for target in ["One coconut", "Kinimu", "226"] { tab.click(target) }
  expect tab.texts(css("h2, .standing, .comparison p")) == [
    "Coconut 226, from Waitala to Vanale",
    "Stuck on Kinimu's porch, 4.8 km short. Kinimu knows nobody inside the circle.",
    "10 handovers so far",
    "28 in the shortest chain",
  ]
}
