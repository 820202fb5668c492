// Bringing rows of the ranking back, as the page shows it.
import test_tabs { BrowserTab, css, role, wait }
import ./session { first_seed }
import ./visits { Visit, dab, rows, visit }
import ./world/world { World }

with test_tabs

fn current(tab: BrowserTab) -> List<Text> { tab.texts(css(".current")) }

// Each row's name and amounts, in the order of the names.
fn mixtures(tab: BrowserTab) -> List<Text> { tab.texts(css(".entry")).sorted() }

const three_mixes: List<Text> = [
  "A few of each 50 50 50",
  "All short 3,000",
  "Neighbors only",
  "Your mix 1 55 50 50",
  "Your mix 2 60 50 50",
  "Your mix 3 65 50 50",
]

test "a mix comes back as it was, and brushing it makes a variation" {
  set_time_limit(10m)
  world = World(first_seed)
  page = visit(world)
  tab = page.tab
  dab(page, world, "Short")
  wait(400ms)
  (first, ledger) = ("Your mix 1 55 50 50 43.2 87%", tab.texts(css(".ledger")))
  expect rows(tab)[0] == first

  tab.click(role(:button, "All short"))
  expect tab.texts(css(".ledger")) != ledger
  tab.click("Bring back Your mix 1")
  expect current(tab) == ["Your mix 1 55 50 50"] and tab.texts(css(".ledger")) == ledger
  expect tab.texts(css("[aria-current=true]")) == ["Your mix 1"]

  dab(page, world, "Short")
  wait(400ms)
  expect current(tab) == ["Your mix 2 60 50 50"] and rows(tab).has(first)

  tab.click("Bring back Your mix 2")
  dab(page, world, "Short")
  wait(400ms)
  expect current(tab) == ["Your mix 3 65 50 50"] and mixtures(tab) == three_mixes
}

// What's said of coconut 196, which is stranded on Kinimu's porch.
fn story_of_196(tab: BrowserTab) -> List<Text> {
  for target in ["One coconut", "Kinimu", "196"] { tab.click(target) }
  story = tab.texts(css(".comparison p"))
  tab.click("Mixtures")
  story
}

test "a row keeps in the shortest chain only the friendships that never left the map" {
  set_time_limit(10m)
  world = World(first_seed)
  page = visit(world)
  tab = page.tab
  dab(page, world, "Short")
  tab.click("Bring back A few of each")
  tab.click("Bring back Your mix 1")
  expect story_of_196(tab) == ["14 handovers so far", "16 in the shortest chain"]

  tab.click("Bring back Neighbors only")
  tab.click("Bring back Your mix 1")
  expect story_of_196(tab) == ["14 handovers so far", "28 in the shortest chain"]
}

// Whether the current row shows whole, below the table's header.
fn shows_current(tab: BrowserTab) -> Bool {
  (row, header, box) = (
    tab.bounding_box(css(".current")),
    tab.bounding_box(css("thead th:first-child")),
    tab.bounding_box(css(".choices")),
  )
  header.y + header.height <= row.y and row.y + row.height <= box.y + box.height
}

test "a long ranking keeps the current row in view, and the keys reach every row" {
  set_time_limit(10m)
  world = World(first_seed)
  page = visit(world)
  tab = page.tab
  for _ in 0..20 {
    dab(page, world, "Middling")
    tab.click(role(:button, "A few of each"))
  }

  expect shows_current(tab)
  tab.press_in("Bring back A few of each", "home")
  tab.press("enter")
  expect tab.texts(css(".current b")) == tab.texts(css(":focus")) and shows_current(tab)
  expect rows(tab)[0].starts_with(current(tab)[0]) and current(tab)[0].starts_with("Your mix")
  for key in ["end", "space"] { tab.press(key) }
  expect current(tab) == ["Neighbors only"] and shows_current(tab)

  // On a phone the ranking is below the map, which stays put while a student brushes.
  tab.resize(360, 740)
  wait(35ms)
  tab.tap(role(:button, "All middling"))
  dab(Visit.of(tab, world), world, "Erase")
  top = tab.bounding_box(css("canvas")).y
  wait(400ms)
  expect tab.texts(css(".current b")) == ["Your mix 21"] and shows_current(tab)
  expect tab.bounding_box(css("canvas")).y == top
}
