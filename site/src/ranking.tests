// Trying recipes and mixes, bringing their rows back and removing them, as the page shows it.
import test_tabs { BrowserTab, css, open_tab, role }
import ./presses { Way, use }
import ./readouts { current, number_in, rows, shows_whole }
import ./session { first_seed }
import ./visits { Visit, dab, quiet_porch, story_of_196, visit, wait_for_frames, wait_for_ranking }
import ./world/landmarks { home_of, kala }
import ./world/world { World }

with test_tabs

// Each row's name and amounts, in the order of the names.
fn mixtures(tab: BrowserTab) -> List<Text> { tab.texts(css(".mixture")).sorted() }

const three_mixes: List<Text> = [
  "A few of each 50 50 50",
  "All short 3,000",
  "Neighbors only",
  "Your mix 1 55 50 50",
  "Your mix 2 60 50 50",
  "Your mix 3 65 50 50",
]

test "the notebook ranks the recipes that were tried" {
  set_time_limit(10m)
  tab = open_tab("/")
  tab.click(role(:button, "All short"))
  tab.click(role(:button, "All middling"))
  expect rows(tab) == [
    "All middling 3,000 20.7 96%",
    "All short 3,000 29.5 88%",
    "A few of each 50 50 50 43.4 87%",
    "Neighbors only 47.7 86%",
  ]
  expect tab.texts(css(".current b")) == ["All middling"]
}

test "while it's paused, the heaps that a recipe frees come back with the old friendships" {
  set_time_limit(10m)
  tab = visit(World(first_seed)).tab
  stranded = number_in(tab, ".stranded b")
  tab.click(role(:button, "All middling"))
  expect number_in(tab, ".stranded b") < stranded
  tab.click(role(:button, "A few of each"))
  expect number_in(tab, ".stranded b") == stranded
}

test "after the enormous friendships have come and gone, Kala knows just the same six neighbors" {
  set_time_limit(10m)
  world = World(first_seed)
  page = visit(world)
  page.tab.click(role(:button, "All enormous"))
  page.tab.click(role(:button, "Neighbors only"))
  page.point_at(home_of(world, kala))
  expect page.tab.has_text(css(".hint"), "Kala knows 6 neighbors and nobody else.")
}

test "brushing and erasing are measured as the student's own mix" {
  set_time_limit(10m)
  world = World(first_seed)
  page = visit(world)
  page.tab.click(role(:button, "Neighbors only"))
  page.tab.click("Enormous")
  page.click(quiet_porch(world))
  wait_for_ranking()
  expect page.tab.texts(css(".current b")) == ["Your mix 1"]
  expect page.tab.texts(css(".current .legend .enormous")) == ["5"]

  page.tab.click("Erase")
  page.click(quiet_porch(world))
  wait_for_ranking()
  expect page.tab.texts(css(".current")) == ["Your mix 1"]
}

test "a mix comes back as it was, and brushing it makes a variation" {
  set_time_limit(10m)
  world = World(first_seed)
  page = visit(world)
  tab = page.tab
  dab(page, world, "Short")
  wait_for_ranking()
  (first, counts) = ("Your mix 1 55 50 50 43.2 87%", tab.texts(css(".ledger")))
  expect rows(tab)[0] == first

  tab.click(role(:button, "All short"))
  expect tab.texts(css(".ledger")) != counts
  tab.click("Bring back Your mix 1")
  expect current(tab) == ["Your mix 1 55 50 50"] and tab.texts(css(".ledger")) == counts
  expect tab.texts(css("[aria-current=true]")) == ["Your mix 1"]

  dab(page, world, "Short")
  wait_for_ranking()
  expect current(tab) == ["Your mix 2 60 50 50"] and rows(tab).has(first)

  tab.click("Bring back Your mix 2")
  dab(page, world, "Short")
  wait_for_ranking()
  expect current(tab) == ["Your mix 3 65 50 50"] and mixtures(tab) == three_mixes
}

test "a row keeps in the shortest chain only the friendships that never left the map" {
  set_time_limit(10m)
  world = World(first_seed)
  page = visit(world)
  tab = page.tab
  dab(page, world, "Short")
  tab.click("Bring back A few of each")
  tab.click("Bring back Your mix 1")
  expect story_of_196(tab) == ["14 handovers so far", "16 in the shortest chain"]

  tab.click("Bring back Neighbors only")
  tab.click("Bring back Your mix 1")
  expect story_of_196(tab) == ["14 handovers so far", "28 in the shortest chain"]
}

test "a long ranking keeps the current row in view, and the keys reach every row" {
  set_time_limit(10m)
  world = World(first_seed)
  page = visit(world)
  tab = page.tab
  for _ in 0..20 {
    dab(page, world, "Middling")
    tab.click(role(:button, "A few of each"))
  }

  expect shows_whole(tab, ".current")
  tab.press_in("Bring back A few of each", "home")
  tab.press("enter")
  expect tab.texts(css(".current b")) == tab.texts(css(":focus")) and shows_whole(tab, ".current")
  expect rows(tab)[0].starts_with(current(tab)[0]) and current(tab)[0].starts_with("Your mix")
  for key in ["end", "space"] { tab.press(key) }
  expect current(tab) == ["Neighbors only"] and shows_whole(tab, ".current")

  // On a phone the ranking is below the map, which stays put while a student brushes.
  tab.resize(360, 740)
  wait_for_frames()
  for (recipe, mix) in [("All middling", "Your mix 21"), ("All short", "Your mix 22")] {
    tab.tap(role(:button, recipe))
    tab.press_in(css(".current .row-link"), "end")
    dab(Visit.of(tab, world), world, "Erase")
    top = tab.bounding_box(css("canvas")).y
    wait_for_ranking()
    expect tab.texts(css(".current b")) == [mix] and shows_whole(tab, ".current")
    expect tab.bounding_box(css("canvas")).y == top
  }

  tab.tap(role(:button, "Neighbors only"))
  expect shows_whole(tab, ".current")
}

test "on a phone, a short ranking doesn't pull the page away from the map" {
  set_time_limit(10m)
  world = World(first_seed)
  page = visit(world, width: 360, height: 740)
  tab = page.tab
  expect tab.bounding_box(css("canvas")).y == 0.0
  dab(page, world, "Short")
  wait_for_ranking()
  expect tab.texts(css(".current b")) == ["Your mix 1"] and tab.bounding_box(css("canvas")).y == 0.0
}

// The keys pick up the brush by its shortcut.
fn dab_short(page: Visit, world: World, way: Way) {
  if way == :keys { page.tab.press("3") } else { use(page.tab, way, "Short") }
  page.click(home_of(world, kala), way: way)
  wait_for_ranking()
}

test "a mix is removed only after a question, by mouse, finger or keys" {
  set_time_limit(20m)
  (world, way) = (World(first_seed), each(Way.mouse, Way.finger, Way.keys))
  page = visit(world)
  tab = page.tab
  tab.set_frame_rate(4)
  dab_short(page, world, way)
  use(tab, way, role(:button, "All short"))
  for mix in ["Your mix 1", "Your mix 2"] {
    use(tab, way, "Bring back {mix}")
    dab_short(page, world, way)
  }

  expect mixtures(tab) == three_mixes and tab.count(css(".remove")) == 2
  expect tab.is_visible("Remove Your mix 1") and tab.is_visible("Remove Your mix 2")

  before = tab.texts(css(".ledger, .current"))
  use(tab, way, "Remove Your mix 1")
  expect tab.has_text(css("dialog"), "Remove “Your mix 1”?")
  use(tab, way, "Cancel")
  expect mixtures(tab) == three_mixes

  for target in ["Remove Your mix 1", css("dialog .danger")] { use(tab, way, target) }
  expect mixtures(tab) == three_mixes[..3] + three_mixes[4..]
  expect tab.texts(css(".ledger, .current")) == before and tab.count(css(".row-link:focus")) == 1

  for target in ["Bring back Your mix 2", "Remove Your mix 3", css("dialog .danger")] {
    use(tab, way, target)
  }

  dab_short(page, world, way)
  expect mixtures(tab) == three_mixes[..3] + ["Your mix 2 60 50 50", "Your mix 4 65 50 50"]
}
