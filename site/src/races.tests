// The races, as the page shows them.
import test_tabs { BrowserTab, css, open_tab, role }
import ./readouts { current, friendships, ledger, number_in, room, rows }
import ./session { first_seed }
import ./visits {
  Visit, asks_at_reload, dab, quiet_porch, story_of_196, visit, wait_for_frames, wait_for_ranking,
}
import ./world/land { point_of }
import ./world/world { World }

with test_tabs

fn race(tab: BrowserTab) -> List<Text> { tab.texts(css(".races [aria-pressed=true]")) }

fn try_recipes(tab: BrowserTab, recipes: [Str]) {
  for recipe in recipes { tab.click(role(:button, recipe)) }
}

test "each race has its own ranking, and comes back as it was left" {
  set_time_limit(10m)
  tab = visit(World(first_seed)).tab
  open = rows(tab)
  expect race(tab) == ["Open"] and room(tab) == "150 of 12,000 friendships" and open.size == 2

  tab.click("3,000")
  expect room(tab) == "0 of 3,000 friendships" and rows(tab) == ["Neighbors only 47.7 86%"]
  try_recipes(tab, ["All short", "Even blend", "All enormous", "All middling"])
  expect rows(tab) == [
    "All middling 3,000 20.7 96%",
    "Even blend 1,000 1,000 1,000 21.8 94%",
    "All enormous 3,000 24.6 92%",
    "All short 3,000 29.5 88%",
    "Neighbors only 47.7 86%",
  ]
  expect ledger(tab) == ["550", "313", "38", "199"]

  tab.click("Open")
  expect rows(tab) == open and current(tab) == ["A few of each 50 50 50"]
  expect ledger(tab) == ["550", "300", "51", "199"]

  tab.press_in("3,000", "enter")
  expect current(tab) == ["All middling 3,000"] and number_in(tab, ".stranded b") == 38
  tab.click("One coconut")
  expect room(tab) == "3,000 of 3,000 friendships"
}

test "recipes fill a race exactly, and all six can be read at once, or fit a phone" {
  set_time_limit(10m)
  tab = visit(World(first_seed)).tab
  tab.click("100")
  try_recipes(tab, ["Even blend"])
  expect tab.is_disabled("A few of each") and current(tab) == ["Even blend 34 33 33"]

  tab.click("10,000")
  try_recipes(tab, ["A few of each", "All short", "All middling", "All enormous", "Even blend"])
  expect current(tab) == ["Even blend 3,334 3,333 3,333"]
  (box, last) =
    (tab.bounding_box(css(".choices")), tab.bounding_box(css("tr", showing: "Neighbors")))
  footer = tab.bounding_box("New islands")
  expect last.y + last.height <= box.y + box.height and footer.y + footer.height <= 700.0

  tab.resize(360, 740)
  wait_for_frames()
  expect [css("html"), css("aside"), css(".races"), css(".choices"), css(".room")].all(
    part => not tab.overflows_horizontally(part)
  )
  tab.tap("100")
  expect current(tab) == ["Even blend 34 33 33"]
}

test "a full race refuses the brush and says why, until the eraser makes room" {
  set_time_limit(10m)
  var world = World(first_seed)
  page = visit(world)
  tab = page.tab
  tab.click("100")
  try_recipes(tab, ["All short"])
  dab(page, world, "Middling")
  wait_for_ranking()
  expect tab.texts(css(".hint"))
    == ["There's no room for more friendships in a race of 100. Erase some first."]
  expect room(tab) == "100 of 100 friendships" and rows(tab).size == 2

  world.choose_race(:of_100)
  world.try_recipe(:all_short)
  tab.click("Erase")
  page.click(point_of(world.post.network.friendships().last()?.to.home else panic("there's none")))
  left = friendships(tab)
  expect 96 <= left <= 99

  dab(page, world, "Middling")
  wait_for_ranking()
  expect room(tab) == "100 of 100 friendships"
  expect current(tab) == ["Your mix 1 {left} {100 - left}"]
  expect number_in(tab, ".current .legend .middling") == 100 - left
}

test "a student who fills the map is told so, and the notebook shows 12,000" {
  set_time_limit(10m)
  world = World(first_seed)
  page = visit(world)
  page.tab.click(role(:button, "All short"))
  page.tab.click("Short")
  page.tab.set_frame_rate(1)
  page.hold(quiet_porch(world), 160s)
  expect page.tab.texts(css(".hint")) == ["There's no room for more friendships. Erase some first."]
  expect number_in(page.tab, ".current .legend .short") == 12_000
}

test "friendships that left with their race are new when it comes back" {
  set_time_limit(10m)
  world = World(first_seed)
  page = visit(world)
  tab = page.tab
  dab(page, world, "Short")
  for target in ["Bring back A few of each", "Bring back Your mix 1", "Open"] { tab.click(target) }
  expect story_of_196(tab) == ["14 handovers so far", "16 in the shortest chain"]

  for target in ["300", "Open"] { tab.click(target) }
  expect current(tab) == ["Your mix 1 55 50 50"]
  expect story_of_196(tab) == ["14 handovers so far", "28 in the shortest chain"]
}

test "a mix is ranked in the race where it was brushed, however quickly that's left" {
  set_time_limit(10m)
  world = World(first_seed)
  page = visit(world)
  tab = page.tab
  open = rows(tab)
  tab.click("300")
  dab(page, world, "Short")
  expect room(tab) == "5 of 300 friendships" and rows(tab).size == 1
  tab.click("100")
  wait_for_ranking()
  expect room(tab) == "0 of 100 friendships" and rows(tab) == ["Neighbors only 47.7 86%"]

  // Choosing the present race doesn't finish the mix.
  dab(page, world, "Short")
  tab.click("100")
  dab(page, world, "Short")
  wait_for_ranking()
  expect current(tab) == ["Your mix 2 10"] and rows(tab).size == 2

  tab.click("300")
  expect current(tab) == ["Your mix 1 5"] and room(tab) == "5 of 300 friendships"
  expect tab.texts(css(".mixture b")).sorted() == ["Neighbors only", "Your mix 1"]
  tab.click("Open")
  expect rows(tab) == open
}

test "a reload forgets the race, and asks first only after a mix, even if that's removed" {
  set_time_limit(10m)
  (world, is_brushed) = (World(first_seed), each(false, true))
  page = visit(world)
  tab = page.tab
  tab.click("1,000")
  if is_brushed { dab(page, world, "Short") }
  try_recipes(tab, ["All short"])
  if is_brushed {
    for target in ["Remove Your mix 1", css("dialog .danger"), "Open"] { tab.click(target) }
  }

  expect asks_at_reload(tab) == is_brushed and race(tab) == ["Open"]
}

test "new islands start in Open, with every race and mix forgotten" {
  set_time_limit(10m)
  (world, next) = (World(first_seed), World(first_seed + 1))
  page = visit(world)
  tab = page.tab
  tab.click("1,000")
  dab(page, world, "Short")
  for target in ["Open", "1,000", "New islands", "Sail"] { tab.click(target) }
  wait_for_frames()
  expect race(tab) == ["Open"]

  tab.click("1,000")
  expect tab.texts(css(".mixture")) == ["Neighbors only"]
  dab(Visit.of(tab, next), next, "Short")
  wait_for_ranking()
  expect current(tab) == ["Your mix 1 5"]
}

test "the help explains races and mixes, from its top" {
  set_time_limit(10m)
  tab = open_tab("/")
  tab.resize(1_100, 700)
  tab.click("How it works")
  expect tab.texts(css("dialog p b")) == ["Races.", "Mixes."]
  expect tab.bounding_box(css("dialog h2")).y > 0.0
}
