// The lists of porches and stranded coconuts, as the page shows them.
import shading { Vec2 }
import test_tabs { BrowserTab, css, open_tab, role, wait }
import ./readouts { number_in, rows, shows_whole }
import ./rules/post { Post }
import ./session { first_seed }
import ./visits { Visit, play, resized, visit }
import ./world/landmarks { fanohi, home_of, kinimu }
import ./world/mixtures { Recipe }
import ./world/names { name_of }
import ./world/porches { porches_of, waiting_on }
import ./world/world { World }

with test_tabs

// Pages down the list that has the focus, until this row is drawn, and clicks it.
fn choose(tab: BrowserTab, label: Str) {
  for _ in 0..100 {
    if tab.count(role(:button, label)) > 0 { break }
    tab.press("pagedown")
  }

  tab.click(role(:button, label))
}

test "after 15 minutes, coconut 14,038 can be followed, though others cover it" {
  set_time_limit(10m)
  world = World(first_seed)
  var page = visit(world)
  tab = page.tab
  play(tab, 15m)
  expect (number_in(tab, ".painted b"), number_in(tab, ".stranded b")) == (26_418, 3_647)

  // Anape's heap has run into Kinimu's.
  page.zoom_in(home_of(world, kinimu))
  (kinimus, anapes) = (css(".tags b", text: "348"), css(".tags b", text: "199"))
  expect not tab.bounding_box(kinimus).overlaps(tab.bounding_box(anapes))

  tab.click("One coconut")
  expect rows(tab)[..3] == ["Kinimu 348", "Unalo 264", "Kimahi 242"]
  choose(tab, "Kinimu")
  choose(tab, "14,038")
  expect tab.texts(css("h2, .comparison .actual"))
    == ["Coconut 14,038, from Pivelua to Novera", "23 handovers so far"]
}

// Goes by the keys from the list of porches to each porch, and from there to each coconut's story.
// The lists have to be short enough to be drawn whole.
fn reach_every_coconut(tab: BrowserTab, post: Post) {
  heaps = Set.of(post.stranded.map(coconut => coconut.holder().id))
    .keys()
    .map(
      owner => post.stranded
        .filter(coconut => coconut.holder().id == owner)
        .sorted_by(coconut => coconut.number)
    )
    .sorted_by(heap => (-heap.size, name_of(heap[0].holder().id)))
  expect rows(tab) == heaps.map(heap => "{name_of(heap[0].holder().id)} {heap.size}")
  expect number_in(tab, ".stranded b") == post.stranded.size

  tab.focus(name_of(heaps[0][0].holder().id))
  for heap in heaps {
    tab.press("enter")
    expect rows(tab) == heap.map(
      coconut => "{coconut.number} {name_of(coconut.sender.id)} {name_of(coconut.addressee.id)}"
    )

    for coconut in heap {
      tab.press("enter")
      expect tab.has_text(css("h2"), "Coconut {coconut.number}, from")
      for key in ["tab", "enter", "down"] { tab.press(key) }
    }

    tab.press_in("All porches", "enter")
    tab.press("down")
  }
}

test "after any recipe, each stranded coconut is listed once, on its porch, and can be followed" {
  set_time_limit(40m)
  var world = World(first_seed)
  tab = visit(world).tab
  for recipe in Recipe.all {
    tab.click("Mixtures")
    tab.click(role(:button, recipe.title))
    world.try_recipe(recipe)
    play(tab, 1s)
    for _ in 0..60 { world.tick() }

    tab.click("One coconut")
    reach_every_coconut(tab, world.post)
  }
}

test "the first porches are listed, and a story leads back to the same five coconuts" {
  set_time_limit(10m)
  tab = open_tab("/")
  ledger = tab.texts(css(".ledger"))
  tab.click("One coconut")
  porches = rows(tab)
  expect porches.size == 26
  expect porches[..6] == ["Kinimu 5", "Unalo 5", "Anape 3", "Kimahi 3", "Pivepe 3", "Rusena 3"]

  tab.click("Kinimu")
  expect tab.texts(css("h2, .row-link"))
    == ["5 on Kinimu's porch", "13", "196", "226", "261", "301"]
  tab.click("196")
  expect tab.texts(css("h2, .comparison .actual"))
    == ["Coconut 196, from Nohami to Sirolua", "14 handovers so far"]
  expect tab.has_text(css(".standing"), "Stuck on Kinimu's porch")
  tab.click("See all on Kinimu's porch")
  expect tab.texts(css(".row-link")) == ["13", "196", "226", "261", "301"] and tab.is_focused("196")
  expect tab.texts(css(".ledger")) == ledger

  tab.click("Mixtures")
  tab.click(role(:button, "All middling"))
  tab.click("One coconut")
  expect tab.count(css("tbody tr")) == 21
  expect rows(tab)[..3] == ["Unalo 5", "Kinimu 4", "Rusena 3"]
  tab.click("Kinimu")
  expect tab.texts(css(".row-link")) == ["13", "226", "261", "301"]

  tab.click("Mixtures")
  tab.click(role(:button, "A few of each"))
  tab.click("One coconut")
  expect rows(tab) == porches
}

fn spray(page: Visit, tool: Str, porch: Vec2) {
  page.tab.click(tool)
  page.hold(porch, 1s)
}

test "a freed coconut leaves its list at once, and an empty list says so" {
  set_time_limit(10m)
  world = World(first_seed)
  page = visit(world)
  tab = page.tab
  tab.set_frame_rate(4)
  tab.click("One coconut")
  tab.click("Fanohi")
  expect rows(tab) == ["29 Noluvi Lanami"]
  spray(page, "Middling", home_of(world, fanohi))
  expect tab.is_visible("Nothing is waiting on this porch.") and tab.count(css(".row-link")) == 0

  tab.click("All porches")
  expect not tab.texts(css(".row-link")).has("Fanohi") and tab.is_focused(css(".choices"))
  counts = tab.texts(css("tbody td:last-child")).filter_map(count => count.to_int())
  expect counts.sum() == number_in(tab, ".stranded b")

  for porch in porches_of(world.post) {
    for tool in ["Middling", "Short"] {
      if tab.count(role(:button, porch.name)) == 0 { break }
      spray(page, tool, home_of(world, porch.owner))
    }
  }

  expect number_in(tab, ".stranded b") == 0 and tab.is_visible("No coconut is stranded.")
}

// The two rows at the top of the table's box, each with how far down the page it is.
fn top_rows(tab: BrowserTab) -> List<(Text, F64)> {
  (texts, boxes) = (rows(tab), tab.bounding_boxes(css("tbody tr")))
  top = tab.bounding_box(css(".choices")).y
  first = boxes.find_where(box => box.y >= top) else panic("none shows")
  [first, first + 1].map(at => (texts[at], boxes[at].y))
}

test "the keys alone reach the end of a long list, and newcomers don't cost a student their place" {
  set_time_limit(10m)
  var world = World(first_seed)
  page = visit(world)
  tab = page.tab
  tab.focus("Mixtures")
  for key in ["right", "tab", "tab", "tab", "end", "pageup"] { tab.press(key) }

  // Porches overtake each other all the time.
  porch = tab.texts(css(":focus"))
  tab.set_frame_rate(4)
  tab.press("p")
  for _ in 0..60 {
    wait(1s)
    expect tab.texts(css(":focus")) == porch and shows_whole(tab, ":focus")
  }

  tab.press("p")
  tab.press_in("Kinimu", "enter")
  tab.press("pagedown")
  (row, place) = (tab.texts(css("tr:focus-within")), tab.bounding_box(css(":focus")))
  tab.press("p")
  wait(240s)
  tab.press("p")
  expect tab.texts(css("tr:focus-within")) == row and tab.bounding_box(css(":focus")) == place

  for _ in 0..300 * 60 { world.tick() }
  labels = waiting_on(world.post, kinimu)
  expect tab.texts(css("h2")) == ["{labels.size} on Kinimu's porch"]
  for key in ["end", "enter"] { tab.press(key) }
  expect tab.has_text(
    css("h2:focus"),
    "Coconut {labels[labels.size - 1].number.with_commas()}, from",
  )
  for key in ["tab", "enter", "pageup", "pageup"] { tab.press(key) }
  expect tab.is_focused(labels[labels.size - 21].number.with_commas())
    and shows_whole(tab, ":focus")

  // A shortcut doesn't pull the list back to a focus that has been scrolled away.
  tab.scroll_by(css(".choices"), 0.0, -1_000.0)
  wait(1s)
  scrolled_to = top_rows(tab)
  tab.press("1")
  expect top_rows(tab) == scrolled_to and not shows_whole(tab, ":focus")
  tab.press("end")

  // Those that a brush frees come back when it's erased, above and among the rows that are in view.
  tab.click("Short")
  for _ in 0..3 { page.click(home_of(world, kinimu)) }
  expect tab.texts(css("h2")) == ["44 on Kinimu's porch"]
  tab.scroll_by(css(".choices"), 0.0, -300.0)
  wait(1s)
  top = top_rows(tab)
  tab.click("Erase")
  page.click(home_of(world, kinimu))
  expect tab.texts(css("h2")) == ["108 on Kinimu's porch"]

  // A newcomer may land between the two, and then only one of them can stay where it was.
  expect top_rows(tab).any(shown => top.has(shown))
}

test "on a phone, the lists fit, and a tap on a coconut brings its porch into view" {
  set_time_limit(10m)
  world = World(first_seed)
  tab = visit(world).tab
  page = resized(tab, world, 360, 740)
  for _ in 0..4 { tab.tap("Zoom in") }
  for target in ["One coconut", "Kinimu"] {
    tab.tap(target)
    wait(1s)
    expect [css("html"), css("aside"), css(".choices")].all(
      box => not tab.overflows_horizontally(box)
    )
  }

  tab.tap("301")
  expect tab.has_text(css("h2"), "Coconut 301, from") and tab.bounding_box(css("canvas")).y == 0.0
  tab.point_at(css("canvas"), F64(page.viewport.size.x / 2), F64(page.viewport.size.y / 2))
  expect tab.has_text(css(".hint"), "Kinimu knows")
}
