// The lists of porches and stranded coconuts, as the page shows them.
import test_tabs { BrowserTab, css, role }
import ./rules/post { Post }
import ./session { first_seed }
import ./visits { number_in, play, visit }
import ./world/mixtures { Recipe }
import ./world/names { name_of }
import ./world/world { World }

with test_tabs

// Pages down the list that has the focus, until this row is drawn, and clicks it.
fn choose(tab: BrowserTab, label: Str) {
  for _ in 0..100 {
    if tab.count(role(:button, label)) > 0 { break }
    tab.press("pagedown")
  }

  tab.click(role(:button, label))
}

test "after 15 minutes, coconut 14,038 can be followed, though others cover it" {
  set_time_limit(10m)
  tab = visit(World(first_seed)).tab
  play(tab, 15m)
  expect (number_in(tab, ".painted b"), number_in(tab, ".stranded b")) == (26_418, 3_647)

  tab.click("One coconut")
  choose(tab, "Kinimu")
  choose(tab, "14,038")
  expect tab.texts(css("h2, .comparison .actual"))
    == ["Coconut 14,038, from Pivelua to Novera", "23 handovers so far"]
}

// Every row of the list that's open, read by going down it with the arrow key.
fn rows_of(tab: BrowserTab) -> List<Text> {
  var rows = List<Text>()
  tab.press("home")
  while tab.texts(css("tr:focus-within")) is [row] and row != rows.last() {
    rows.push(row)
    tab.press("down")
  }

  rows
}

// Goes from the list of porches to each porch, and from there to each coconut's story and back.
fn reach_every_coconut(tab: BrowserTab, post: Post) {
  owners = Set.of(post.stranded.map(coconut => coconut.holder().id))
  var expected = List<(Int, Text)>()
  for owner in owners {
    heap = post.stranded
      .filter(coconut => coconut.holder().id == owner)
      .sorted_by(coconut => coconut.number)
    expected.push((-heap.size, name_of(owner)))
    tab.press("home")
    choose(tab, name_of(owner))
    expect rows_of(tab) == heap.map(
      coconut => "{coconut.number.with_commas()} {name_of(coconut.sender.id)} {name_of(coconut.addressee.id)}"
    )

    for coconut in heap {
      choose(tab, coconut.number.with_commas())
      expect tab.has_text(css("h2"), "Coconut {coconut.number.with_commas()}, from")
      tab.click("See all on {name_of(owner)}'s porch")
    }

    tab.click("All porches")
  }

  expect rows_of(tab) == expected.sorted().map(((fullness, name)) => "{name} {-fullness}")
  expect number_in(tab, ".stranded b") == post.stranded.size
}

test "after any recipe, each stranded coconut is listed once, on its porch, and can be followed" {
  set_time_limit(10m)
  var world = World(first_seed)
  tab = visit(world).tab
  for recipe in Recipe.all {
    tab.click("Mixtures")
    tab.click(role(:button, recipe.title))
    world.try_recipe(recipe)
    play(tab, 1s)
    for _ in 0..60 { world.tick() }

    tab.click("One coconut")
    tab.press("tab")
    reach_every_coconut(tab, world.post)
  }
}
