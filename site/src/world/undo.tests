// Taking a stroke back, in a world with no page.
import ../rules/friends { Reach }
import ../rules/islanders { IslanderId, Place }
import ../rules/network { Patch, everywhere }
import ./landmarks { kala }

const sea = Patch { center: Place { x: 0, y: 0 }, radius: 400 }

fn around(world: World, id: IslanderId) -> Patch {
  Patch { center: world.post.network.homes[id], radius: 900 }
}

// A stroke of one dab on Kala's hut.
fn dab(edit world: World, reach: Reach) {
  world.begin_stroke()
  world.befriend([around(world, kala)], reach)
}

// Each address book in its own order, which decides between friends who are equally close.
fn books(world: World) -> List<List<(IslanderId, Reach)>> {
  world.post.network.books.map(book => book.map(friend => (friend.who.id, friend.reach)))
}

fn titles(world: World) -> List<Text> { world.notebook.ranking().map(row => row.source.title()) }

// The page measures a few times a second, so at any moment it may or may not have.
fn maybe_measure(edit world: World) {
  if each(true, false) { world.measure_mix() }
}

test "a mix goes back to what it was before its latest stroke, and is still being brushed" {
  set_time_limit(10m)
  var world = World(1)
  expect not world.can_undo()
  dab(edit world, :short)
  var twin = copy world
  twin.measure_mix()

  maybe_measure(edit world)
  dab(edit world, :middling)
  world.befriend([around(world, 5_000)], :middling)
  maybe_measure(edit world)
  world.undo()
  expect books(world) == books(twin) and world.notebook.ranking() == twin.notebook.ranking()
  expect world.amounts == twin.amounts and not world.has_unmeasured_mix()

  // There's only one step.
  expect not world.can_undo()
  world.undo()
  expect books(world) == books(twin)

  dab(edit world, :short)
  world.measure_mix()
  expect world.notebook.current() == :mix(1) and titles(world).size == 3
}

test "a mix that the stroke began goes, but has used up its number and counts as begun" {
  set_time_limit(10m)
  var world = World(1)
  world.try_recipe(:all_middling)
  (before, ranking) = (books(world), world.notebook.ranking())
  world.begin_stroke()
  world.erase([around(world, kala)])
  maybe_measure(edit world)
  world.erase([everywhere])
  maybe_measure(edit world)
  world.undo()
  world.measure_mix()
  expect books(world) == before and world.notebook.ranking() == ranking
  expect world.notebook.current() == :recipe(:all_middling)
  expect world.has_begun_a_mix() and not world.can_undo()

  dab(edit world, :short)
  world.measure_mix()
  expect world.notebook.current() == :mix(2)
}

test "a mix stays if the row that it began from has been removed" {
  set_time_limit(10m)
  var world = World(1)
  dab(edit world, :short)
  world.bring_back(:mix(1))
  (before, score) = (books(world), copy world.notebook.find(:open, :mix(1))?.trial)
  dab(edit world, :enormous)
  world.measure_mix()
  world.remove_mix(:mix(1))
  world.undo()
  expect books(world) == before and world.notebook.current() == :mix(2)
  expect titles(world).sorted() == ["A few of each", "Neighbors only", "Your mix 2"]
  expect world.notebook.find(:open, :mix(2))?.trial == score
}

test "a stroke that changes no friendship doesn't count, and nor does the present race" {
  var world = World(1)
  before = books(world)
  world.begin_stroke()
  world.erase([sea])
  expect not world.can_undo()

  dab(edit world, :short)
  for _ in 0..2 {
    world.begin_stroke()
    world.befriend([sea], :short)
  }

  world.choose_race(:open)
  world.tick()
  world.undo()
  expect books(world) == before
}

type Finish = recipe | own_row | other_row | race_and_back

test "a finished mix has no stroke to take back, even one that was still going on" {
  set_time_limit(10m)
  var world = World(1)
  dab(edit world, :short)
  match each(Finish.recipe, Finish.own_row, Finish.other_row, Finish.race_and_back) {
    :recipe => world.try_recipe(:all_short)
    :own_row => world.bring_back(:mix(1))
    :other_row => world.bring_back(:recipe(:a_few))
    :race_and_back => {
      world.choose_race(:of_100)
      world.choose_race(:open)
    }
  }

  (before, ranking) = (books(world), world.notebook.ranking())
  expect not world.can_undo() and titles(world).has("Your mix 1")
  world.undo()
  expect books(world) == before and world.notebook.ranking() == ranking

  // The rest of the stroke is a new one.
  world.befriend([around(world, kala)], :short)
  world.undo()
  expect books(world) == before and world.notebook.ranking() == ranking
}

test "friendships that the eraser ended are new when they come back" {
  var world = World(1)
  world.follow(196)
  expect world.followed?.shortest.map(chain => chain.size - 1) == 16
  world.begin_stroke()
  world.erase([everywhere])
  world.undo()
  expect world.amounts.total() == 150
  expect world.followed?.shortest.map(chain => chain.size - 1) == 28
}
