import ../rules/islanders { population }
import ./landmarks { kala }
import ./trial { Trial }

fn run(edit world: World, seconds: Int) {
  for _ in 0..seconds * 60 { world.tick() }
}

test "the post is busy from the first moment, and still is five minutes on" {
  var world = World(1)
  expect world.post.traveling.size > 250 and world.post.stranded.size > 10
  run(edit world, 300)
  expect 250 < world.post.traveling.size <= 300 and world.post.delivered > 5_000
}

test "painting stops while the porches are full" {
  var world = World(1, porch_limit: 20)
  run(edit world, 60)
  expect world.are_porches_full() and world.post.traveling.is_empty()
}

test "painting stops at 20,000 stranded coconuts, and starts again when some are freed" {
  var world = World(1)
  stuck = copy world.post.stranded[0]
  for _ in world.post.stranded.size..19_980 {
    _ = world.send(Errand { from: stuck.holder().id, to: stuck.addressee.id })
  }

  for _ in 0..30 * 60 {
    should_paint = world.post.traveling.size < 300 and world.post.stranded.size < 20_000
    painted = world.post.painted
    world.tick()
    expect world.post.painted == painted + if should_paint { 1 } else { 0 }
    expect world.are_porches_full() == (world.post.stranded.size >= 20_000)
  }

  expect world.are_porches_full()
  painted = world.post.painted
  for _ in 0..20 {
    world.befriend([Patch { center: stuck.holder().home, radius: 0 }], :middling)
  }

  run(edit world, 30)
  expect world.post.painted > painted
}

test "a brush makes friendships of its own reach, each with an end under it" {
  var world = World(1)
  (reach, before) = (each(Reach.short, Reach.middling, Reach.enormous), world.post.network.edition)
  patch = Patch { center: world.post.network.homes[kala], radius: 400 }
  world.befriend([patch], reach)
  made = world.post.network.friendships().filter(tie => tie.since > before)
  expect made.size == 5 and world.amounts.count(reach) == 55 and world.amounts.total() == 155
  expect made.all(tie => patch.covers(tie.from.home) or patch.covers(tie.to.home))
}

test "brushes fill the map to exactly 12,000 friendships, and the eraser makes room" {
  set_time_limit(10m)
  var world = World(1)
  world.try_recipe(:all_short)

  // The last dab has room for only some of its five.
  patch = Patch { center: world.post.network.homes[kala], radius: 400 }
  world.erase([patch])
  expect world.amounts.total() % 5 != 0

  for _ in 0..1_850 { world.befriend([everywhere], :short) }
  expect world.post.network.friendships().size == 12_000 and world.is_race_full()

  world.erase([patch])
  expect not world.is_race_full()
  world.befriend([patch], :middling)
  expect world.amounts.middling == 5
}

test "a brush does nothing at sea" {
  var world = World(1)
  world.befriend([Patch { center: islanders.Place { x: 0, y: 0 }, radius: 400 }], :enormous)
  expect world.amounts == Recipe.a_few.amounts(:open)
}

test "brushing a heap sets its coconuts moving" {
  var world = World(1)
  coconut = copy world.post.stranded[0]
  for _ in 0..20 {
    world.befriend([Patch { center: coconut.holder().home, radius: 500 }], :middling)
  }

  expect world.post.traveling.any(parcel => parcel.coconut == coconut)
}

test "about half of a brush's friendships go to people with stranded coconuts" {
  var world = World(1), to_the_stuck = 0
  for _ in 0..60 {
    (stuck, before) =
      (world.post.stranded.map(coconut => coconut.holder()), world.post.network.edition)
    expect not stuck.is_empty()
    world.befriend([everywhere], :short)
    to_the_stuck += world.post.network.friendships()
      .count(tie => tie.since > before and (stuck.has(tie.from) or stuck.has(tie.to)))
  }

  // Of 300 fair tosses, 124 to 176 come up heads all but three times in a thousand.
  expect 124 <= to_the_stuck <= 176
}

// This is the lesson that the page is for, so it has to hold on other islands too.
test "middling friendships beat as many short or enormous ones, and any beat none" {
  var world = World(each(1, 2, 3))
  for recipe in [Recipe.all_short, Recipe.all_middling, Recipe.all_enormous] {
    world.try_recipe(recipe)
  }

  expect world.notebook.rows.map(row => row.source.title())
    == ["All middling", "All enormous", "All short", "A few of each", "Neighbors only"]
}

test "a recipe scores the same each time" {
  var world = World(1)
  first = world.notebook.ranking()
  run(edit world, 1)
  world.try_recipe(:a_few)
  expect world.notebook.ranking() == first
}

test "a mix is ranked even if a recipe replaces it before it has been measured" {
  var world = World(1)
  world.befriend([everywhere], :middling)
  world.try_recipe(:neighbors_only)
  mix = world.notebook.rows.first_where(row => row.source is :mix(_))
  expect mix?.amounts == Amounts { short: 50, middling: 55, enormous: 50 }
}

test "there's work to lose from the first dab that changes a friendship, whatever comes after" {
  var world = World(1)
  (sea, is_erased) =
    (Patch { center: islanders.Place { x: 0, y: 0 }, radius: 400 }, each(true, false))
  world.try_recipe(:all_short)
  world.befriend([sea], :short)
  world.erase([sea])
  expect not world.has_begun_a_mix()

  if is_erased { world.erase([everywhere]) } else { world.befriend([everywhere], :short) }
  expect world.has_begun_a_mix()
  if each(true, false) { world.measure_mix() }
  expect world.has_begun_a_mix()
  world.try_recipe(:all_short)
  expect world.has_begun_a_mix()
}

fn neighbors_in(world: World) -> List<List<IslanderId>> {
  world.post.network.books.map(
    book => book.filter(friend => friend.reach == :neighbor).map(friend => friend.who.id).sorted()
  )
}

test "no recipe, brush or eraser makes or parts neighbors" {
  set_time_limit(10m)
  var world = World(1)
  settled = neighbors_in(world)
  expect settled[0].size == 6
  for recipe in Recipe.all {
    world.try_recipe(recipe)
    expect neighbors_in(world) == settled
    for reach in mixtures.friendship_reaches { world.befriend([everywhere], reach) }
    world.erase([Patch { center: world.post.network.homes[kala], radius: 2_000 }])
    expect neighbors_in(world) == settled
  }
}

// Whom each islander knows. This is all that the map shows, so it has no ages.
fn ties_of(world: World) -> List<List<IslanderId>> {
  world.post.network.books.map(book => book.map(friend => friend.who.id).sorted())
}

fn fewest_steps(ties: [List<IslanderId>], from: IslanderId, to: IslanderId) -> Int? {
  var steps: List<Int?> = List.filled(population, none), queue = Deque<(IslanderId, Int)>()
  queue.push_back((from, 0))
  while queue.pop_front() is some((id, count)) {
    if steps[id] is not none { continue }
    steps[id] = count
    for other in ties[id] { queue.push_back((other, count + 1)) }
  }

  steps[to]
}

// A brush or the eraser is used at some stop on the coconut's first shortest chain.
type Change = press(Recipe) | press_again | race(Race) | row(u8) | brush(u8) | erase(u8) | undo
type Changes = List<Change> where 1 <= it.size <= 5

fn choose_row(edit world: World, which: u8) {
  ranking = world.notebook.ranking()
  world.bring_back(ranking[which % ranking.size].source)
}

test "a story's chain is the shortest over the ties that have never left the map" (
  changes: Changes,
  which: u8,
) {
  set_time_limit(10m)
  var world = World(1), lit = Recipe.a_few
  coconut = copy world.post.traveling[which].coconut
  world.follow(coconut.number)
  stops = copy (world.followed?.shortest else [coconut.sender])
  var lasting = ties_of(world), has_changed = false
  for change in changes {
    before = ties_of(world)
    match change {
      :press(recipe) => {
        lit = recipe
        world.try_recipe(recipe)
      }
      :press_again => world.try_recipe(lit)
      :race(race) => world.choose_race(race)
      :row(k) => choose_row(edit world, k)
      :brush(k) =>
        world.befriend([Patch { center: stops[k % stops.size].home, radius: 300 }], :middling)
      :erase(k) => world.erase([Patch { center: stops[k % stops.size].home, radius: 300 }])
      :undo => world.undo()
    }

    after = ties_of(world)
    has_changed = has_changed or after != before
    for id in 0..population { lasting[id].retain(other => after[id].has(other)) }

    // The story is the same whether it was open all along or is opened now.
    journey = world.followed else panic("it's still followed")
    expect Journey.of(world.post, coconut.number) == journey
    expect journey.have_ties_changed() == has_changed
    expect journey.shortest.map(chain => chain.size - 1)
      == fewest_steps(lasting, coconut.sender.id, coconut.addressee.id)
    chain = journey.shortest else []
    for k in 1..chain.size { expect lasting[chain[k - 1].id].has(chain[k].id) }
  }
}

// The percent of the practice addresses that the real post delivers, and their average handovers.
fn score_by_post(world: World) -> (Int, F64) {
  var post = Post(world.post.network), handovers = 0
  for errand in world.notebook.errands { _ = post.send(errand.from, errand.to) }
  while not post.traveling.is_empty() {
    handovers += post.tick().sum(coconut => coconut.handovers.size)
  }

  (post.delivered / 10, F64(handovers) / F64(post.delivered))
}

test "the notebook scores the map as the real post would, after any change of ties" (
  changes: Changes,
) {
  set_time_limit(10m)
  var world = World(1), lit = Recipe.a_few, is_own_mix = false
  errands = copy world.notebook.errands
  for change in changes {
    before = ties_of(world)
    if change is :press(recipe) { lit = recipe }
    match change {
      :press(_) | :press_again => world.try_recipe(lit)
      :race(race) => world.choose_race(race)
      :row(k) => choose_row(edit world, k)
      :brush(k) =>
        world.befriend([Patch { center: world.post.network.homes[k], radius: 300 }], :middling)
      :erase(k) => world.erase([Patch { center: world.post.network.homes[k], radius: 300 }])
      :undo => world.undo()
    }

    is_dab = change is :brush(_) | :erase(_)
    expect world.has_unmeasured_mix() == (is_dab and ties_of(world) != before)
    if change is :press(_) | :press_again and lit.fits(world.notebook.race) { is_own_mix = false }
    if change is :race(_) | :row(_) | :undo {
      is_own_mix = world.notebook.current() is some(:mix(_))
    }

    if world.has_unmeasured_mix() {
      world.measure_mix()
      is_own_mix = true
    }
  }

  rows = world.notebook.ranking()
  row = rows.first_where(noted => noted.source == world.notebook.current())
    else panic("none is current")
  expect (row.source is :mix(_)) == is_own_mix and row.amounts == world.amounts
  expect (row.trial.percent_arrived(), row.trial.average()) == score_by_post(world)
  expect world.notebook.errands == errands and not world.has_unmeasured_mix()
  for k in 1..rows.size {
    expect rows[k - 1].trial.average() <= rows[k].trial.average()
  }
}

// Each stint of brushing ends with a recipe. The page may or may not have measured each dab by
// then.
type Dabs = List<(u8, Bool)> where 1 <= it.size <= 2
type Stints = List<Dabs> where 1 <= it.size <= 5

test "each of a student's mixes stays in the ranking, as it was when a recipe replaced it" (
  stints: Stints,
) {
  set_time_limit(10m)
  var world = World(1), made = List<(Amounts, Trial)>()
  for dabs in stints {
    for (hut, is_measured) in dabs {
      world.befriend([Patch { center: world.post.network.homes[hut], radius: 300 }], :middling)
      if is_measured { world.measure_mix() }
    }

    made.push((world.amounts, Trial.run(world.post.network, world.notebook.errands)))
    world.try_recipe(:a_few)
  }

  for k, mix in made {
    row = world.notebook.rows.first_where(noted => noted.source == :mix(k + 1))
    expect row.map(found => (found.amounts, found.trial)) == mix
  }

  expect world.notebook.rows.size == 2 + made.size
}

test "a row brings back the very same friendships, and the next dab starts a new mix" {
  var world = World(1)
  patch = Patch { center: world.post.network.homes[kala], radius: 400 }
  world.befriend([patch], :short)
  if each(true, false) { world.measure_mix() }
  world.befriend([patch], :middling)
  (ties, score) = (ties_of(world), Trial.run(world.post.network, world.notebook.errands))

  // Choosing its own row finishes a mix too, even before the row has caught up.
  if each(true, false) { world.try_recipe(:all_short) }
  world.bring_back(:mix(1))
  expect ties_of(world) == ties and world.notebook.current() == :mix(1)
  expect not world.has_unmeasured_mix()

  world.befriend([patch], :enormous)
  world.bring_back(:mix(1))
  expect ties_of(world) == ties
  expect world.notebook.find(:open, :mix(1))?.trial == score
  expect world.notebook.find(:open, :mix(2))?.amounts
    == Amounts { short: 55, middling: 55, enormous: 55 }
}
