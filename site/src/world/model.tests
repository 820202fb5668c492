// Compares the world with a plain model of README.md's rules for races, mixes and Undo.
import ../rules/friends { Reach }
import ../rules/islanders { IslanderId }
import ../rules/network { Network, Patch }
import ./mixtures { Race, Recipe }
import ./notebook { Source }
import ./trial { Trial }
import ./world { World }

type Pairs = List<(IslanderId, IslanderId)>

fn pairs_of(network: Network) -> Pairs {
  network.friendships().map(tie => (tie.from.id, tie.to.id)).sorted()
}

data Row { race: Race, source: Source, pairs: Pairs, trial: Trial }

// It ranks every dab at once. `draft` is the number of the mix that's being brushed, and
// `before_stroke` is the row that was current before the latest stroke that counts.
data Model {
  rows: List<Row> = [],
  race: Race = :open,
  left_on: Map<Race, Source> = Map(),
  mixes: Int = 0,
  draft: Int? = none,
  before_stroke: Row? = none,
  has_stroke_counted: Bool = false,
}

fn Model.ranking(self) -> List<Row> { @rows.filter(row => row.race == @race) }

fn Model.current(self) -> Row? {
  @ranking().first_where(row => @left_on.get(@race) == row.source)
}

// Takes down what's on the world's map, as the current row.
fn Model.note(edit self, source: Source, world: World) {
  network = world.post.network
  @rows.retain(row => row.race != @race or row.source != source)
  @rows.push(Row {
    race: @race,
    source,
    pairs: pairs_of(network),
    trial: Trial.run(network, world.notebook.errands),
  })

  @left_on[@race] = source
}

fn Model.turn_to(edit self, source: Source, world: World) {
  if not @ranking().any(row => row.source == source) { @note(source, world) }
  @left_on[@race] = source
  (@draft, @before_stroke, @has_stroke_counted) = (none, none, false)
}

fn Model.undo(edit self) {
  was = @before_stroke.take() else return
  mix = Source.mix(@mixes)
  @has_stroke_counted = false
  @rows.retain(row => row.source != mix)
  if @ranking().any(row => row.source == was.source) {
    @left_on[@race] = was.source
    @draft = none
  } else {
    @rows.push(Row { ..was, source: mix })
  }
}

table size_of(race: Race) -> Int {
  :open     => 12_000
  :of_100   => 100
  :of_300   => 300
  :of_1000  => 1_000
  :of_3000  => 3_000
  :of_10000 => 10_000
}

// A row is given by its place in the model's ranking. `measure` is the page catching up.
type Step =
  | race(Race)
  | press(Recipe)
  | choose(u8)
  | remove(u8)
  | brush(u8, Bool)
  | erase(u8)
  | measure
  | begin_stroke
  | undo

type Steps = List<Step> where 4 <= it.size <= 14

fn take_step(step: Step, edit world: World, edit model: Model) {
  (before, ranking) = (pairs_of(world.post.network), model.ranking())
  match step {
    :race(race) => {
      world.choose_race(race)
      if race == model.race { return }
      if not model.left_on.has(race) { expect world.amounts.total() == 0 }
      model.race = race
      model.turn_to(model.left_on.get(race) else :recipe(:neighbors_only), world)
    }
    :press(recipe) => {
      world.try_recipe(recipe)
      if recipe != :a_few or model.race != :of_100 { model.turn_to(:recipe(recipe), world) }
    }
    :choose(k) => {
      world.bring_back(ranking[k % ranking.size].source)
      model.turn_to(ranking[k % ranking.size].source, world)
    }
    :remove(k) => {
      // A student sees which row is current before they ask.
      world.measure_mix()
      source = ranking[k % ranking.size].source
      world.remove_mix(source)
      if source is :mix(_) and model.current()?.source != source {
        model.rows.retain(row => row.source != source)
      }
    }
    :brush(k, is_far) => world.befriend(
      [Patch { center: world.post.network.homes[k], radius: 300 }],
      if is_far { Reach.enormous } else { Reach.short },
    )
    :erase(k) => world.erase([Patch { center: world.post.network.homes[k], radius: 900 }])
    :measure => world.measure_mix()
    :begin_stroke => {
      world.begin_stroke()
      model.has_stroke_counted = false
    }
    :undo => {
      world.undo()
      model.undo()
    }
  }

  if step is :brush(_, _) | :erase(_) and pairs_of(world.post.network) != before {
    if not model.has_stroke_counted { model.before_stroke = model.current() }
    model.has_stroke_counted = true
    if model.draft is none { model.mixes += 1 }
    model.draft = model.mixes
    model.note(:mix(model.mixes), world)
  }
}

fn expect_same_ranking(world: World, model: Model) {
  (shown, rows) = (world.notebook.ranking(), model.ranking())
  expect world.notebook.current() == model.current()?.source and shown.size == rows.size
  for row in rows {
    summary = shown.first_where(it => it.source == row.source) else panic("a row is missing")
    expect summary.trial == row.trial and summary.amounts.total() == row.pairs.size
  }

  for k in 1..shown.size {
    expect shown[k - 1].trial.average() <= shown[k].trial.average()
  }
}

fn follow_model(first: Race, steps: List<Step>) {
  var world = World(1), model = Model {}
  for recipe in [Recipe.neighbors_only, Recipe.a_few] {
    take_step(:press(recipe), edit world, edit model)
  }

  start: List<Step> = [:race(first), :brush(0, false)]
  for step in start + steps {
    take_step(step, edit world, edit model)
    on_map = pairs_of(world.post.network)
    expect world.notebook.race == model.race and model.current()?.pairs == on_map
    expect on_map.size <= size_of(model.race) and world.has_begun_a_mix() == (model.mixes > 0)
    expect world.post.traveling.size + world.post.stranded.size == 351
    expect world.can_undo() == (model.before_stroke is not none)
    if not world.has_unmeasured_mix() { expect_same_ranking(world, model) }
  }

  // Every mix that's left still comes back, and does as well as its row says.
  for row in copy model.rows {
    if row.source is :recipe(_) { continue }
    world.choose_race(row.race)
    world.bring_back(row.source)
    expect pairs_of(world.post.network) == row.pairs
    expect Trial.run(world.post.network, world.notebook.errands) == row.trial
    expect world.notebook.find(row.race, row.source)?.trial == row.trial
  }
}

test "races, rows and mixes follow a plain model, in any order" (first: Race, steps: Steps) {
  set_time_limit(20m)
  follow_model(first, steps)
}

// A stroke of two dabs, with any step before it and any after it, and then an Undo.
data Slip { before: Step, hut: u8, is_eraser: Bool, is_measured: Bool, after: Step }
type Slips = List<Slip> where 1 <= it.size <= 3

test "Undo follows the plain model, whatever comes before and after a stroke" (slips: Slips) {
  set_time_limit(20m)
  var steps = List<Step>()
  for slip in slips {
    steps.extend([slip.before, :begin_stroke])
    for hut in [slip.hut, 0] {
      steps.push(if slip.is_eraser { :erase(hut) } else { :brush(hut, true) })
      if slip.is_measured { steps.push(:measure) }
    }

    steps.extend([slip.after, :undo])
  }

  follow_model(:open, steps)
}
