// Races and their rows, in a world with no page.
import ../rules/network { Patch }
import ./landmarks { kala }
import ./mixtures { Amounts, Race, Recipe }
import ./notebook { RowSummary }

fn summary_of(edit world: World, race: Race, recipe: Recipe) -> RowSummary {
  world.choose_race(race)
  world.try_recipe(recipe)
  world.notebook.ranking().first_where(row => row.source == :recipe(recipe))
    else panic("it isn't ranked")
}

test "enormous reach wins a race of 300, and middling one of 10,000" {
  set_time_limit(10m)
  var world = World(1)
  recipes = [Recipe.all_short, Recipe.all_middling, Recipe.all_enormous]
  var few = List<F64>(), many = List<F64>()
  for recipe in recipes {
    few.push(summary_of(edit world, :of_300, recipe).trial.average())
    many.push(summary_of(edit world, :of_10000, recipe).trial.average())
  }

  expect 43.0 < few[0] < 46.0 and 36.0 < few[2] < 40.0 and few[2] < few[1]
  expect many[0] > 18.0 and many[1] < 15.0 and many[2] > 18.0
}

test "a recipe has the same friendships whatever came before, and at 3,000 they're Open's" {
  set_time_limit(10m)
  var one = World(1), other = World(1)
  tried = Race.all.flat_map(race => Recipe.all.filter(it => it.fits(race)).map(it => (race, it)))
  expect tried.size == 35
  for (race, recipe) in tried.reversed() {
    _ = summary_of(edit other, race, recipe)
    other.befriend([Patch { center: other.post.network.homes[kala], radius: 400 }], :short)
    other.tick()
  }

  for (race, recipe) in tried {
    twin = if race == :open { Race.of_3000 } else { race }
    expect summary_of(edit one, race, recipe) == summary_of(edit other, twin, recipe)
    expect friendships(one) == friendships(other) and one.amounts == recipe.amounts(race)
  }
}

fn friendships(world: World) -> List<(Int, Int)> {
  world.post.network.friendships().map(tie => (Int(tie.from.id), Int(tie.to.id))).sorted()
}

test "a brush stops at the race's size, partway through a dab, and the eraser makes room" {
  var world = World(1)
  kalas = Patch { center: world.post.network.homes[kala], radius: 400 }
  world.choose_race(:of_100)
  world.try_recipe(:all_short)
  world.try_recipe(:a_few)
  world.befriend([kalas], :middling)
  expect world.amounts == Amounts { short: 100 } and world.is_race_full()
  expect not world.has_begun_a_mix()

  erased = each(1..=4)
  for tie in world.post.network.friendships()[..erased] {
    world.erase([Patch { center: tie.from.home, radius: 0 }])
  }

  expect not world.is_race_full()
  world.befriend([kalas], :middling)
  expect world.amounts == Amounts { short: 100 - erased, middling: erased } and world.is_race_full()
}
