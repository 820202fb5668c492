import ./land { Land }
import ./settlement { Settlement, settle }

test "a recipe makes exactly the friendships that it lists" {
  recipe = each(Recipe.a_few, Recipe.all_short, Recipe.all_enormous, Recipe.even_blend)
  race = each(Race.open, Race.of_100, Race.of_10000)
  var rng = random.new(1)
  var settled = settle(Land(edit rng), edit rng)
  sprinkle(edit settled.network, settled.huts, recipe.amounts(race), edit rng)
  expect Amounts.of(settled.network.friendships()) == recipe.amounts(race)
}

expect Race.all.map(race => Recipe.even_blend.amounts(race).short)
  == [1_000, 34, 100, 334, 1_000, 3_334]
