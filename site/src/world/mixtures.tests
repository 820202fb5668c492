import ./land { Land }
import ./settlement { Settlement, settle }

test "a recipe makes exactly the friendships that it lists" {
  recipe = each(Recipe.a_few, Recipe.all_short, Recipe.all_enormous, Recipe.even_blend)
  var rng = random.new(1)
  var settled = settle(Land(edit rng), edit rng)
  sprinkle(edit settled.network, settled.huts, recipe.mixture, edit rng)
  expect Mixture.of(settled.network.friendships()) == recipe.mixture
}
