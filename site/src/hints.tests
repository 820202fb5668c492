const porches_are_full =
  "The porches are full, so painting has stopped. Brush friendships over the red heaps."

test "with the porches full, a student who's sending a coconut is still asked for its address" {
  world = World(1, porch_limit: 20)
  expect lines(world, :send, none, world.post.network.islander(9_807))
    == [porches_are_full, "Kinimu has painted a coconut. Click the hut that it's for."]
}
