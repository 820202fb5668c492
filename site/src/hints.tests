import ./world/landmarks { kala, kinimu }

const porches_are_full =
  "The porches are full, so painting has stopped. Brush friendships over the red heaps."

test "with the porches full, a student who's sending a coconut is still asked for its address" {
  world = World(1, porch_limit: 20)
  expect lines(world, :send, none, world.post.network.islander(kinimu))
    == [porches_are_full, "Kinimu has painted a coconut. Click the hut that it's for."]
}

test "full porches add their notice, and take nothing from what any tool says" {
  (roomy, full) = (World(1), World(1, porch_limit: 20))
  someone = roomy.post.network.islander(kala)
  hands: List<(Islander?, Islander?)> = [(none, none), (someone, none), (someone, someone)]
  for tool in Tool.all {
    for (host, sender) in hands {
      usual = lines(roomy, tool, host, sender)
      expect usual.size == 1 and lines(full, tool, host, sender) == [porches_are_full] + usual
    }
  }
}
