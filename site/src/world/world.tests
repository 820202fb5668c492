fn run(edit world: World, seconds: Int) {
  for _ in 0..seconds * 60 { world.tick() }
}

test "the post is busy from the first moment, and still is five minutes on" {
  var world = World(1)
  expect world.post.traveling.size > 250 and world.post.stranded.size > 10
  run(edit world, 300)
  expect 250 < world.post.traveling.size <= 300 and world.post.delivered > 5_000
}

test "painting stops while the porches are full" {
  var world = World(1, porch_limit: 20)
  run(edit world, 60)
  expect world.are_porches_full() and world.post.traveling.is_empty()
}
