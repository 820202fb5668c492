import ../rules/villages { street }
import ./landmarks { kinimu }
import ./world { World }

fn summary(porches: [Porch]) -> Text {
  porches.map(porch => "{porch.name} {porch.count}").join(", ")
}

fn numbers_on(world: World, owner: IslanderId) -> List<Int> {
  waiting_on(world.post, owner).map(label => label.number)
}

test "nothing is listed while nothing is stranded" {
  var post = Post(street(3))
  _ = post.send(0, 3)
  expect porches_of(post).is_empty() and waiting_on(post, 0).is_empty()
}

test "the first islands begin with 26 porches, and middling friendships leave 21" {
  var world = World(1)
  first = porches_of(world.post)
  expect first.size == 26 and first.sum(porch => porch.count) == 51
  expect summary(first[..6]) == "Kinimu 5, Unalo 5, Anape 3, Kimahi 3, Pivepe 3, Rusena 3"
  expect numbers_on(world, kinimu) == [13, 196, 226, 261, 301]

  world.try_recipe(:all_middling)
  fewer = porches_of(world.post)
  expect fewer.size == 21 and fewer.sum(porch => porch.count) == 38
  expect summary(fewer[..3]) == "Unalo 5, Kinimu 4, Rusena 3"
  expect numbers_on(world, kinimu) == [13, 226, 261, 301]

  world.try_recipe(:a_few)
  expect porches_of(world.post) == first and numbers_on(world, kinimu) == [13, 196, 226, 261, 301]
}

test "after 15 minutes there are 78 porches, and after 85 there are 86" {
  set_time_limit(10m)
  var world = World(1)
  for _ in 0..15 * 60 * 60 { world.tick() }
  early = porches_of(world.post)
  expect early.size == 78 and summary(early[..3]) == "Kinimu 348, Unalo 264, Kimahi 242"

  for _ in 0..70 * 60 * 60 { world.tick() }
  expect (world.post.painted, world.post.stranded.size) == (146_355, 20_007)
  (late, numbers) = (porches_of(world.post), numbers_on(world, kinimu))
  expect late.size == 86 and late.sum(porch => numbers_on(world, porch.owner).size) == 20_007
  expect (numbers.size, numbers[0], numbers[1_891]) == (1_892, 13, 146_108)
}
