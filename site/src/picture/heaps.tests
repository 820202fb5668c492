import ../rules/villages { street }

fn strand(edit post: Post, from: IslanderId, to: IslanderId) {
  _ = post.send(from, to)
  for _ in 0..300 { _ = post.tick() }
}

fn porches_drawn(edit heaps: Heaps, post: Post) -> List<F32> {
  heaps.catch_up(post)
  heaps.buffer.items().map(nut => nut.at.x)
}

test "a heap grows as coconuts are stranded, and goes when they're freed" {
  var post = Post(street(3)), heaps = Heaps()
  strand(edit post, 0, 50)
  expect porches_drawn(edit heaps, post) == [300]
  strand(edit post, 1, 50)
  expect porches_drawn(edit heaps, post) == [300, 300]
  expect heaps.layout.nuts[0].offset != heaps.layout.nuts[1].offset

  // As many are stranded afterward as before, but they're elsewhere.
  post.rewire((edit network) => { _ = network.befriend(3, 50) })
  strand(edit post, 7, 50)
  strand(edit post, 8, 50)
  expect porches_drawn(edit heaps, post) == [800, 700]
}
