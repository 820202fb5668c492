import shading { vec2 }
import ../rules/post { Post }
import ../rules/villages { street }

test "an arc is the same from either end" {
  (a, b) = (vec2(100, 100), each(vec2(900, 300), vec2(100, 700), vec2(0, 100)))
  expect (Arc { from: a, to: b }.point(0.25) - Arc { from: b, to: a }.point(0.75)).length() < 0.01
}

test "a coconut waits on its sender's porch, and then arcs over to the next" {
  var post = Post(street(3))
  _ = post.send(1, 3)
  expect position_of(post.traveling[0], post.now) == vec2(100, 0)
  for _ in 0..14 + 7 { _ = post.tick() }
  expect (position_of(post.traveling[0], post.now) - vec2(150, -15)).length() < 0.01
}
