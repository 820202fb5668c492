import ../rules/post { Post }
import ../rules/villages { street }

// The closing sentence for a coconut that's sent along a street with these friendships.
fn closing(
  friendships: [(IslanderId, IslanderId)],
  from: IslanderId,
  to: IslanderId,
  ticks: Int = 400,
) -> Text {
  var network = street(9)
  for (a, b) in friendships { expect network.befriend(a, b) }
  var post = Post(network)
  number = post.send(from, to)
  var journey = Journey.of(post, number) else panic("it was just sent")
  for _ in 0..ticks {
    arrivals = post.tick()
    journey.catch_up(post, arrivals)
  }

  Moral.of(journey).text()
}

const needs_a_map =
  "The shortest chain gets closer at every step too, but it takes a map to be sure of finding it."

test "a coconut that matches its chain is praised, but only once it has landed" {
  expect closing([], 0, 3, ticks: 4 * 14) == "Nobody with a map could have done better."
  expect closing([], 0, 3, ticks: 4 * 14 - 1) == needs_a_map
}

test "a coconut that takes one handover more than its chain isn't praised" {
  // It goes 0, 7, 8, 9, and the chain goes 0, 1, 9.
  expect closing([(0, 7), (1, 9)], 0, 9) == needs_a_map
}

test "a coconut with no chain is hopeless, both on the way and on a porch" {
  expect closing([], 0, 50, ticks: each(0, 400))
    == "Even with a map, nobody could have delivered this one."
}

test "the chain's steps away from the address are counted" {
  expect closing([(0, 9)], 1, 9)
    == "The shortest chain has 1 step away from the address, which no islander would take."
  expect closing([(0, 50)], 3, 50)
    == "The shortest chain has 3 steps away from the address, which no islander would take."
}

test "a step away isn't blamed when a chain that gets closer at every step is as short" {
  // Both 1, 0, 9 and 1, 2, 9 take two steps, and only the first begins with a step away.
  expect closing([(0, 9), (2, 9)], 1, 9, ticks: 0) == needs_a_map
}

test "a coconut isn't called hopeless once a new friendship could deliver it" {
  var post = Post(street(3))
  number = post.send(0, 50)
  post.rewire((edit network) => { _ = network.befriend(3, 50) })
  journey = Journey.of(post, number) else panic("it's on the way")
  expect Moral.of(journey).text()
    == "Friendships changed after it set out. The shortest chain uses only the ties that were there the whole time."
}

test "a step that's no closer and no farther isn't called a step away" {
  // Islanders 0 and 20 both live 1,000 m from islander 10, and 21 lives farther.
  expect closing([(0, 20), (20, 10)], 0, 10)
    == "The shortest chain has a step that gets no closer to the address, which no islander would take."
  expect closing([(0, 20), (20, 21), (21, 10)], 0, 10)
    == "The shortest chain has 1 step away from the address, which no islander would take."
}

test "it takes no map to find someone whom the sender knows" {
  expect closing([(0, 50)], 0, 50, ticks: 20)
    == "The sender knows the addressee, so it takes no map."
  expect closing([(0, 50)], 0, 50) == "Nobody with a map could have done better."
}
