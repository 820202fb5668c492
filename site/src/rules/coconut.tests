import ./islanders { IslanderId }
import ./villages { street }

// Everyone who receives a coconut, until it can go no farther.
fn receivers(network: Network, from: IslanderId, to: IslanderId) -> List<IslanderId> {
  var coconut = Coconut(1, network.islander(from), network.islander(to), network.edition)
  while coconut.pass_on(network) {}
  coconut.handovers.map(friend => friend.who.id)
}

test "among neighbors, a coconut goes from door to door" {
  expect receivers(street(9), 2, 6) == [3, 4, 5, 6]
}

test "it may leap past its address and come back" {
  var network = street(30)
  expect network.befriend(1, 22)
  expect receivers(network, 0, 20) == [1, 22, 21, 20]
}

test "it misses a shortcut that begins one step backward" {
  var network = street(30)
  expect network.befriend(0, 6)
  expect receivers(network, 1, 6) == [2, 3, 4, 5, 6]
}

test "it stops where nobody lives closer" { expect receivers(street(3), 0, 50) == [1, 2, 3] }
