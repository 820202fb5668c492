import ./coconut { Coconut }
import ./villages { Villager, strangers, street }

test "the shortest chain may begin by going the wrong way" {
  var network = street(9)
  expect network.befriend(0, 6)
  expect shortest_chain(network, network.edition, 1, 7) == some([1, 0, 6, 7])
}

test "a friendship that was made later wasn't there all along" {
  var network = street(9)
  before = network.edition
  expect network.befriend(1, 4)
  expect shortest_chain(network, before, 1, 4) == some([1, 2, 3, 4])
}

test "there's no chain to a stranger, and one of no steps to oneself" {
  network = street(3)
  expect shortest_chain(network, network.edition, 0, 50) is none
  expect shortest_chain(network, network.edition, 50, 50) == some([50])
}

test "no journey beats the shortest chain" (
  ties: List<(Villager, Villager)>,
  from: Villager,
  to: Villager,
) {
  var network = strangers()
  for (a, b) in ties { _ = network.befriend(a.id(), b.id()) }
  var coconut = Coconut(1, network.islander(from.id()), network.islander(to.id()), network.edition)
  while coconut.pass_on(network) {}
  chain = shortest_chain(network, network.edition, from.id(), coconut.holder().id)
  expect chain is some(found) and found.size - 1 <= coconut.handovers.size
}
