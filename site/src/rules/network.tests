import ./villages { Villager, strangers, street }

test "a friendship is made once, and never with oneself" {
  var network = street(3)
  expect network.befriend(0, 60)
  expect not network.befriend(60, 0) and not network.befriend(0, 1) and not network.befriend(7, 7)
  expect network.friendships().map(tie => (tie.from.id, tie.to.id, tie.reach))
    == [(0, 60, :enormous)]
}

test "ending friendships spares neighbors, and those that only pass over the patch" {
  var network = street(20)
  expect network.befriend(0, 10) and network.befriend(11, 20) and network.befriend(5, 15)
  network.end_friendships([Patch { center: network.homes[10], radius: 100 }])
  expect network.friendships().map(tie => (tie.from.id, tie.to.id)) == [(5, 15)]
  expect network.knows(9, 10) and network.knows(10, 11)

  network.end_friendships([everywhere])
  expect network.friendships().is_empty()
}

test "ties are mutual" (ties: List<(Villager, Villager)>, erased: Villager) {
  var network = strangers()
  for (a, b) in ties { _ = network.befriend(a.id(), b.id()) }
  network.end_friendships([Patch { center: network.homes[erased.id()], radius: 0 }])
  for (a, b) in ties {
    is_kept = a != b and a != erased and b != erased
    expect network.knows(a.id(), b.id()) == is_kept
    expect network.knows(b.id(), a.id()) == is_kept
  }
}

// Islander 0 knows these people, in this order.
fn friends_of_first(others: [IslanderId]) -> Network {
  var network = strangers()
  for other in others { expect network.befriend(0, other) }
  network
}

test "adopted ties come in the plan's order, and only those that were missing are new" {
  var network = friends_of_first([10, 20, 30])
  network.adopt_ties(friends_of_first([40, 30, 10]))
  expect network.books[0].map(friend => (friend.who.id, friend.since))
    == [(40, 4), (30, 3), (10, 1)]

  before = network
  network.adopt_ties(friends_of_first([10, 30, 40]))
  expect network == before
}

fn ties_in_order(network: Network) -> List<List<(Islander, Reach)>> {
  network.books.map(book => book.map(friend => (friend.who, friend.reach)))
}

test "a snapshot unpacks to the same ties, in each book's own order" (
  ties: List<(Villager, Villager)>,
) {
  var network = street(3)
  expect network.befriend(population - 1, 0)
  for (a, b) in ties { _ = network.befriend(a.id(), b.id()) }
  expect ties_in_order(Snapshot.of(network).unpack(network.homes)) == ties_in_order(network)
}
