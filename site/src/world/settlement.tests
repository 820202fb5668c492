import ../rules/islanders { meters_between }

test "everyone has a hut of their own on dry land, and knows only neighbors" {
  var rng = random.new(each(1, 2, 3))
  land = Land(edit rng)
  Settlement { network, shoreline, .. } = settle(land, edit rng)
  expect Set.of(network.homes).size == 10_000
  expect network.homes.all(home => land.height_at(home) > shoreline + 50)
  expect network.friendships().is_empty()
  for id, book in network.books {
    expect not book.is_empty()
    expect book.all(friend => meters_between(network.homes[id], friend.who.home) <= 1_050.0)
  }
}

test "someone who lives well inland always has a closer neighbor" {
  var rng = random.new(1)
  land = Land(edit rng)
  network = settle(land, edit rng).network

  // The huts are numbered from the middles of the islands outward.
  for id in 0..3_000 {
    address = network.homes[rng.between(3_000, population - 1)]
    expect network.next_holder(network.islander(id), address) is not none
  }
}
