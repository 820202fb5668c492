const here = Place { x: 500, y: 500 }
const address = Place { x: 1_000, y: 500 }

fn friend_at(x: islanders.Meters, y: islanders.Meters) -> Friend {
  Friend { who: Islander { id: 1, home: Place { x, y } }, reach: :short, since: 0 }
}

test "the friend nearest the address is chosen, even one who lives beyond it" {
  friends = [friend_at(600, 500), friend_at(1_100, 500), friend_at(800, 500)]
  expect closest_friend(here, friends, address) == friend_at(1_100, 500)
}

test "a friend who is only as close as the holder isn't chosen" {
  expect closest_friend(here, [friend_at(1_000, 0), friend_at(400, 500)], address) is none
  expect closest_friend(here, [], address) is none
}

test "of two friends who are equally close, the first in the book is chosen" {
  friends = [friend_at(900, 400), friend_at(900, 600)]
  expect closest_friend(here, friends, address) == friends[0]
}

test "a friendship's reach goes by its length" {
  expect reach_between(here, Place { x: 2_000, y: 500 }) == :short
  expect reach_between(here, Place { x: 2_001, y: 500 }) == :middling
  expect reach_between(here, Place { x: 500, y: 5_500 }) == :middling
  expect reach_between(here, Place { x: 500, y: 5_501 }) == :enormous
}
