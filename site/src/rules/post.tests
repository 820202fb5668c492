import ./network { Patch, everywhere }
import ./villages { Villager, strangers, street }

fn run(edit post: Post, ticks: Int) -> List<Coconut> {
  var arrivals = List<Coconut>()
  for _ in 0..ticks { arrivals.append(post.tick()) }
  arrivals
}

fn counts(post: Post) -> (Int, Int, Int) {
  (post.traveling.size, post.stranded.size, post.delivered)
}

test "a coconut is delivered when its last flight ends" {
  var post = Post(street(3))
  expect post.send(0, 3) == 1
  expect run(edit post, 4 * 14 - 1).is_empty() and counts(post) == (1, 0, 0)
  expect post.tick().map(coconut => coconut.handovers.size) == [3]
  expect counts(post) == (0, 0, 1) and post.find(1) is none
}

test "a stranded coconut waits on its porch for a friendship that helps" {
  var post = Post(street(3))
  number = post.send(0, 50)
  expect run(edit post, 1_000).is_empty() and counts(post) == (0, 1, 0)
  expect post.find(number)?.holder().id == 3

  post.rewire((edit network) => { _ = network.befriend(3, 9_900) })
  expect counts(post) == (0, 1, 0)

  post.rewire((edit network) => { _ = network.befriend(3, 50) })
  expect counts(post) == (1, 0, 0)
  expect run(edit post, 200).size == 1
}

test "a freed coconut is stranded again if its friendship ends before it leaves" {
  var post = Post(street(3))
  _ = post.send(0, 50)
  _ = run(edit post, 100)
  post.rewire((edit network) => { _ = network.befriend(3, 50) })
  post.rewire((edit network) => network.end_friendships([everywhere]))
  expect counts(post) == (0, 1, 0)
}

test "a coconut whose sender knows nobody closer is stranded from the start" {
  var post = Post(street(3))
  _ = post.send(3, 50)
  expect counts(post) == (0, 1, 0)
}

test "a coconut that's in the air still lands if its friendship ends" {
  var post = Post(strangers())
  post.rewire((edit network) => { _ = network.befriend(0, 99) })
  _ = post.send(0, 99)
  expect run(edit post, 30).is_empty()
  post.rewire((edit network) => network.end_friendships([everywhere]))
  expect run(edit post, 100).size == 1
}

type Event = send(Villager, Villager) | befriend(Villager, Villager) | erase(Villager) | wait(u8)

test "whatever happens, each coconut is in exactly one place" (events: List<Event>) {
  var post = Post(street(3)), numbers = List<Int>()
  for event in events {
    match event {
      :send(from, to) => _ = post.send(from.id(), to.id())
      :befriend(a, b) => post.rewire((edit network) => { _ = network.befriend(a.id(), b.id()) })
      :erase(villager) => {
        patch = Patch { center: post.network.homes[villager.id()], radius: 100 }
        post.rewire((edit network) => network.end_friendships([patch]))
      }
      :wait(ticks) => numbers.append(run(edit post, ticks).map(coconut => coconut.number))
    }
  }

  numbers.append(post.traveling.map(parcel => parcel.coconut.number))
  numbers.append(post.stranded.map(coconut => coconut.number))
  expect numbers.sorted() == List.filled_by(events.count(event => event is :send(_, _)), k => k + 1)
}
