import shading { vec2 }
import ../rules/network { everywhere }
import ../rules/villages { street }

fn follow_new(edit post: Post, from: u8, to: u8) -> Journey {
  number = post.send(from, to)
  Journey.of(post, number) else panic("it was just sent")
}

fn run(edit post: Post, edit journey: Journey) {
  for _ in 0..400 {
    arrivals = post.tick()
    journey.catch_up(post, arrivals)
  }
}

fn ids(chain: List<Islander>?) -> Text {
  (chain else []).map(islander => "{islander.id}").join(" ")
}

test "a delivered coconut keeps its comparison, whatever happens later" {
  var post = Post(street(9))
  post.rewire((edit network) => { _ = network.befriend(0, 6) })
  var journey = follow_new(edit post, 1, 6)
  run(edit post, edit journey)
  post.rewire((edit network) => network.end_friendships([everywhere]))
  run(edit post, edit journey)
  expect journey.standing == :delivered and not journey.have_ties_changed()
  expect ids(journey.holders()) == "1 2 3 4 5 6" and ids(journey.shortest) == "1 0 6"
}

test "a friendship that ends on the way wasn't there all along" {
  var post = Post(street(9))
  post.rewire((edit network) => { _ = network.befriend(0, 4) })
  var journey = follow_new(edit post, 1, 4)
  post.rewire((edit network) => network.end_friendships([everywhere]))
  run(edit post, edit journey)
  expect ids(journey.shortest) == "1 2 3 4" and journey.have_ties_changed()
}

test "a rescued coconut arrives though there was no chain when it set out" {
  var post = Post(street(2))
  var journey = follow_new(edit post, 0, 50)
  run(edit post, edit journey)
  expect journey.standing == :stranded and journey.position(post.now) == vec2(200, 0)

  post.rewire((edit network) => { _ = network.befriend(2, 50) })
  run(edit post, edit journey)
  expect journey.standing == :delivered and journey.shortest is none
}
