import shading { vec2 }
import ../rules/villages { street }

test "each handover leaves one trail and a delivery one cheer, and then they fade" {
  var post = Post(street(3)), traces = Traces()
  _ = post.send(0, 3)
  for _ in 0..60 {
    arrivals = post.tick()
    traces.record(post, arrivals)
  }

  expect traces.flights.map(flight => flight.arc.to.x) == [100, 200, 300]
  expect traces.cheers.map(cheer => cheer.at) == [vec2(300, 0)]

  for _ in 0..trail_ticks { _ = post.tick() }
  traces.record(post, [])
  expect traces == Traces()
}
