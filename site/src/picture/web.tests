import ../rules/network { Patch }
import ../rules/villages { street }

fn far_ends(web: Web) -> List<F32> { web.lines.items().map(line => line.arc.to.x) }

test "the web follows the ties, and only friendships that are new flash" {
  var network = street(3)
  expect network.befriend(0, 10) and network.befriend(0, 20)
  var web = Web(network), plan = street(3)
  expect far_ends(web) == [1_000, 2_000]

  // This recipe ends one friendship, keeps one and makes one.
  expect plan.befriend(0, 20) and plan.befriend(0, 30)
  network.adopt_ties(plan)
  web.catch_up(network, 0.1)
  expect far_ends(web) == [2_000, 3_000] and web.flashes.map(flash => flash.tie.to.id) == [30]

  network.end_friendships([Patch { center: network.homes[20], radius: 0 }])
  web.catch_up(network, 2)
  expect far_ends(web) == [3_000] and web.flashes.is_empty()
}
