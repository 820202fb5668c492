import ../rules/villages { street }

test "the averages are of the coconuts that arrived" {
  var network = street(30)
  expect network.befriend(1, 22)
  trial = Trial.run(network, [
    Errand { from: 0, to: 20 },
    Errand { from: 5, to: 8 },
    Errand { from: 0, to: 99 },
  ])
  expect trial.percent_arrived() == 66 and trial.average() == 3.5
  expect Reach.all.map(reach => trial.average_by(reach)) == [3.0, 0.0, 0.5, 0.0]
}

test "a trial in which nothing arrives has no handovers" {
  trial = Trial.run(street(3), [Errand { from: 0, to: 99 }])
  expect trial.percent_arrived() == 0 and trial.average() == 0.0
}
