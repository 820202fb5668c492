// Measures a network, by carrying the same practice addresses across it under the usual rule.
// Practice coconuts never enter the post, so they aren't in its count.
import random { Rng }
import ../rules/coconut { Coconut }
import ../rules/friends { Reach }
import ../rules/islanders { IslanderId, population }
import ../rules/network { Network }

pub const trial_size = 1_000

pub data Errand { from: IslanderId, to: IslanderId }

// Nobody sends a coconut to themselves.
pub fn Errand.random(edit rng: Rng) -> Errand {
  from = rng.below(population)
  Errand { from, to: (from + rng.between(1, population - 1)) % population }
}

// `handovers` has a total for each reach, over the coconuts that arrived.
pub type Trial { sent: Int, arrived: Int, handovers: List<Int> }

pub fn Trial.run(network: Network, errands: [Errand]) -> Trial {
  var arrived = 0, handovers = List.filled(Reach.all.size, 0)
  for errand in errands {
    var coconut =
      Coconut(0, network.islander(errand.from), network.islander(errand.to), network.edition)
    while coconut.pass_on(network) {}
    if not coconut.has_arrived() { continue }
    arrived += 1
    for handover in coconut.handovers { handovers[Int(handover.reach)] += 1 }
  }

  Trial { sent: errands.size, arrived, handovers }
}

// It's rounded down, so that 100 means all of them.
pub fn Trial.percent_arrived(self) -> Int { @arrived * 100 / max(@sent, 1) }

// How many handovers of this reach an average delivery took.
pub fn Trial.average_by(self, reach: Reach) -> F64 {
  F64(@handovers[Int(reach)]) / F64(max(@arrived, 1))
}

pub fn Trial.average(self) -> F64 { F64(@handovers.sum()) / F64(max(@arrived, 1)) }
