// Mixtures of friendships, and how islanders find a friend at a given reach.
import math { tau }
import random { Rng }
import shading { direction }
import ../rules/friends { Reach, longest_middling, longest_short, reach_between }
import ../rules/islanders { Islander, population }
import ../rules/network {
  Friendship, Network, Patch, gains, keeps_neighbors, marks_change, only_adds,
}
import ./hut_index { HutIndex }
import ./land { place_at, point_of }

pub const friendship_reaches: List<Reach> = [:short, :middling, :enormous]

// How many friendships there are of each reach.
pub data Amounts { short: Int = 0, middling: Int = 0, enormous: Int = 0 }

pub fn Amounts.of(friendships: [Friendship]) -> Amounts {
  Amounts {
    short: friendships.count(tie => tie.reach == :short),
    middling: friendships.count(tie => tie.reach == :middling),
    enormous: friendships.count(tie => tie.reach == :enormous),
  }
}

pub fn Amounts.total(self) -> Int { @short + @middling + @enormous }

pub fn Amounts.count(self, reach: Reach) -> Int {
  match reach {
    :neighbor => 0
    :short => @short
    :middling => @middling
    :enormous => @enormous
  }
}

// Whether the network has just this many friendships of each reach.
pub spec fn Amounts.describes(self, network: Network) -> Bool {
  @short == network.tally(:short)
    and @middling == network.tally(:middling)
    and @enormous == network.tally(:enormous)
}

// A race has room for `limit` friendships. Many more than Open's would be slow to draw.
pub table Race | limit: Int {
  open         | 12_000
  of_100       | 100
  of_300       | 300
  of_1000      | 1_000
  of_3000      | 3_000
  of_10000     | 10_000
}

pub fn Race.label(self) -> Text {
  if self == :open { "Open" } else { @limit.with_commas() }
}

// Ready-made mixtures.
pub table Recipe | title: Str {
  neighbors_only | "Neighbors only"
  a_few          | "A few of each"
  all_short      | "All short"
  all_middling   | "All middling"
  all_enormous   | "All enormous"
  even_blend     | "Even blend"
}

// The last four have as many friendships as each other, for a fair race.
pub fn Recipe.amounts(self, race: Race) -> Amounts {
  claim result.short >= 0 and result.middling >= 0 and result.enormous >= 0
  claim if self is not :neighbors_only | :a_few {
    result.total() == if race == :open { 3_000 } else { race.limit }
  }

  size = if race == :open { 3_000 } else { race.limit }
  match self {
    :neighbors_only => Amounts {}
    :a_few => Amounts { short: 50, middling: 50, enormous: 50 }
    :all_short => Amounts { short: size }
    :all_middling => Amounts { middling: size }
    :all_enormous => Amounts { enormous: size }
    :even_blend => Amounts { short: size - size / 3 * 2, middling: size / 3, enormous: size / 3 }
  }
}

pub fn Recipe.fits(self, race: Race) -> Bool {
  claim result == not (self == :a_few and race == :of_100)

  @amounts(race).total() <= race.limit
}

// Adds this many friendships, among islanders who are picked at random.
pub fn sprinkle(edit network: Network, huts: HutIndex, amounts: Amounts, edit rng: Rng) {
  require amounts.short >= 0 and amounts.middling >= 0 and amounts.enormous >= 0
  claim keeps_neighbors(old network, network)
  claim every reach: Reach {
    network.tally(reach) == (old network).tally(reach) + amounts.count(reach)
  }

  for done, reach in friendship_reaches {
    invariant every kind: Reach {
      network.tally(kind)
        == (old network).tally(kind)
          + if friendship_reaches[..done].has(kind) { amounts.count(kind) } else { 0 }
    }

    spec before = network
    var missing = amounts.count(reach)
    while missing > 0 {
      invariant missing >= 0 and gains(before, network, amounts.count(reach) - missing, reach)

      islander = network.islander(rng.below(population))
      if make_friend(edit network, huts, islander, reach, edit rng) { missing -= 1 }
    }
  }
}

// Gives an islander one new friend. Returns false if every place that it tried was open sea or the
// home of someone they know.
pub fn make_friend(
  edit network: Network,
  huts: HutIndex,
  islander: Islander,
  reach: Reach,
  edit rng: Rng,
) -> Bool {
  claim only_adds(old network, network) and keeps_neighbors(old network, network)
  claim gains(old network, network, if result { 1 } else { 0 }, reach)
  claim marks_change(old network, network) and network.homes == old network.homes

  (nearest, farthest) = span(reach)
  for _ in 0..30 {
    invariant gains(old network, network, 0, reach)

    // Each doubling of the distance is as likely as the next, as in Kleinberg's model.
    (turn, stretch) = rng.float32_pair()
    spot =
      point_of(islander.home) + direction(turn * tau) * nearest * (farthest / nearest).pow(stretch)
    other = huts.nearest(Patch { center: place_at(spot), radius: 120 }) else continue
    if reach_between(network.homes[islander.id], network.homes[other.id]) == reach
        and network.befriend(islander.id, other.id) {
      return true
    }
  }

  false
}

// How many meters away a friend of this reach is looked for.
table span(reach: Reach) -> (F32, F32) {
  :neighbor or :short => (300, longest_short)
  :middling           => (longest_short, longest_middling)
  :enormous           => (longest_middling, 18_000)
}
