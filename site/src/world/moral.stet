// The sentence that closes a coconut's story.
import ../rules/chains { gets_closer, is_chain }
import ../rules/islanders { IslanderId, gap }
import ../rules/network { Network }
import ./journey { Journey }

pub type Moral =
  | ties_changed
  | hopeless
  | unbeatable
  | detours(Int)
  | sidestep
  | direct
  | needs_a_map

pub fn Moral.text(self) -> Text {
  match self {
    :ties_changed => "Friendships changed after it set out. The shortest chain uses only the ties that were there the whole time."
    :hopeless => "Even with a map, nobody could have delivered this one."
    :unbeatable => "Nobody with a map could have done better."
    :detours(count) => "The shortest chain has {count.with_noun("step", "steps")} away from the address, which no islander would take."
    :sidestep => "The shortest chain has a step that gets no closer to the address, which no islander would take."
    :direct => "The sender knows the addressee, so it takes no map."
    :needs_a_map => "The shortest chain gets closer at every step too, but it takes a map to be sure of finding it."
  }
}

// What each sentence says of a journey.
spec fn is_true_of(moral: Moral, journey: Journey) -> Bool {
  (chain, address) = (journey.shortest else [], journey.coconut.addressee.home)
  match moral {
    :ties_changed => journey.have_ties_changed()
    :hopeless => journey.shortest is none
    :unbeatable =>
      journey.standing == :delivered and journey.coconut.handovers.size + 1 == chain.size
    :detours(count) => count > 0
      and count == range_list(1, chain.size)
        .count(k => gap(chain[k].home, address) > gap(chain[k - 1].home, address))
    :sidestep => any k in 1..chain.size {
      gap(chain[k].home, address) == gap(chain[k - 1].home, address)
    }
    :direct => journey.shortest is not none and chain.size <= 2
    :needs_a_map => chain.size > 2 and every k in 1..chain.size {
      gap(chain[k].home, address) < gap(chain[k - 1].home, address)
    }
  }
}

pub fn Moral.of(journey: Journey) -> Moral {
  claim is_true_of(result, journey)

  // The other sentences speak of "a map", so they're only said if there has been just one.
  claim (result == :ties_changed) == journey.have_ties_changed()
  claim if is_true_of(:unbeatable, journey) { result is :unbeatable | :ties_changed }

  if journey.have_ties_changed() { return :ties_changed }
  chain = journey.shortest else return :hopeless
  if journey.standing == :delivered and journey.coconut.handovers.size == chain.size - 1 {
    return :unbeatable
  }

  if chain.size <= 2 { return :direct }

  address = journey.coconut.addressee.home
  var detours = 0, has_sidestep = false
  for k in 1..chain.size {
    (before, after) = (gap(chain[k - 1].home, address), gap(chain[k].home, address))
    if after > before { detours += 1 }
    if after == before { has_sidestep = true }
  }

  if detours > 0 { :detours(detours) } else if has_sidestep { :sidestep } else { :needs_a_map }
}

// A student who traces any route on the map can't show that either "nobody could" was wrong.
pub proof fn no_route_refutes_it(journey: Journey, network: Network, route: List<IslanderId>) {
  require journey.has_right_chain(network)
  require is_chain(
    network, network.edition, route, journey.coconut.sender.id, journey.coconut.addressee.id,
  )
  claim Moral.of(journey) != :hopeless
  claim if Moral.of(journey) == :unbeatable { journey.coconut.handovers.size <= route.size - 1 }
}

// A step that gets no closer is only blamed if every route without one is longer.
pub proof fn no_step_is_blamed_needlessly(
  journey: Journey,
  network: Network,
  route: List<IslanderId>,
) {
  require journey.has_right_chain(network)
  require journey.coconut.addressee.home == network.homes[journey.coconut.addressee.id]
  require is_chain(
    network, network.edition, route, journey.coconut.sender.id, journey.coconut.addressee.id,
  )
  require gets_closer(network, route, journey.coconut.addressee.home)
  claim if Moral.of(journey) is :detours(_) | :sidestep {
    journey.shortest is some(chain) and chain.size < route.size
  }
}

// Post.send stamps a coconut with the edition, and Post.rewire raises that just when a tie changes.
pub proof fn changes_are_reported(journey: Journey, network: Network) {
  require journey.has_right_chain(network)
  claim (Moral.of(journey) == :ties_changed) == (network.edition != journey.coconut.edition)
}
