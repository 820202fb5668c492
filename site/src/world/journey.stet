// The coconut that a student is following, beside the shortest chain that it could have taken.
import shading { Vec2 }
import ../rules/chains { gets_closer, is_chain, shortest_chain }
import ../rules/coconut { Coconut }
import ../rules/islanders { Islander, IslanderId }
import ../rules/network { Network }
import ../rules/post { Post, numbers_are_unique }
import ./flights { Flight, porch_of }

pub type Standing = traveling | stranded | delivered

// `shortest` uses only ties that lasted from when the coconut set out until `edition`.
pub type Journey {
  pub readonly coconut: Coconut,
  pub readonly standing: Standing = :traveling,
  pub readonly flight: Flight? = none,
  pub readonly shortest: List<Islander>?,
  edition: Int,
}

// Whether `chain` is a shortest one among the ties that have lasted since `edition`, or is none
// because there isn't any. It gets closer at every step if any that's as short does.
pub spec fn is_shortest(
  chain: List<Islander>?,
  network: Network,
  edition: Int,
  from: IslanderId,
  to: IslanderId,
) -> Bool {
  opaque
  is_real = if chain is some(stops) {
    is_chain(network, edition, stops.map(stop => stop.id), from, to)
      and every stop in stops { stop.home == network.homes[stop.id] }
  } else {
    true
  }

  is_real and every other: List<IslanderId> {
    if is_chain(network, edition, other, from, to) {
      chain is some(stops)
        and stops.size <= other.size
        and (stops.size < other.size
          or not gets_closer(network, other, network.homes[to])
          or gets_closer(network, stops.map(stop => stop.id), network.homes[to]))
    }
  }
}

pub spec fn Journey.has_right_chain(self, network: Network) -> Bool {
  @edition == network.edition
    and is_shortest(@shortest, network, @coconut.edition, @coconut.sender.id, @coconut.addressee.id)
}

// Whether the story is true of the post as it is now.
pub spec fn Journey.agrees_with(self, post: Post) -> Bool {
  match @standing {
    :traveling => @has_right_chain(post.network)
      and any parcel in post.traveling { parcel.coconut == @coconut }
    :stranded => @has_right_chain(post.network) and post.stranded.has(@coconut)
    :delivered => @coconut.holder() == @coconut.addressee
  }
}

// What holds as long as the story has missed no change to the post but the latest.
pub spec fn Journey.can_catch_up(self, post: Post, arrivals: [Coconut]) -> Bool {
  if @standing == :delivered { return @agrees_with(post) }

  (@edition != post.network.edition or @has_right_chain(post.network))
    and (post.still_has(@coconut) or arrivals.has(@coconut))
    and every arrival in arrivals {
      if arrival.number == @coconut.number {
        arrival == @coconut
          and arrival.holder() == arrival.addressee
          and post.has_let_go(arrival.number)
      }
    }
}

// It's none if there's no such coconut, or it has been delivered.
pub fn Journey.of(post: Post, number: Int) -> Journey? {
  claim (result is none) == (post.find(number) is none)
  claim if result is some(found) {
    found.coconut.number == number and found.standing != :delivered and found.agrees_with(post)
  }

  coconut = try post.find(number)
  var journey = Journey {
    coconut,
    shortest: shortest_for(coconut, post.network),
    edition: post.network.edition,
  }

  journey.catch_up(post, [])
  journey
}

fn shortest_for(coconut: Coconut, network: Network) -> List<Islander>? {
  claim is_shortest(result, network, coconut.edition, coconut.sender.id, coconut.addressee.id)

  chain = try shortest_chain(network, coconut.edition, coconut.sender.id, coconut.addressee.id)
  chain.map(id => network.islander(id))
}

// Call this after each change to the post.
pub fn Journey.catch_up(edit self, post: Post, arrivals: [Coconut]) {
  proved require @can_catch_up(post, arrivals)
  claim @agrees_with(post) and @coconut.has_label_of(old @coconut)

  // The chain is kept right until the coconut is delivered, and then the record is final.
  claim if old @standing == :delivered {
    identical(self, old self)
  } else {
    @has_right_chain(post.network) and (@standing != :delivered or arrivals.has(@coconut))
  }

  if @standing == :delivered { return }
  prove every parcel in post.traveling {
    if parcel.coconut.number == @coconut.number { parcel.coconut.has_label_of(@coconut) }
  } by {
    numbers_are_unique(post)
  }

  if @edition != post.network.edition {
    (@shortest, @edition) = (shortest_for(@coconut, post.network), post.network.edition)
  }

  number = @coconut.number
  if post.traveling.first_where(parcel => parcel.coconut.number == number) is some(parcel) {
    (@coconut, @standing, @flight) = (parcel.coconut, :traveling, Flight.of(parcel))
  } else {
    is_delivered = arrivals.any(coconut => coconut.number == number)
    (@standing, @flight) = (if is_delivered { :delivered } else { :stranded }, none)
  }
}

pub fn Journey.have_ties_changed(self) -> Bool { @edition != @coconut.edition }

// Everyone who has held it, from the sender on.
pub fn Journey.holders(self) -> List<Islander> {
  List.filled_by(@coconut.handovers.size + 1, count => @coconut.holder_after(count))
}

pub fn Journey.position(self, now: Int) -> Vec2 {
  flight = @flight else return porch_of(@coconut)
  flight.arc.point(flight.progress(now))
}
