// The coconut that a student is following, beside the shortest chain that it could have taken.
import shading { Vec2 }
import ../rules/chains { shortest_chain }
import ../rules/coconut { Coconut }
import ../rules/islanders { Islander }
import ../rules/network { Network }
import ../rules/post { Post }
import ./flights { Flight, porch_of }

pub type Standing = traveling | stranded | delivered

// `shortest` uses only ties that lasted from when the coconut set out until `edition`.
pub type Journey {
  pub readonly coconut: Coconut,
  pub readonly standing: Standing = :traveling,
  pub readonly flight: Flight? = none,
  pub readonly shortest: List<Islander>?,
  edition: Int,
}

// It's none if there's no such coconut, or it has been delivered.
pub fn Journey.of(post: Post, number: Int) -> Journey? {
  coconut = try post.find(number)
  var journey = Journey {
    coconut,
    shortest: shortest_for(coconut, post.network),
    edition: post.network.edition,
  }

  journey.catch_up(post, [])
  journey
}

fn shortest_for(coconut: Coconut, network: Network) -> List<Islander>? {
  chain = try shortest_chain(network, coconut.edition, coconut.sender.id, coconut.addressee.id)
  chain.map(id => network.islander(id))
}

// Call this after each change to the post. Once the coconut is delivered, the record is final.
pub fn Journey.catch_up(edit self, post: Post, arrivals: [Coconut]) {
  if @standing == :delivered { return }
  if @edition != post.network.edition {
    (@shortest, @edition) = (shortest_for(@coconut, post.network), post.network.edition)
  }

  number = @coconut.number
  if post.traveling.first_where(parcel => parcel.coconut.number == number) is some(parcel) {
    (@coconut, @standing, @flight) = (parcel.coconut, :traveling, Flight.of(parcel))
  } else {
    is_delivered = arrivals.any(coconut => coconut.number == number)
    (@standing, @flight) = (if is_delivered { :delivered } else { :stranded }, none)
  }
}

pub fn Journey.have_ties_changed(self) -> Bool { @edition != @coconut.edition }

// Everyone who has held it, from the sender on.
pub fn Journey.holders(self) -> List<Islander> {
  List.filled_by(@coconut.handovers.size + 1, count => @coconut.holder_after(count))
}

pub fn Journey.position(self, now: Int) -> Vec2 {
  flight = @flight else return porch_of(@coconut)
  flight.arc.point(flight.progress(now))
}
