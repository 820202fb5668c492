// What happened in the last few seconds, which is kept only so that it can be seen.
import shading { Vec2 }
import ../rules/coconut { Coconut }
import ../rules/post { Post, flight_ticks }
import ./flights { Flight, porch_of }

// Each point of a trail lasts this long after the coconut has passed it.
pub const trail_ticks = 260
pub const cheer_ticks = 50

// A coconut was delivered to this porch.
pub data Cheer { at: Vec2, since: Int }

pub type Traces { pub readonly flights: List<Flight> = [], pub readonly cheers: List<Cheer> = [] }

pub fn Traces.new() -> Traces { Traces {} }

// Call this after each tick of the post.
pub fn Traces.record(edit self, post: Post, arrivals: [Coconut]) {
  @flights.retain(flight => post.now < flight.thrown_at + flight_ticks(flight.reach) + trail_ticks)
  for parcel in post.traveling {
    if parcel.thrown_at == post.now and Flight.of(parcel) is some(flight) { @flights.push(flight) }
  }

  @cheers.retain(cheer => post.now < cheer.since + cheer_ticks)
  for coconut in arrivals {
    @cheers.push(Cheer { at: porch_of(coconut), since: post.now })
  }
}
