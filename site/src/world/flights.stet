// Where a coconut is between two porches.
import shading { Vec2, saturate }
import ../rules/coconut { Coconut }
import ../rules/friends { Reach }
import ../rules/islanders { Islander }
import ../rules/post { Parcel, flight_ticks }
import ./land { point_of }

// The curve between two huts. It's the same whichever end it's drawn from, so a coconut flies along
// the line of its friendship.
pub data Arc { from: Vec2, to: Vec2 }

pub fn Arc.between(from: Islander, to: Islander) -> Arc {
  Arc { from: point_of(from.home), to: point_of(to.home) }
}

pub fn Arc.span(self) -> F32 { (@to - @from).length() }

// `progress` runs from 0 to 1. Arcs bow to the north, which looks like a throw.
pub fn Arc.point(self, progress: F32) -> Vec2 {
  chord = @to - @from
  eastward = if chord.x > 0 or (chord.x == 0 and chord.y > 0) { chord } else { chord * -1 }
  @from + chord * progress - eastward.perpendicular() * (0.6 * progress * (1 - progress))
}

pub data Flight { arc: Arc, reach: Reach, thrown_at: Int }

// The flight of a parcel's latest handover, unless it's waiting on a porch.
pub fn Flight.of(parcel: Parcel) -> Flight? {
  (thrown_at, handover) = (try parcel.thrown_at, try parcel.coconut.handovers.last())
  thrower = parcel.coconut.holder_after(parcel.coconut.handovers.size - 1)
  Flight { arc: Arc.between(thrower, handover.who), reach: handover.reach, thrown_at }
}

pub fn Flight.progress(self, now: Int) -> F32 {
  saturate(F32(now - @thrown_at) / F32(flight_ticks(@reach)))
}

pub fn porch_of(coconut: Coconut) -> Vec2 { point_of(coconut.holder().home) }

pub fn position_of(parcel: Parcel, now: Int) -> Vec2 {
  flight = Flight.of(parcel) else return porch_of(parcel.coconut)
  flight.arc.point(flight.progress(now))
}
