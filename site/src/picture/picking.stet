// Which coconut a click is meant for.
import shading { Vec2 }
import ../rules/post { Post }
import ../world/flights { porch_of, position_of }

// The number of the coconut that's nearest a point, if there's one within `meters` of it.
pub fn coconut_near(post: Post, point: Vec2, meters: F32) -> Int? {
  spots = post.traveling.map(parcel => (parcel.coconut.number, position_of(parcel, post.now)))
    + post.stranded.map(coconut => (coconut.number, porch_of(coconut)))
  var nearest: Int? = none, least = meters
  for (number, spot) in spots {
    if (spot - point).length() < least { (nearest, least) = (number, (spot - point).length()) }
  }

  nearest
}
