// Who the islanders are, and where they live. Places are in whole meters, so "closer" is exact.

pub const population = 10_000

pub type IslanderId = Int where 0 <= it < population

// The sea goes on well past the map, since a student can point at any of it.
pub const horizon = 100_000

pub type Meters = Int where -horizon <= it <= horizon

// x runs east and y runs south.
pub data Place { x: Meters, y: Meters }
pub data Islander { id: IslanderId, home: Place }

// Everyone's home, by id.
pub type Homes = List<Place> where it.size == population

// The square of the distance, which puts places in the same order as the distance does.
pub fn gap(a: Place, b: Place) -> Int {
  claim result == (a.x - b.x) * (a.x - b.x) + (a.y - b.y) * (a.y - b.y)
  claim result >= 0
  claim (result == 0) == (a == b)

  (east, south) = (b.x - a.x, b.y - a.y)
  east * east + south * south
}

pub fn meters_between(a: Place, b: Place) -> F64 { F64(gap(a, b)).sqrt() }

expect meters_between(Place { x: 400, y: 100 }, Place { x: 100, y: 500 }) == 500.0
