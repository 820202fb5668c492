// Small networks for tests, whose journeys can be worked out by hand.
import ./islanders { IslanderId, Place, population }
import ./network { Network }

// The huts are in a square grid, 100 m apart. Islander 305 is in row 3 and column 5.
pub fn strangers() -> Network {
  Network.new(List.filled_by(population, id => Place { x: id % 100 * 100, y: id / 100 * 100 }))
}

// The islanders from 0 to `last` are in one row, and each knows the next.
pub fn street(last: IslanderId) -> Network {
  var network = strangers()
  for id in 0..last { network.make_neighbors(id, id + 1) }
  network
}

// One of 16 islanders who live in a square. They're few enough that generated ties often join up.
pub data Villager { row: Side, column: Side }
pub type Side = Int where 0 <= it < 4

pub fn Villager.id(self) -> IslanderId { @row * 100 + @column }
