// Islanders of the first islands, whom many tests come back to.
import shading { Vec2 }
import ../rules/islanders { IslanderId }
import ./land { point_of }
import ./world { World }

// Kala lives well inland, near the middle of the first view.
pub const kala = 0

// When the class arrives, five coconuts are stranded on Kinimu's porch, and one on Fanohi's.
pub const kinimu = 9_807
pub const fanohi = 9_588

pub fn home_of(world: World, id: IslanderId) -> Vec2 { point_of(world.post.network.homes[id]) }
