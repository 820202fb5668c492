// The page's state, and every way in which it can change.
import shading { Vec2 }
import extra/gestures { Motion }
import ./viewport { Viewport }
import ./world/world { World }

// Everyone in a class starts on the same islands.
pub const first_seed = 1

pub var world = World(first_seed)
pub var viewport = Viewport.around(@world.post.network.homes)

pub fn tick() { @world.tick() }

pub fn resize(size: Vec2) { @viewport.resize(size) }

pub fn move_view(motion: Motion) { @viewport.follow(motion) }
