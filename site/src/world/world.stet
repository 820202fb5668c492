// An archipelago, its people and their post. Nothing here needs a page or a GPU.
import random { Rng }
import ../rules/post { Post }
import ./hut_index { HutIndex }
import ./land { Land }
import ./settlement { Settlement, settle }

pub type World {
  pub readonly seed: Int,
  pub readonly land: Land,
  pub readonly shoreline: F32,
  pub readonly huts: HutIndex,
  pub readonly post: Post,
  rng: Rng,
}

pub fn World.new(seed: Int) -> World {
  var rng = random.new(seed)
  land = Land(edit rng)
  Settlement { network, huts, shoreline } = settle(land, edit rng)
  World { seed, land, shoreline, huts, post: Post(network), rng }
}

pub fn World.tick(edit self) { _ = @post.tick() }
