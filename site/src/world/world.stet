// An archipelago, its people and their post. Nothing here needs a page or a GPU.
import random { Rng }
import ../rules/post { Post }
import ./hut_index { HutIndex }
import ./land { Land }
import ./mixtures { Recipe, sprinkle }
import ./settlement { Settlement, settle }
import ./traces { Traces }
import ./trial { Errand }

// Islanders paint new coconuts until this many are on the way.
const traffic = 300

// The post has been running for this long when the class arrives.
const head_start_ticks = 900

pub type World {
  pub readonly seed: Int,
  pub readonly land: Land,
  pub readonly shoreline: F32,
  pub readonly huts: HutIndex,
  pub readonly post: Post,
  pub readonly traces: Traces = Traces(),
  porch_limit: Int,
  rng: Rng,
}

pub fn World.new(seed: Int, porch_limit: Int = 20_000) -> World {
  var rng = random.new(seed)
  land = Land(edit rng)
  Settlement { network, huts, shoreline } = settle(land, edit rng)
  var post = Post(network)
  post.rewire((edit ties) => sprinkle(edit ties, huts, Recipe.a_few.mixture, edit rng))
  var world = World { seed, land, shoreline, huts, post, porch_limit, rng }
  for _ in 0..head_start_ticks { world.tick() }
  world
}

// Stranded coconuts are never cleared away, so a page that's left open has to stop painting them.
pub fn World.are_porches_full(self) -> Bool { @post.stranded.size >= @porch_limit }

pub fn World.tick(edit self) {
  if @post.traveling.size < traffic and not @are_porches_full() {
    errand = Errand.random(edit @rng)
    _ = @post.send(errand.from, errand.to)
  }

  arrivals = @post.tick()
  @traces.record(@post, arrivals)
}
