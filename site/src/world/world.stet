// An archipelago, its people and their post. Nothing here needs a page or a GPU.
import random { Rng }
import ../rules/friends { Reach }
import ../rules/network { Patch }
import ../rules/post { Post }
import ./hut_index { HutIndex }
import ./land { Land }
import ./mixtures { Mixture, Recipe, make_friend, sprinkle }
import ./settlement { Settlement, settle }
import ./traces { Traces }
import ./trial { Errand }

// Islanders paint new coconuts until this many are on the way.
const traffic = 300

// The post has been running for this long when the class arrives.
const head_start_ticks = 900

const friendships_per_dab = 5

// Many more than this would be slow to draw.
const most_friendships = 12_000

pub type World {
  pub readonly seed: Int,
  pub readonly land: Land,
  pub readonly shoreline: F32,
  pub readonly huts: HutIndex,
  pub readonly post: Post,
  pub readonly traces: Traces = Traces(),
  pub readonly mixture: Mixture = Recipe.a_few.mixture,
  porch_limit: Int,
  rng: Rng,
}

pub fn World.new(seed: Int, porch_limit: Int = 20_000) -> World {
  var rng = random.new(seed)
  land = Land(edit rng)
  Settlement { network, huts, shoreline } = settle(land, edit rng)
  var post = Post(network)
  post.rewire((edit ties) => sprinkle(edit ties, huts, Recipe.a_few.mixture, edit rng))
  var world = World { seed, land, shoreline, huts, post, porch_limit, rng }
  for _ in 0..head_start_ticks { world.tick() }
  world
}

// Stranded coconuts are never cleared away, so a page that's left open has to stop painting them.
pub fn World.are_porches_full(self) -> Bool { @post.stranded.size >= @porch_limit }

pub fn World.tick(edit self) {
  if @post.traveling.size < traffic and not @are_porches_full() {
    errand = Errand.random(edit @rng)
    _ = @post.send(errand.from, errand.to)
  }

  arrivals = @post.tick()
  @traces.record(@post, arrivals)
}

pub fn World.is_web_full(self) -> Bool { @mixture.total() >= most_friendships }

// One dab of a brush. People who have coconuts stuck on their porches are the keenest to make
// friends, so they get half of the chances.
pub fn World.befriend(edit self, patch: Patch, reach: Reach) {
  residents = @huts.within(patch)
  stuck =
    @post.stranded.map(coconut => coconut.holder()).filter(holder => patch.covers(holder.home))
  @post.rewire((edit network) => {
    for _ in 0..min(friendships_per_dab, most_friendships - @mixture.total()) {
      is_for_stuck = not stuck.is_empty() and @rng.chance(0.5)
      islander = @rng.choice(if is_for_stuck { stuck } else { residents }) else return
      _ = make_friend(edit network, @huts, islander, reach, edit @rng)
    }
  })

  @recount()
}

pub fn World.erase(edit self, patch: Patch) {
  @post.rewire((edit network) => network.end_friendships(patch))
  @recount()
}

fn World.recount(edit self) { @mixture = Mixture.of(@post.network.friendships()) }
