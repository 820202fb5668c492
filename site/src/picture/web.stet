// The faint web of friendships. A new one flashes before it joins the rest.
import gpu
import graphics { RenderPass }
import shading { saturate }
import ../rules/friends { Reach }
import ../rules/network { Friendship, Network }
import ../world/flights { Arc }
import ../world/mixtures { Mixture }
import ./lines { Line }
import ./palette
import ./scene { Scene }

const flash_seconds: F32 = 1.2

// A recipe makes thousands of friendships at once, and they'd be a glare if they all flashed.
const most_flashes_at_once = 120

data Flash { tie: Friendship, seconds: F32 = 0 }

// `edition` is the network's when the lines were made.
pub type Web { lines: gpu.Buffer<Line>, flashes: List<Flash> = [], edition: Int }

pub fn Web.new(network: Network) -> Web {
  Web { lines: weave(network.friendships()), edition: network.edition }
}

// Flashes fade in real `seconds`, so that brushing shows while the post is paused.
pub fn Web.catch_up(edit self, network: Network, seconds: F32) {
  for edit flash in @flashes { flash.seconds += seconds }
  @flashes.retain(flash => flash.seconds < flash_seconds)
  if @edition == network.edition { return }

  friendships = network.friendships()
  newcomers = friendships.filter(tie => tie.since > @edition)
  stride = newcomers.size / most_flashes_at_once + 1
  for k in 0..newcomers.size by stride { @flashes.push(Flash { tie: newcomers[k] }) }
  (@lines, @edition) = (weave(friendships), network.edition)
}

// How many friendships of a reach make the map look crowded.
table crowd(reach: Reach) -> F32 {
  :neighbor or :short => 700
  :middling           => 110
  :enormous           => 32
}

// The more friendships there are of a reach, the fainter each is, so the islands always show.
fn weave(friendships: [Friendship]) -> gpu.Buffer<Line> {
  mixture = Mixture.of(friendships)
  gpu.Buffer.of(friendships.map(tie => {
    crowding = F32(mixture.count(tie.reach)) / crowd(tie.reach)
    Line { ..line_of(tie), width: 0.8, opacity: 0.3 / (1 + crowding).pow(0.8) }
  }))
}

fn line_of(tie: Friendship) -> Line {
  Line { arc: Arc.between(tie.from, tie.to), color: palette.of(tie.reach), width: 1.3 }
}

fn Flash.line(self) -> Line {
  age = @seconds / flash_seconds
  Line { ..line_of(@tie), opacity: (1 - age).powi(2) * saturate(age * 12) }
}

pub fn Web.draw(self, edit pass: RenderPass, scene: Scene) {
  lines.draw(edit pass, scene, @lines)
  lines.draw(edit pass, scene, gpu.Buffer.of(@flashes.map(flash => flash.line())))
}
