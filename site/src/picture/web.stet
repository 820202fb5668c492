// The faint web of friendships. A new one flashes before it joins the rest.
import gpu
import graphics { RenderPass }
import shading { saturate }
import ../rules/islanders { meters_between }
import ../rules/network { Friendship, Network }
import ../world/flights { Arc }
import ./lines { Line }
import ./palette
import ./scene { Scene }

// The map looks crowded once the friendships' lengths add up to this.
const crowded_meters = 700_000.0

const flash_seconds: F32 = 1.2

// A recipe makes thousands of friendships at once, and they'd be a glare if they all flashed.
const most_flashes_at_once = 120

data Flash { tie: Friendship, seconds: F32 = 0 }

// `edition` is the network's when the lines were made.
pub type Web { lines: gpu.Buffer<Line>, flashes: List<Flash> = [], edition: Int }

pub fn Web.new(network: Network) -> Web {
  Web { lines: weave(network.friendships()), edition: network.edition }
}

// Flashes fade in real `seconds`, so that brushing shows while the post is paused.
pub fn Web.catch_up(edit self, network: Network, seconds: F32) {
  for edit flash in @flashes { flash.seconds += seconds }
  @flashes.retain(flash => flash.seconds < flash_seconds)
  if @edition == network.edition { return }

  friendships = network.friendships()
  newcomers = friendships.filter(tie => tie.since > @edition)
  stride = newcomers.size / most_flashes_at_once + 1
  for k in 0..newcomers.size by stride { @flashes.push(Flash { tie: newcomers[k] }) }
  (@lines, @edition) = (weave(friendships), network.edition)
}

// When there are many friendships, only their ends show, or they'd hide the islands in a haze.
fn weave(friendships: [Friendship]) -> gpu.Buffer<Line> {
  var meters = 0.0
  for tie in friendships { meters += meters_between(tie.from.home, tie.to.home) }
  waist = 0.8 / (1 + F32(meters / crowded_meters).pow(1.5))
  gpu.Buffer.of(friendships.map(tie => Line { ..line_of(tie), width: 0.8, opacity: 0.35, waist }))
}

fn line_of(tie: Friendship) -> Line {
  Line { arc: Arc.between(tie.from, tie.to), color: palette.of(tie.reach), width: 1.3 }
}

fn Flash.line(self) -> Line {
  age = @seconds / flash_seconds
  Line { ..line_of(@tie), opacity: (1 - age).powi(2) * saturate(age * 12) }
}

pub fn Web.draw(self, edit pass: RenderPass, scene: Scene) {
  lines.draw(edit pass, scene, @lines, opacity: 1 - scene.night * 0.65)
  lines.draw(edit pass, scene, gpu.Buffer.of(@flashes.map(flash => flash.line())))
}
