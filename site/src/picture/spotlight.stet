// Dims the world, and draws the followed coconut's journey and shortest chain over it.
import gpu
import graphics { RenderPass }
import shading { Rgb, fract, rgb, white }
import ../rules/islanders { Islander, meters_between }
import ../rules/network { Network }
import ../rules/post { Post }
import ../world/flights { Arc }
import ../world/journey { Journey }
import ../world/land { point_of }
import ./coconuts { Nut }
import ./lines { Line }
import ./palette
import ./rings { Ring }
import ./scene { Scene }

const veil = rgb(0.25, 0.38, 0.52)

pub fn draw(edit pass: RenderPass, scene: Scene, post: Post, journey: Journey) {
  pass.fill_with_alpha(:multiply, _ => veil.mix(white, scene.night * 0.35).opaque())
  rings.draw(edit pass, scene, address_marks(scene, journey))

  chain = journey.shortest else []
  var strokes = chain_lines(chain) + journey_lines(journey, post.now)
  if journey.standing == :stranded {
    strokes.append(acquaintances(post.network, journey.coconut.holder()))
  }

  lines.draw(edit pass, scene, gpu.Buffer.of(strokes), pieces: 48)

  var stops = chain.map(islander => dot(scene, islander, 2.6, palette.shortest))
  stops.push(dot(scene, journey.coconut.sender, 5, white))
  rings.draw(edit pass, scene, stops)

  nut = gpu.Buffer.of([nut_of(journey, scene, post.now)])
  if journey.standing == :stranded { coconuts.draw_alarms(edit pass, scene, nut) }
  coconuts.draw(edit pass, scene, nut)
}

// The followed coconut is drawn large, at the end of its trail.
pub fn nut_of(journey: Journey, scene: Scene, now: Int) -> Nut {
  Nut {
    ..Nut.resting(journey.coconut),
    at: journey.position(now),
    size: 2.5 - scene.closeness(),
    shadow: 0,
  }
}

fn dot(scene: Scene, islander: Islander, pixels: F32, color: Rgb) -> Ring {
  Ring { center: point_of(islander.home), radius: pixels * scene.pixel, color, fill: 1 }
}

// A beacon on the address, and the circle that the next holder has to live inside.
fn address_marks(scene: Scene, journey: Journey) -> List<Ring> {
  address = journey.coconut.addressee.home
  (center, color, pulse) = (point_of(address), palette.delivered, fract(scene.seconds * 0.8))
  left = F32(meters_between(journey.coconut.holder().home, address))
  [
    Ring { center, radius: left, color, width: 1, opacity: 0.4, fill: 0.006 },
    Ring { center, radius: 11 * scene.pixel, color, width: 2.5 },
    Ring { center, radius: (11 + pulse * 16) * scene.pixel, color, opacity: (1 - pulse).powi(2) },
  ]
}

// The chain is wider than the journey, so that it still shows where the two share a tie.
fn chain_lines(chain: [Islander]) -> List<Line> {
  List.filled_by(max(chain.size - 1, 0), k => Line {
    arc: Arc.between(chain[k], chain[k + 1]),
    color: palette.shortest,
    width: 5,
    opacity: 0.6,
  })
}

fn journey_lines(journey: Journey, now: Int) -> List<Line> {
  var strokes = List<Line>()
  for k, handover in journey.coconut.handovers {
    arc = Arc.between(journey.coconut.holder_after(k), handover.who)
    strokes.push(Line { arc, color: palette.of(handover.reach), width: 2.6 })
  }

  if journey.flight is some(flight) { strokes[strokes.size - 1].drawn = flight.progress(now) }
  strokes
}

// A line to everyone whom this islander knows.
pub fn acquaintances(network: Network, islander: Islander) -> List<Line> {
  network.books[islander.id].map(friend => Line {
    arc: Arc.between(islander, friend.who),
    color: palette.of(friend.reach),
    width: 1.4,
    tail: 0.6,
  })
}
