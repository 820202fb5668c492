// The faint web of friendships, and the bright trails that coconuts leave along it.
import shading { sqrt }
import ../rules/friends { Reach }
import ../rules/network { Friendship }
import ../rules/post { flight_ticks }
import ../world/flights { Arc, Flight }
import ../world/mixtures { Mixture }
import ../world/traces { Cheer, cheer_ticks, trail_ticks }
import ./lines { Line }
import ./palette
import ./rings { Ring }
import ./scene { Scene }

// Long lines cover far more of the map, so they're crowded sooner and their trails fade faster.
table style(reach: Reach) -> Style {
  :neighbor => Style { crowd: 1, fading: 1.5, width: 1.2, opacity: 0.45 }
  :short    => Style { crowd: 1_500, fading: 1, width: 1.8, opacity: 1 }
  :middling => Style { crowd: 110, fading: 1.7, width: 1.8, opacity: 1 }
  :enormous => Style { crowd: 32, fading: 2, width: 1.8, opacity: 1 }
}

data Style { crowd: F32, fading: F32, width: F32, opacity: F32 }

// The more friendships there are of a reach, the fainter each is, so the islands always show.
pub fn web(friendships: [Friendship]) -> List<Line> {
  mixture = Mixture.of(friendships)
  friendships.map(tie => {
    opacity = 0.3 / (1 + F32(mixture.count(tie.reach)) / style(tie.reach).crowd).pow(0.8)
    Line { arc: Arc.between(tie.from, tie.to), color: palette.of(tie.reach), width: 0.8, opacity }
  })
}

pub fn trail(flight: Flight, now: Int, scene: Scene) -> Line {
  Style { fading, width, opacity, .. } = style(flight.reach)
  since_throw = now - flight.thrown_at
  since_landing = max(since_throw - flight_ticks(flight.reach), 0)
  Line {
    arc: flight.arc,
    color: palette.of(flight.reach),
    width: width + scene.closeness() * 1.5,
    opacity,
    drawn: flight.progress(now),
    tail: 1 - F32(since_throw) * fading / trail_ticks,
    head: 1 - F32(since_landing) * fading / trail_ticks,
  }
}

// A ripple spreads from the porch where a coconut was delivered.
pub fn ripple(cheer: Cheer, now: Int, scene: Scene) -> Ring {
  age = F32(now - cheer.since) / cheer_ticks
  Ring {
    center: cheer.at,
    radius: (scene.pixel * 9 + 50) * sqrt(age),
    color: palette.delivered,
    opacity: (1 - age).powi(2),
    fill: (1 - age).powi(5) * 0.7,
  }
}
