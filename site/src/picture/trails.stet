// The trails that coconuts leave, and the ripples where they arrive.
import shading { sqrt }
import ../rules/friends { Reach }
import ../rules/post { flight_ticks }
import ../world/flights { Flight }
import ../world/traces { Cheer, cheer_ticks, trail_ticks }
import ./lines { Line }
import ./palette
import ./rings { Ring }
import ./scene { Scene }

// Long trails cover far more of the map, so they fade faster.
table style(reach: Reach) -> Style {
  :neighbor => Style { fading: 1.5, width: 1.2, opacity: 0.45 }
  :short    => Style { fading: 1, width: 1.8, opacity: 1 }
  :middling => Style { fading: 2.1, width: 1.6, opacity: 1 }
  :enormous => Style { fading: 2.5, width: 1.6, opacity: 1 }
}

data Style { fading: F32, width: F32, opacity: F32 }

pub fn trail(flight: Flight, now: Int, scene: Scene) -> Line {
  Style { fading, width, opacity, .. } = style(flight.reach)
  since_throw = now - flight.thrown_at
  since_landing = max(since_throw - flight_ticks(flight.reach), 0)
  Line {
    arc: flight.arc,
    color: palette.of(flight.reach),
    width: width + scene.closeness() * 1.5,
    opacity,
    drawn: flight.progress(now),
    tail: 1 - F32(since_throw) * fading / trail_ticks,
    head: 1 - F32(since_landing) * fading / trail_ticks,
  }
}

// A ripple spreads from the porch where a coconut was delivered.
pub fn ripple(cheer: Cheer, now: Int, scene: Scene) -> Ring {
  age = F32(now - cheer.since) / cheer_ticks
  Ring {
    center: cheer.at,
    radius: (scene.pixel * 9 + 50) * sqrt(age),
    color: palette.delivered,
    opacity: (1 - age).powi(2),
    fill: (1 - age).powi(5) * 0.7,
  }
}
