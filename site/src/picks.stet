// What Follow and Send do with a click: one picks a coconut, and the other two huts.
import shading { Vec2 }
import ./picture/picking { coconut_at, islander_at }
import ./picture/scene { Scene }
import ./rules/islanders { Islander }
import ./session
import ./world/trial { Errand }

// A click picks whatever is nearest within this many pixels.
const finger_pixels: F32 = 26

// The first of the two huts that Send asks for.
pub var sender: Islander? = none

pub fn islander_under(pixel: Vec2) -> Islander? {
  meters = finger_pixels * session.viewport.meters_per_pixel()
  islander_at(session.world.huts, session.viewport.on_map(pixel), meters)
}

pub fn pick_coconut(pixel: Vec2) {
  (scene, point) = (Scene(session.viewport, session.world.post.now), session.viewport.on_map(pixel))
  picked = coconut_at(session.world.post, session.world.followed, scene, point, finger_pixels)
  session.follow(picked)
}

// Picking the sender's hut again calls the coconut off.
pub fn pick_hut(pixel: Vec2) {
  picked = islander_under(pixel) else return
  match @sender.take() {
    none => @sender = picked
    some(from) => if from != picked { session.send(Errand { from: from.id, to: picked.id }) }
  }
}

pub fn forget_sender() { @sender = none }
