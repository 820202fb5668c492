// The stroke that a student is in the middle of, with a brush or the eraser. hand.stet says when it
// begins and ends, and brush.stet works out what it passes over.
import shading { Vec2 }
import ./aim
import ./brush { Track, patch_at }
import ./rules/network { Patch }
import ./session
import ./tools { Tool }

// A brush that's held still dabs this often, like a spray can.
const spray_interval = 80ms

// The second finger of a pinch has this long to land.
const pinch_wait = 280ms

// What began a stroke. Nothing else can move its brush.
pub type Holder = pointer(id: Int) | enter

data Brush { tool: Tool, holder: Holder, track: Track }

// A stroke goes through these in order, and may skip any. Only a repeat of Enter can resume one
// that was cut short.
type Phase =
  | idle
  // A finger has just landed, and may be the first of a pinch, so its track saves up its dabs.
  | waiting(Brush)
  | dabbing(Brush)
  // Another pointer or tool has taken the brush off the map, but its holder hasn't let go.
  | cut_short(Holder)

var phase = Phase.idle

// This is none between strokes.
pub live holder: Holder? = match @phase {
  :idle => none
  :waiting(brush) | :dabbing(brush) => brush.holder
  :cut_short(by) => by
}

// Whether a brush is on the map.
pub live is_down = @phase is :waiting(_) | :dabbing(_)

// Ends any stroke, so that the dabs from now on are a new one for Undo.
pub fn start_afresh() {
  end()
  session.begin_stroke()
}

// Puts a brush on the map, where it hasn't yet dabbed.
pub fn touch_down(tool: Tool, by: Holder, pixel: Vec2) {
  track = Track(session.viewport.on_map(pixel), session.viewport.meters_per_pixel())
  brush = Brush { tool, holder: by, track }
  @phase = if aim.driver == :finger { :waiting(brush) } else { :dabbing(brush) }
}

// Moves the brush to where the student is pointing. Its track adds dabs along the way.
pub fn follow_aim() {
  pixel = aim.pixel else return
  if edit @phase is :waiting(brush) | :dabbing(brush) {
    brush.track.extend(session.viewport.on_map(pixel))
  }

  apply_dabs()
}

// Adds a dab where the brush is now. That ends a finger's wait.
pub fn dab() {
  if @phase is :waiting(brush) { @phase = :dabbing(brush) }
  if edit @phase is :dabbing(brush) { brush.track.dab() }
  apply_dabs()
}

// Dabs only if the brush has passed over something that hasn't been brushed yet.
fn dab_if_moved() {
  if @phase is :waiting(brush) | :dabbing(brush) and brush.track.has_moved() { dab() }
}

// Takes the brush off the map, though the stroke lasts until its holder lets go.
pub fn cut_short() {
  dab_if_moved()
  if @holder is some(by) { @phase = :cut_short(by) }
}

// Another pointer has landed. If a finger was waiting, it's a pinch, and its dabs are dropped.
pub fn give_way() {
  if @phase is :waiting(brush) { @phase = :cut_short(brush.holder) } else { cut_short() }
}

pub fn end() {
  dab_if_moved()
  @phase = :idle
}

// Changes the map by each dab that the track has ready.
fn apply_dabs() {
  if edit @phase is :dabbing(brush) {
    for swath in brush.track.take_dabs() { apply(brush.tool, swath) }
  }
}

pub fn apply(tool: Tool, swath: [Patch]) {
  if tool.reach is some(reach) { session.befriend(swath, reach) } else { session.erase(swath) }
}

pub fn patch_under(pixel: Vec2) -> Patch {
  patch_at(session.viewport.on_map(pixel), session.viewport.meters_per_pixel())
}

// Enter has its own repeats to spray with, so it only dabs here after a move.
task spray {
  run while @is_down
  restart on aim.driver

  await sleep(if aim.driver == :finger { pinch_wait } else { spray_interval })
  loop {
    if aim.driver == :keys { dab_if_moved() } else { dab() }
    await sleep(spray_interval)
  }
}

// A brush also passes over the map when the view moves under it.
task follow_view {
  run while @is_down
  restart on session.viewport

  if edit @phase is :waiting(brush) | :dabbing(brush) and aim.pixel is some(pixel) {
    brush.track.follow_view(session.viewport.on_map(pixel), session.viewport.meters_per_pixel())
  }
}
