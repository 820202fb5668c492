// The page's state, and every way in which it can change.
import router
import shading { Vec2 }
import extra/gestures { Motion }
import ./rules/friends { Reach }
import ./rules/islanders { IslanderId }
import ./rules/network { Patch }
import ./viewport { Clearing, Viewport }
import ./world/mixtures { Race, Recipe }
import ./world/notebook { Source }
import ./world/porches { porches_of }
import ./world/trial { Errand }
import ./world/world { World }

// Everyone in a class starts on the same islands.
pub const first_seed = 1

pub table Pace | label: Str     | speed: F64 {
  paused       | "Pause"        | 0.0
  normal       | "Play"         | 1.0
  fast         | "Fast forward" | 4.0
}

// What the sidebar is showing.
pub table Topic | label: Str {
  mixtures      | "Mixtures"
  journey       | "One coconut"
}

pub var topic = Topic.mixtures
pub var pace = Pace.normal
pub var world = World(first_seed)
pub var viewport = Viewport.around(@world.post.network.homes)

pub live porches = porches_of(@world.post)

// Whose stranded coconuts are listed, in place of the porches.
pub var listed_porch: IslanderId? = none

// The view drifts after a coconut from when it's chosen until the student drags it elsewhere.
var is_tracking = false

pub fn tick() {
  @world.tick()
  if @is_tracking and @world.followed is some(journey) and journey.standing == :traveling {
    @viewport.drift_toward(journey.position(@world.post.now))
  }
}

// Following a coconut hides the other trails, so it ends when the student turns to the mixtures.
pub fn open(chosen: Topic) {
  if chosen == :mixtures { follow(none) }
  @topic = chosen
}

pub fn follow(number: Int?) {
  @world.follow(number)
  @listed_porch = none
  @is_tracking = @world.followed is not none
  @topic = if @is_tracking { :journey } else { :mixtures }
}

// Follows a coconut that may be out of view.
pub fn seek_out(number: Int) {
  follow(number)
  if @world.followed is some(journey) {
    @viewport.bring_into_view(journey.position(@world.post.now))
  }
}

// Lists the coconuts on one porch, or else the porches.
pub fn list_porch(owner: IslanderId?) {
  follow(none)
  (@topic, @listed_porch) = (:journey, owner)
}

pub fn send(errand: Errand) { follow(@world.send(errand)) }

pub fn follow_new_coconut() { follow(@world.send_at_random()) }

// A trial is too much work for every dab of the brush.
task measure {
  run while @world.has_unmeasured_mix()

  loop {
    await sleep(300ms)
    @world.measure_mix()
  }
}

// Nothing is saved, and only a student's own mixes can't be had again at the press of a button.
task guard_mixes {
  run while @world.has_begun_a_mix()

  await router.ask_before_leaving("Leave these islands? Your own mixes will be lost.")
}

pub fn sail_on() {
  @world = World(@world.seed + 1)
  @viewport = Viewport.around(@world.post.network.homes)
  follow(none)
}

pub fn choose_race(race: Race) { @world.choose_race(race) }

pub fn try_recipe(recipe: Recipe) { @world.try_recipe(recipe) }

pub fn bring_back(source: Source) { @world.bring_back(source) }

pub fn remove_mix(source: Source) { @world.remove_mix(source) }

pub fn begin_stroke() { @world.begin_stroke() }

pub fn befriend(swath: [Patch], reach: Reach) { @world.befriend(swath, reach) }

pub fn erase(swath: [Patch]) { @world.erase(swath) }

pub fn undo() { @world.undo() }

pub fn set_pace(chosen: Pace) { @pace = chosen }

// Turning a phone on its side mustn't hide a stranded coconut that was being looked at.
pub fn resize(size: Vec2, clearing: Clearing?) {
  before = copy @viewport
  @viewport.resize(size, clearing: clearing)
  if @viewport.size != before.size
      and @world.followed is some(journey)
      and journey.standing == :stranded {
    porch = journey.position(@world.post.now)
    if before.shows(porch) { @viewport.uncover(porch) }
  }
}

pub fn move_view(motion: Motion) {
  @viewport.follow(motion)
  if motion.scale == 1.0 { @is_tracking = false }
}

pub fn zoom_by(scale: F64) {
  move_view(Motion { x: F64(@viewport.size.x / 2), y: F64(@viewport.size.y / 2), scale })
}
