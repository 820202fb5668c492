// What a stroke touches, as the page shows it.
import random { Rng }
import shading { Vec2, vec2 }
import test_tabs { BrowserTab, css, wait }
import ./presses { Way, cross_of, drag, draw_hop, let_go, move, press }
import ./readouts { friendships, number_in, rows }
import ./session { first_seed }
import ./visits {
  Visit, is_tinted, kalas_hut, kalas_hut_on_phone, open_with_eraser, visit, wait_for_ranking,
  wait_for_spray,
}
import ./world/flights
import ./world/land { point_of }
import ./world/names { name_of }
import ./world/world { World }

with test_tabs

// Presses, moves right in one go, and lets go after a while.
fn slip(tab: BrowserTab, way: Way, from: Vec2, pixels: Int, time: Duration) {
  press(tab, way, from)
  move(tab, way, from + vec2(F32(pixels), 0))
  wait(time)
  let_go(tab, way)
}

test "a click of the eraser that slips ends the friendships that it passes over" {
  set_time_limit(10m)
  tab = open_with_eraser(World(first_seed))
  for (pixels, least, most) in [(6, 2_760, 2_782), (16, 2_725, 2_755), (0, 2_782, 2_782)] {
    slip(tab, :mouse, kalas_hut, pixels, 60ms)
    expect least <= friendships(tab) <= most
    tab.click("Undo")
    expect friendships(tab) == 3_000
  }
}

test "a click of a brush that slips makes five friendships, and a slow one makes ten" {
  set_time_limit(10m)
  tab = visit(World(first_seed)).tab
  tab.click("Short")
  slip(tab, :mouse, kalas_hut, 0, 0ms)
  wait_for_ranking()
  expect rows(tab)[0] == "Your mix 1 55 50 50 43.2 87%"

  for pixels in [0, 6, 16] {
    for (time, expected) in [(60ms, 155), (100ms, 160)] {
      tab.click("Undo")
      slip(tab, :mouse, kalas_hut, pixels, time)
      expect friendships(tab) == expected
    }
  }
}

test "on a phone, a tap of a brush that slips makes five friendships" {
  set_time_limit(10m)
  tab = visit(World(first_seed), width: 360, height: 740).tab
  tab.tap("Short")
  for pixels in [11, 14, 16] {
    slip(tab, :finger, kalas_hut_on_phone, pixels, 250ms)
    expect friendships(tab) == 155
    tab.tap("Undo")
  }
}

test "a quick drag of the eraser leaves nothing for a click at either of its ends" {
  set_time_limit(10m)
  tab = open_with_eraser(World(first_seed))
  slip(tab, :mouse, kalas_hut, 50, 0ms)
  left = friendships(tab)
  expect 2_620 <= left <= 2_655

  for end in [kalas_hut, kalas_hut + vec2(50, 0)] { slip(tab, :mouse, end, 0, 0ms) }
  expect friendships(tab) == left
}

test "the cross erases what it's moved over while Enter is down, in one stroke" {
  set_time_limit(10m)
  tab = open_with_eraser(World(first_seed))
  for _ in 0..9 { tab.press("shift+tab") }
  expect tab.is_focused(css("canvas")) and cross_of(tab) == vec2(370, 350)

  tab.key_down("enter")
  for _ in 0..20 { tab.press("shift+right") }
  tab.key_up("enter")
  left = friendships(tab)
  expect 2_445 <= left <= 2_480

  for _ in 0..20 { tab.press("shift+up") }
  wait_for_spray()
  expect friendships(tab) == left
  tab.click("Undo")
  expect friendships(tab) == 3_000
}

test "Enter drags a brush too, and a nudge of the mouse doesn't take it away" {
  set_time_limit(10m)
  tab = visit(World(first_seed)).tab
  tab.click("Middling")
  press(tab, :keys, vec2(370, 350))
  tab.point_at(css("canvas"), 200.0, 200.0)
  move(tab, :keys, vec2(410, 350))
  let_go(tab, :keys)

  // It dabs where Enter goes down, after 17 and 34 pixels, and where it's let go.
  expect cross_of(tab) == vec2(410, 350) and friendships(tab) == 170
  tab.click("Undo")
  expect friendships(tab) == 150
}

test "the eraser also touches what the arrow keys move under it" {
  set_time_limit(10m)
  tab = open_with_eraser(World(first_seed))
  tab.click("Zoom in")
  press(tab, :keys, vec2(370, 350))
  for key in ["right", "down"] { tab.press(key) }
  let_go(tab, :keys)
  left = friendships(tab)

  // The view has moved by a tenth of its width and height, so this was the corner of the track.
  slip(tab, :mouse, vec2(370, 281), 0, 0ms)
  expect friendships(tab) == left < 2_900
}

test "brushing a heap shows the brush and frees its coconuts" {
  set_time_limit(10m)
  world = World(first_seed)
  page = visit(world)
  heap = flights.porch_of(world.post.stranded[0])
  page.tab.click("Middling")
  page.hold(heap, 1s)
  freed = world.post.stranded.size - number_in(page.tab, ".stranded b")
  expect freed > 0 and number_in(page.tab, ".traveling b") == world.post.traveling.size + freed

  page.tab.point_at(css("canvas"), 60.0, 130.0)
  page.look()
  expect is_tinted(page.tab.color_at(css("canvas"), 26.0, 130.0), :middling)
  expect not is_tinted(page.tab.color_at(css("canvas"), 40.0, 130.0), :middling)
}

test "a quick stroke of the eraser ends the friendships that it passes over" {
  set_time_limit(10m)
  world = World(first_seed)
  page = visit(world)
  tie = world.post.network.friendships().first_where(tie => tie.reach == :enormous)
    else panic("there's none")
  (porch, sweep) = (land.point_of(tie.from.home), vec2(90, 0) * page.viewport.meters_per_pixel())
  page.tab.click("Erase")
  drag(page.tab, :mouse, page.pixel_near(porch - sweep), page.pixel_near(porch + sweep))

  page.tab.click("Follow")
  page.point_at(porch)
  expect page.tab.has_text(
    css(".hint"),
    "{name_of(tie.from.id)} knows 6 neighbors and nobody else.",
  )
}

// The pointer goes straight from each of a gesture's stops to the next, and rests at each.
data Stop { pixel: Vec2, rest: Duration }

fn perform(tab: BrowserTab, way: Way, stops: [Stop]) {
  for k, stop in stops {
    if k == 0 { press(tab, way, stop.pixel) } else { move(tab, way, stop.pixel) }
    wait(stop.rest)
  }

  let_go(tab, way)
}

// The cross goes along one axis at a time, in steps of 8 pixels.
fn draw_steps(edit rng: Rng) -> Vec2 {
  (if rng.chance(0.5) { vec2(8, 0) } else { vec2(0, 8) }) * F32(rng.between(-5, 5))
}

// Up to three hops, from slips to sweeps, with or without rests.
fn draw_stops(edit rng: Rng, way: Way, from: Vec2) -> List<Stop> {
  var stops = List<Stop>(), pixel = from
  for _ in 0..=rng.below(4) {
    stops.push(Stop { pixel, rest: [0ms, 0ms, 0ms, 50ms, 300ms][rng.below(5)] })
    hop = if way == :keys {
      draw_steps(edit rng)
    } else {
      draw_hop(edit rng, [16, 30, 100][rng.below(3)])
    }

    pixel = (pixel + hop).max(vec2(1, 1)).min(vec2(739, 699))
  }

  stops
}

fn pixels_from_track(stops: [Stop], pixel: Vec2) -> F32 {
  var nearest = (pixel - stops[0].pixel).length()
  for k in 1..stops.size {
    (from, hop) = (stops[k - 1].pixel, stops[k].pixel - stops[k - 1].pixel)
    along = ((pixel - from).dot(hop) / max(hop.length_squared(), 1)).clamp(0, 1)
    nearest = min(nearest, (pixel - from - hop * along).length())
  }

  nearest
}

// The brush is 34 pixels in radius, and 4.5 m more covers its rounding. A stroke has to touch all
// that's under it at either end, and may miss the outermost pixel along its sides.
fn must_touch(stops: [Stop], hut: Vec2) -> Bool {
  pixels_from_track(stops, hut) <= 33
    or [stops[0], stops[stops.size - 1]].any(end => (hut - end.pixel).length() <= 34)
}

fn may_touch(stops: [Stop], hut: Vec2) -> Bool { pixels_from_track(stops, hut) <= 34.16 }

// Where each islander's porch is on the canvas.
fn huts_of(page: Visit, world: World) -> List<Vec2> {
  world.post.network.homes.map(home => page.viewport.on_canvas(point_of(home)))
}

test "any stroke of the eraser ends the friendships on its track, and no others" {
  set_time_limit(10m)
  var world = World(first_seed), rng = random.new(1)
  tab = open_with_eraser(world)
  world.try_recipe(:all_middling)
  (huts, ties) = (huts_of(Visit.of(tab, world), world), world.post.network.friendships())
  for _ in 0..12 {
    for way in Way.all {
      hut = huts[rng.below(huts.size)].map(pixels => pixels.round())
      from = if way == :keys { vec2(370, 350) + draw_steps(edit rng) } else { hut }
      stops = draw_stops(edit rng, way, from)
      perform(tab, way, stops)
      ends = ties.map(tie => [huts[tie.from.id], huts[tie.to.id]])
      least = ends.count(pair => pair.any(end => must_touch(stops, end)))
      most = ends.count(pair => pair.any(end => may_touch(stops, end)))
      expect least <= 3_000 - friendships(tab) <= most

      tab.press("ctrl+z")
      expect friendships(tab) == 3_000
    }
  }
}

// A pixel out at sea, from which a brush only just reaches a hut, or only just doesn't.
fn draw_offshore(edit rng: Rng, huts: [Vec2]) -> Vec2 {
  loop {
    pixel = vec2(F32(rng.between(20, 720)), F32(rng.between(80, 570)))
    is_within = huts.any(hut => (hut - pixel).length() < 38)
    if is_within and huts.all(hut => (hut - pixel).length() > 29) { return pixel }
  }
}

test "any quick slip of a brush makes five friendships if it passes over a hut, and else none" {
  set_time_limit(10m)
  world = World(first_seed)
  page = visit(world)
  (tab, huts) = (page.tab, huts_of(page, world))
  tab.set_frame_rate(4)
  tab.click("Middling")
  var rng = random.new(1), outcomes = Set<Int>()
  for _ in 0..20 {
    for way in [Way.mouse, Way.finger] {
      from = draw_offshore(edit rng, huts)
      stops = [from, from + draw_hop(edit rng, 16), from + draw_hop(edit rng, 16)].map(
        pixel => Stop { pixel, rest: 20ms }
      )
      before = friendships(tab)
      perform(tab, way, stops)
      made = friendships(tab) - before
      if huts.any(hut => must_touch(stops, hut)) { expect made == 5 }
      if not huts.any(hut => may_touch(stops, hut)) { expect made == 0 }
      outcomes.add(made)
    }
  }

  expect outcomes.keys().sorted() == [0, 5]
}
