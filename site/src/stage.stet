// The canvas. It moves the world on 60 times a second, and draws it on each frame.
import browser
import gpu
import graphics
import icons { Icon }
import page
import shading { Vec2, vec2 }
import extra/gestures
import ./aim
import ./hand
import ./panels/heap_counts { HeapCounts }
import ./picks
import ./picture/overlay { Overlay }
import ./picture/picture { Picture }
import ./session
import ./viewport { Clearing }

const tick_ms = 1000.0 / 60.0

var screen: HTMLCanvasElement? = none
var has_gpu: Bool? = none

// A browser may take its GPU away, as after a long sleep. The world isn't kept there, so it lasts.
task find_gpu {
  loop {
    @has_gpu = await gpu.start()
    if @has_gpu == true {
      await gpu.lost()
      @has_gpu = none
    }

    await sleep(2s)
  }
}

task play {
  run while @has_gpu == true and @screen is some(canvas)
  restart on session.world.seed

  var picture = Picture(session.world)
  var last_frame = await Window.next_frame(), unspent = tick_ms / 4.0
  loop {
    now = await Window.next_frame()

    // A hidden tab gets no frames, so the gap is limited.
    elapsed = min(now - last_frame, 250.0)
    unspent += elapsed * session.pace.speed
    last_frame = now
    while unspent >= tick_ms {
      session.tick()
      unspent -= tick_ms
    }

    graphics.resize_to_display(canvas)
    session.resize(vec2(F32(canvas.client_width), F32(canvas.client_height)), measure_clearing())
    picture.catch_up(session.world.post, F32(elapsed / 1000.0))
    overlay = Overlay {
      brush: hand.brushed,
      brush_reach: hand.tool.reach,
      host: hand.host,
      sender: picks.sender,
    }

    picture.draw(canvas, session.world, session.viewport, overlay)
  }
}

// The controls' sizes depend on the window, the fonts and the hints, so they're measured.
fn measure_clearing() -> Clearing? {
  (stage, hints, tools) =
    (try page.rect(".stage"), try page.rect(".toolbar"), try page.rect(".toolbar .plate"))

  // On a wide stage, the zoom buttons are down beside the tools.
  upper = [".ledger", ".pace", ".zoom > *"]
    .filter_map(control => page.rect(control))
    .filter(box => box.y < tools.y)
  var buttons = stage.y
  for box in upper { buttons = max(buttons, box.y + box.height) }
  Clearing.between(F32(buttons - stage.y), F32(hints.y - stage.y), F32(tools.y - stage.y))
}

fn steer(event: KeyEvent) {
  size = session.viewport.size
  if event.key == "Enter" {
    hand.press_enter(event.repeat)
  } else if event.shift and heading_of(event.key) is some(heading) {
    event.prevent_default()
    hand.move_cross(heading)
  } else if gestures.key(event, F64(size.x), F64(size.y)) is some(motion) {
    session.move_view(motion)
  }
}

fn lift_key(key: Str) {
  match key {
    "Tab" => hand.move_cross(Vec2.zero())
    // A Mac doesn't report a key that's let go while ⌘ is down.
    "Enter" | "Meta" => hand.release_enter()
    else => {}
  }
}

table heading_of(key: Str) -> Vec2? {
  "ArrowLeft"  => vec2(-1, 0)
  "ArrowRight" => vec2(1, 0)
  "ArrowUp"    => vec2(0, -1)
  "ArrowDown"  => vec2(0, 1)
  else         => none
}

pub view Stage() {
  <canvas
    role="img"
    aria-label="An archipelago of ten thousand huts, with coconuts flying between them. The arrow keys move the view, and plus and minus zoom. Shift and an arrow key move a cross, and Enter clicks there."
    on.mount={@screen = element}
    class.brushing={hand.tool.is_brush}
    tabindex="0"
    on.keydown={steer(event)}
    on.keyup={lift_key(event.key)}
    on.blur={hand.release_enter()}
    on.pointerdown={hand.press(event)}
    on.pointermove={hand.move(event)}
    on.pointerup={hand.lift(event)}
    on.pointercancel={hand.cancel(event)}
    on.pointerleave={hand.leave()}
    on.contextmenu={event.prevent_default()}
    on.wheel.prevent={session.move_view(gestures.wheel(event, always_zooms: true))}
  ></canvas>
  if @has_gpu == true { <HeapCounts/> }
  if aim.cross is some(pixel) {
    <div class="cross" style.left="{pixel.x}px" style.top="{pixel.y}px">
      <Icon name={icons.crosshair}/>
    </div>
  }
  if @has_gpu == false {
    <p class="no-gpu" role="alert">"These islands need a browser that has WebGPU."</p>
  }
}
