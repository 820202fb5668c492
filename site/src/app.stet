// The page.
import browser
import extra/zoomable/buttons
import widgets/tooltips { Tooltips }
import ./double_presses
import ./keys
import ./panels/ledger { Ledger }
import ./panels/pace_buttons { PaceButtons }
import ./panels/sidebar { Sidebar }
import ./panels/toolbar { Toolbar }
import ./session
import ./stage { Stage }
import ./viewport { closest_zoom }

view Page() {
  <main class="dark" on.mount={double_presses.watch(element)} on.keydown={keys.press(event)}>
    <div id="stage" class="stage">
      <Stage/>
      <Ledger/>
      <PaceButtons/>
      <Toolbar/>
      <div class="zoom">
        <buttons.Buttons
          can_zoom_in={session.viewport.zoom < closest_zoom}
          can_zoom_out={session.viewport.zoom > 1}
          on.zoom={session.zoom_by(value)}
        />
      </div>
    </div>
    <Sidebar/>
    <Tooltips/>
  </main>
}
