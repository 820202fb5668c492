// The title, and the panels beside the map.
import ./mixtures_panel { MixturesPanel }

pub view Sidebar() {
  <aside>
    <header>
      <h1>"Pass the Coconut On"</h1>
      <p class="muted">
        "Ten thousand islanders, and nobody has a map. "
        "Each hands a coconut to whichever friend lives nearest its address."
      </p>
    </header>
    <div class="panel"><MixturesPanel/></div>
  </aside>
}
