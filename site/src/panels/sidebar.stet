// The title, and the panels beside the map.
import widgets/dialog
import widgets/tabs
import ../hand
import ../session { Topic }
import ./about { About }
import ./journey_panel { JourneyPanel }
import ./mixtures_panel { MixturesPanel }

fn ask_to_sail_on() {
  detail = "These coconuts, friendships and results will be left behind."
  if not await dialog.confirm("Sail to new islands?", detail: detail, accept: "Sail") { return }
  hand.choose(:follow)
  session.sail_on()
}

pub view Sidebar() {
  <aside>
    <header>
      <h1>"Pass the Coconut On"</h1>
      <p class="muted">
        "Ten thousand islanders, and nobody has a map. "
        "Each hands a coconut to whichever friend lives nearest its address."
      </p>
    </header>
    <tabs.Tabs
      id="topics"
      aria-label="Topics"
      items={Topic.all}
      selected={session.topic}
      on.select={session.open(value)}
    >
      view label(topic) { {topic.label} }
    </tabs.Tabs>
    <tabs.Panel id="topics" class="panel">
      match session.topic {
        :mixtures => <MixturesPanel/>
        :journey => <JourneyPanel/>
      }
    </tabs.Panel>
    <footer class="row">
      <About/>
      <button class="small ghost" on.click={await ask_to_sail_on()}>"New islands"</button>
    </footer>
    <dialog.ConfirmDialog/>
  </aside>
}
