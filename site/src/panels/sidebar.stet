// The title, and the panels beside the map.
import widgets/tabs
import ../session { Topic }
import ./about { About }
import ./journey_panel { JourneyPanel }
import ./mixtures_panel { MixturesPanel }

pub view Sidebar() {
  <aside>
    <header>
      <h1>"Pass the Coconut On"</h1>
      <p class="muted">
        "Ten thousand islanders, and nobody has a map. "
        "Each hands a coconut to whichever friend lives nearest its address."
      </p>
    </header>
    <tabs.Tabs
      id="topics"
      aria-label="Topics"
      items={Topic.all}
      selected={session.topic}
      on.select={session.open(value)}
    >
      view label(topic) { {topic.label} }
    </tabs.Tabs>
    <tabs.Panel id="topics" class="panel">
      match session.topic {
        :mixtures => <MixturesPanel/>
        :journey => <JourneyPanel/>
      }
    </tabs.Panel>
    <footer class="row"><About/></footer>
  </aside>
}
