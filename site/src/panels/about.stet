// A button that explains the rules.
import widgets/dialog { Dialog }
import widgets/shortcuts
import ../keys

pub view About() {
  var is_open = false

  <button class="small ghost" on.click={@is_open = true}>"How it works"</button>
  if @is_open {
    <Dialog aria-label="How it works" on.close={@is_open = false}>
      <div class="stack">
        <h2>"How it works"</h2>
        <p>
          "Everyone knows their nearest neighbors, even across a narrow strait, and a few have a faraway friend. "
          "A coconut goes to whichever of them lives closest to its address. "
          "If none lives closer than its holder, it waits on that porch, ringed in red, for a new friendship."
        </p>
        <p>
          "Milgram found that short chains link strangers, and Kleinberg asked how anyone finds them without a map. "
          "An enormous leap seldom lands near the address, and short hops take too long. What lies between?"
        </p>
        <p>
          "With no mouse, Tab to the map. The arrow keys move the view, and plus and minus zoom. "
          "Shift and the arrows move a cross, and Enter clicks there. "
          "In a list of porches or coconuts, use the arrows, Page Up, Page Down, Home and End."
        </p>
        <shortcuts.Sheet commands={keys.commands}/>
        <button on.click={@is_open = false}>"Close"</button>
      </div>
    </Dialog>
  }
}
