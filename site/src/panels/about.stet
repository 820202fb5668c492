// A button that explains the rules.
import widgets/dialog { Dialog }
import widgets/shortcuts
import ../keys

pub view About() {
  var is_open = false

  <button class="small ghost" on.click={@is_open = true}>"How it works"</button>
  if @is_open {
    <Dialog aria-label="How it works" on.close={@is_open = false}>
      <div class="stack">
        // Or else the focus would go to Close, and scroll the beginning out of view.
        <h2 tabindex="-1" autofocus>"How it works"</h2>
        <p>
          "Everyone knows their nearest neighbors, even across a narrow strait, and a few have a faraway friend. "
          "A coconut goes to whichever of them lives closest to its address. "
          "If none lives closer than its holder, it waits on that porch, ringed in red, for a new friendship."
        </p>
        <p>
          "Milgram found that short chains link strangers, and Kleinberg asked how anyone finds them without a map. "
          "An enormous leap seldom lands near the address, and short hops take too long. What lies between?"
        </p>
        <p>
          <b>"Races. "</b>
          "More friendships nearly always win, so for a fair race choose a size under Mixtures. "
          "No recipe or brush can then go past that many, and erasing makes room. "
          "Each race has its own ranking, and is as you left it when you return. Does the same reach win them all?"
        </p>
        <p>
          <b>"Mixes. "</b>
          "Choose a row of the ranking to bring its friendships back. "
          "A recipe, a row or another race finishes the mix that you're brushing, and your next dab starts a new one from what's on the map. "
          "Undo takes back your latest stroke of a brush or the eraser, as long as its mix isn't finished. "
          "The × removes a mix of yours that isn't the current row. "
          "The post carries on throughout, and a friendship that leaves the map and comes back counts as new. "
          "Nothing is saved when you reload or sail away."
        </p>
        <p>
          "With no mouse, Tab to the map. The arrow keys move the view, and plus and minus zoom. "
          "Shift and the arrows move a cross, and Enter clicks there. "
          "In the ranking, or a list of porches or coconuts, use the arrows, Page Up, Page Down, Home and End. "
          "Enter chooses a row, and Tab goes on to a mix's ×."
        </p>
        <shortcuts.Sheet commands={keys.commands}/>
        <button on.click={@is_open = false}>"Close"</button>
      </div>
    </Dialog>
  }
}
