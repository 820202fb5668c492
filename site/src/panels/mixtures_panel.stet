// The recipes to try, and the notebook that ranks them.
import ../session
import ../world/mixtures { Recipe }
import ../world/trial { trial_size }
import ./legend { Legend }
import ./ranking { Ranking }

pub view MixturesPanel() {
  <p>"Which reach delivers fastest? Guess, and then try a recipe or brush in your own."</p>
  <div class="recipes" role="group" aria-label="Recipes">
    for recipe in Recipe.all {
      <button
        class="small"
        aria-pressed={session.world.notebook.current() == :recipe(recipe)}
        on.click={session.try_recipe(recipe)}
      >
        {recipe.title}
      </button>
    }
  </div>
  <Ranking entries={session.world.notebook.ranking()}/>
  <Legend/>
  <small class="muted">
    "Choose a row to bring it back. Each is tried on the same {trial_size.with_commas()} addresses. "
    "A bar is the average trail of the coconuts that arrived, colored by the ties that carried them."
  </small>
}
