// The races to run, the recipes to try, and the notebook that ranks them.
import ../session
import ../world/mixtures { Race, Recipe }
import ../world/trial { trial_size }
import ./legend { Legend }
import ./ranking { Ranking }

pub view MixturesPanel() {
  <p>"Which reach delivers fastest? Pick a race, guess, and try a recipe or brush in your own."</p>
  <div class="races" role="group" aria-label="Race, by its number of friendships">
    <span aria-hidden="true">"Race"</span>
    for race in Race.all {
      <button
        class="small"
        aria-pressed={session.world.notebook.race == race}
        on.click={session.choose_race(race)}
      >
        {race.label()}
      </button>
    }
  </div>
  <div class="recipes" role="group" aria-label="Recipes">
    for recipe in Recipe.all {
      <button
        class="small"
        aria-pressed={session.world.notebook.current() == :recipe(recipe)}
        disabled={not recipe.fits(session.world.notebook.race)}
        on.click={session.try_recipe(recipe)}
      >
        {recipe.title}
      </button>
    }
  </div>
  <Ranking summaries={session.world.notebook.ranking()}/>
  <Legend/>
  <small class="muted">
    "Choose a row to bring it back. All are tried on the same {trial_size.with_commas()} addresses. "
    "A bar is the average trail of those that arrived, colored by the ties that carried them."
  </small>
}
