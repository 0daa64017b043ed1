// The buttons under the table.
import icons { Icon }
import ./recipes { Recipe }
import ./session

var is_hurrying = false

pub view Controls() {
  <div class="controls">
    <select
      aria-label="Recipe"
      value={session.latest.recipe}
      on.change={session.send(:cook(value))}
    >
      for recipe in Recipe.all {
        <option value={recipe.name}>{recipe.label}</option>
      }
    </select>
    <PlungerButtons/>
  </div>
}

view PlungerButtons() {
  fn toggle_hurry() {
    @is_hurrying = not @is_hurrying
    session.send(:hurry(@is_hurrying))
  }

  <div class="group plunger">
    <button class="ghost" on.click={session.send(:repack)}>
      <Icon name={icons.skip_back}/>"Repack"
    </button>
    <button class="ghost" aria-pressed={@is_hurrying} on.click={toggle_hurry()}>
      <Icon name={icons.fast_forward}/>"Hurry"
    </button>
    <button class="primary" on.click={session.send(:push(not session.latest.is_pushing))}>
      if session.latest.is_pushing {
        <Icon name={icons.pause}/>"Stop"
      } else {
        <Icon name={icons.play}/>
        if session.latest.progress == :finished { "Push again" } else { "Push" }
      }
    </button>
  </div>
}
