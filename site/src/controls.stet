// The buttons under the table.
import icons { Icon }
import widgets/menus
import ./recipes { Recipe }
import ./session
import ./toolbox { Toolbox }

var is_hurrying = false

pub view Controls() {
  <div class="controls">
    <menus.Menu aria-label="Recipes">
      view label() {
        <Icon name={icons.book_open}/><span class="roomy">"Recipes"</span>
      }
      for recipe in Recipe.all {
        <menus.MenuItem on.click={session.send(:cook(recipe))}>{recipe.label}</menus.MenuItem>
      }
    </menus.Menu>
    <Toolbox/>
    <PlungerButtons/>
  </div>
}

view PlungerButtons() {
  fn toggle_hurry() {
    @is_hurrying = not @is_hurrying
    session.send(:hurry(@is_hurrying))
  }

  <div class="group plunger">
    <button
      class="ghost icon"
      aria-label="Undo"
      data-tip="Undo"
      disabled={not session.latest.can_undo}
      on.click={session.send(:undo)}
    >
      <Icon name={icons.undo_2}/>
    </button>
    <button
      class="ghost icon"
      aria-label="Redo"
      data-tip="Redo"
      disabled={not session.latest.can_redo}
      on.click={session.send(:redo)}
    >
      <Icon name={icons.redo_2}/>
    </button>
    <button
      class="ghost"
      aria-label="Repack"
      data-tip="Draw back the plunger and pack again"
      data-tip-keys="R"
      on.click={session.send(:repack)}
    >
      <Icon name={icons.skip_back}/><span class="roomy">"Repack"</span>
    </button>
    <button
      class="ghost"
      aria-label="Hurry"
      data-tip="Three times as fast"
      aria-pressed={@is_hurrying}
      on.click={toggle_hurry()}
    >
      <Icon name={icons.fast_forward}/><span class="roomy">"Hurry"</span>
    </button>
    <button
      class="primary"
      data-tip="Push or stop"
      data-tip-keys="P"
      on.click={session.send(:push(not session.latest.is_pushing))}
    >
      if session.latest.is_pushing {
        <Icon name={icons.pause}/>"Stop"
      } else {
        <Icon name={icons.play}/>
        if session.latest.progress == :finished { "Push again" } else { "Push" }
      }
    </button>
  </div>
}
