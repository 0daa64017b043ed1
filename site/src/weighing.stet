// The batch's weight, and the field in which she gives it. The world is never told of it, so it
// can't touch the batch, the work or Undo.
import storage
import ./keys
import ./scale { Weight }

live saved_weight = storage.slot<Weight?>("weight", none)
pub live weight = @saved_weight.value

pub view WeightField() {
  live standing = @weight.map(grams => grams.with_commas()) else ""
  var entry = @standing
  var is_refused = false

  fn show_standing() { (@entry, @is_refused) = (@standing, false) }

  task follow_other_tabs {
    restart on @weight

    show_standing()
  }

  // An entry that's refused stays in the field, to be mended.
  fn give() {
    given = scale.parse_weight(@entry.trim())
    @is_refused = given is none and not @entry.is_blank()
    if @is_refused { return }
    @saved_weight.set(given)
    show_standing()
  }

  // The browser's own Undo would bring back an earlier weight. So those keys drop an entry that
  // hasn't counted, or else do what they do outside the field.
  fn key_down(event: KeyEvent) {
    if not keys.is_undo_or_redo(event) { return }
    event.prevent_default()
    if @entry == @standing { keys.press(KeyEvent { ..event, in_text_field: false }) }
    show_standing()
  }

  range = "whole grams from {scale.lightest.with_commas()} to {scale.heaviest.with_commas()}"

  <div class="weight">
    if not @is_refused {
      <p id="weight-note" class="muted">
        "To weigh it out, give all of the dough in the press, in {range}."
      </p>
    } else {
      <p id="weight-note" role="alert" class="danger">
        "Give {range}. Until you do, "
        if @weight is none { "the figures count pieces." } else { "{@standing} g stands." }
      </p>
    }
    <label for="weight">"Batch weight"</label>
    <div class="input">
      <input
        id="weight"
        inputmode="numeric"
        autocomplete="off"
        aria-describedby="weight-note"
        aria-invalid={@is_refused}
        value={edit @entry}
        on.change={give()}
        on.keydown={key_down(event)}
      />
      <span>"g"</span>
    </div>
  </div>
}
