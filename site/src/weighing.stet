// The batch's weight, and the field in which she gives it. The world is never told of it, so it
// can't touch the batch, the work or Undo.
import storage
import ./scale { Weight }

live saved_weight = storage.slot<Weight?>("weight", none)
pub live weight = @saved_weight.value

pub view WeightField() {
  // An entry that's refused stays in the field, to be mended.
  var refused: Text? = none
  live standing = @weight.map(grams => grams.with_commas()) else ""

  task follow_other_tabs {
    restart on @weight

    @refused = none
  }

  fn give(entry: Str) {
    given = scale.parse_weight(entry.trim())
    if given is none and not entry.is_blank() {
      @refused = entry
    } else {
      @refused = none
      @saved_weight.set(given)
    }
  }

  range = "whole grams from {scale.lightest.with_commas()} to {scale.heaviest.with_commas()}"

  <div class="weight">
    <label for="weight">"Batch weight"</label>
    <div class="input">
      <input
        id="weight"
        inputmode="numeric"
        autocomplete="off"
        aria-describedby="weight-note"
        aria-invalid={@refused is not none}
        value={@refused else @standing}
        on.change={give(value)}
      />
      <span>"g"</span>
    </div>
    if @refused is none {
      <p id="weight-note" class="muted">"All of the dough in the press, in {range}."</p>
    } else {
      <p id="weight-note" role="alert" class="danger">
        "Give {range}. Until you do, "
        if @weight is none { "the figures count pieces." } else { "{@standing} g stands." }
      </p>
    }
  </div>
}
