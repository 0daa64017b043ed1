// The words and figures on the table and under it.
import shading { vec2 }
import ./display
import ./draft { Source }
import ./grid
import ./pointer
import ./report { Report }
import ./session
import ./stage
import ./toolbox

pub view Status() {
  <div class="words">
    <p role="status" class.danger={session.latest.progress == :blocked}>
      {headline(session.latest)}
    </p>
    <small>{toolbox.brush.tool.hint}</small>
  </div>
}

fn headline(report: Report) -> Text {
  if report.progress == :blocked { return "No opening is clear, so the plunger won't move." }
  origin = report.traced else return note_on(report.source)
  dough = "{origin.dough.firmness.label} {origin.dough.flavor.label}".lower_ascii()
  fate = origin.left_at.map(stroke => "left at stroke {stroke}") else "is still in the press"
  "This {dough} dough began in column {origin.column}, row {origin.row}, and {fate}."
}

fn note_on(source: Source) -> Text {
  match source {
    :recipe(recipe) => recipe.note
    :stencil(stencil) =>
      "{stencil.label}, worked backward: pack as the card shows, and this comes out."
    :own => "A recipe of your own."
  }
}

pub view Accounts() {
  <section class="accounts" aria-label="Where the dough is">
    <p>
      <span>"Displaced " <b>{session.ledger.displaced.with_commas()}</b></span>
      <span>"Extruded " <b>{session.ledger.extruded.with_commas()}</b></span>
    </p>
    <ul>
      for line in session.ledger.lines {
        <li class="flavor-{line.flavor.name}">
          <span>{line.flavor.label}</span>
          <progress
            aria-label="{line.flavor.label} that has come out"
            max={line.account.packed}
            value={line.account.in_ribbon}
          ></progress>
          <small>"{line.account.in_press} in, {line.account.in_ribbon} out"</small>
        </li>
      }
    </ul>
  </section>
}

// The title at the foot of the card.
pub view Caption() {
  at = display.view.to_window(stage.plan_corner + vec2(grid.size.x / 2, grid.size.y + 4.3)) * 100

  <p
    class="caption"
    class.upright={display.view.is_upright}
    style.left="{at.x}%"
    style.top="{at.y}%"
    style.font-size="{440 / display.view.camera.size.y}cqmin"
  >
    "The barrel as it was packed"
  </p>
}

// These only show while the keyboard has the table.
pub view Cursor() {
  at = display.view.to_window(pointer.cursor) * 100

  <span class="cursor" style.left="{at.x}%" style.top="{at.y}%"></span>
  <p id="keys">"The arrows move, and faster with Shift. Hold Space to touch or draw."</p>
}
