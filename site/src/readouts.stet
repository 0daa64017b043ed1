// The words and figures under the table.
import ./session

pub view Status() {
  <p role="status" class.danger={session.latest.progress == :blocked}>
    match session.latest.progress {
      :blocked => "No opening is clear, so the plunger won't move."
      else => "{session.latest.recipe.note}"
    }
  </p>
}

pub view Accounts() {
  <section class="accounts" aria-label="Where the dough is">
    <p>
      <span>"Displaced " <b>{session.ledger.displaced.with_commas()}</b></span>
      <span>"Extruded " <b>{session.ledger.extruded.with_commas()}</b></span>
    </p>
    <ul>
      for line in session.ledger.lines {
        <li class="flavor-{line.flavor.name}">
          <span>{line.flavor.label}</span>
          <progress
            aria-label="{line.flavor.label} that has come out"
            max={line.account.packed}
            value={line.account.in_ribbon}
          ></progress>
          <small>"{line.account.in_press} in, {line.account.in_ribbon} out"</small>
        </li>
      }
    </ul>
  </section>
}
