// The form in which she lists her stripes. Each change is her order at once, if it keeps the rules.
import icons { Icon }
import ./dough { Flavor }
import ./loading
import ./order { Order, Stripe }
import ./session
import ./sheet { Refusal }
import ./weighing { WeightField }

const first_stripes: List<Stripe> = [
  Stripe { flavor: :spinach, parts: 1 },
  Stripe { flavor: :egg, parts: 1 },
]

// On her way from one order to another, two neighbors may be alike. Such a list waits here.
var unfinished: List<Stripe>? = none

live rows: List<Stripe> = @unfinished else session.order?.list else []

task follow_undo {
  restart on session.order

  @unfinished = none
}

fn change(adjust: fn(edit List<Stripe>)) {
  var list = @rows
  adjust(edit list)
  if Order.from_list(list) is some(changed) {
    @unfinished = none
    session.set_order(changed)
  } else {
    @unfinished = list
  }
}

fn add_stripe() {
  change((edit list) => {
    list.push(Stripe { flavor: if list.last()?.flavor == :egg { :tomato } else { :egg }, parts: 1 })
  })

  Window.focus("flavor-{@rows.size}")
}

fn start() {
  session.set_order(Order.from_list(first_stripes))
  Window.focus("flavor-1")
}

fn clear() {
  @unfinished = none
  session.set_order(none)
  Window.focus("start-order")
}

pub view OrderForm() {
  <section class="order" tabindex="-1" aria-label="The order">
    <h2>"The order"</h2>
    if @rows.is_empty() {
      <p>"List the stripes that you want, to see where to cut and how to load the press."</p>
      <button id="start-order" on.click={start()}>"Start an order"</button>
    } else {
      <p class="muted">"From the top of each opening down."</p>
      <ol>
        for position, stripe in @rows key position { <Row position={position} stripe={stripe}/> }
      </ol>
      if order.first_repeat(@rows) is some(position) {
        <p role="alert" class="danger">
          "Stripes {position} and {position + 1} must differ. Until they do, the last order stands."
        </p>
      }
      <div class="row">
        <button disabled={@rows.size == order.most_stripes} on.click={add_stripe()}>
          <Icon name={icons.plus}/>"Add a stripe"
        </button>
        <button class="ghost" on.click={clear()}>"Clear the order"</button>
      </div>
    }
    <WeightField/>
    if not @rows.is_empty() { <WorkItOut/> }
  </section>
}

view Row(position: Int, stripe: Stripe) {
  <li class="flavor-{stripe.flavor.name}">
    <span class="swatch"></span>
    <select
      id="flavor-{position + 1}"
      aria-label="Flavor of stripe {position + 1}"
      value={stripe.flavor}
      on.change={change((edit list) => { list[position].flavor = value })}
    >
      for flavor in Flavor.all { <option value={flavor.name}>{flavor.label}</option> }
    </select>
    <select
      aria-label="Width of stripe {position + 1}"
      value={stripe.parts}
      on.change={change((edit list) => { list[position].parts = value })}
    >
      for parts in 1..=order.most_parts {
        <option value="{parts}">{parts.with_noun("part", "parts")}</option>
      }
    </select>
    <button
      class="ghost icon"
      aria-label="Remove stripe {position + 1}"
      disabled={@rows.size == order.fewest_stripes}
      on.click={change((edit list) => { _ = list.remove(position) })}
    >
      <Icon name={icons.x}/>
    </button>
  </li>
}

view WorkItOut() {
  <button disabled={@unfinished is not none} on.click={session.send(:work_out)}>
    <Icon name={icons.calculator}/>"Work it out"
  </button>
  <p class="work" aria-live="polite" class.danger={session.job_state is :refused(_)}>
    match session.job_state {
      :busy(_) => <span class="row"><span class="spinner"></span>"Working it out…"</span>
      :refused(refusal) => "{reason(refusal)} Nothing has changed."
      :idle if session.sheet is not none => "The press is packed by the sheet below."
      :idle => "This repacks the press for the order."
    }
  </p>
}

fn reason(refusal: Refusal) -> Text {
  match refusal {
    :no_opening => "No opening is clear."
    :too_many_layers(needed) =>
      "A course would need {needed} layers, and hands can pack {loading.most_layers}."
    :too_thin => "A stripe is too thin for this die."
    :no_good_stroke => "No loading with a good stroke was found."
    :no_worker => "The part of the page that works it out couldn't be loaded."
  }
}
