// The figures under the table. Counting is too slow for every frame, so they're kept with the
// world, and are proved to be those of its batch after any commands.
import ./account { Account }
import ./batch { Batch }
import ./command { Command }
import ./dough { Flavor }
import ./grid
import ./sheet { Sheet }
import ./verdict { Verdict }
import ./world { World }

pub data Line { key flavor: Flavor, account: Account }

pub data Ledger { displaced: Int = 0, extruded: Int = 0, lines: List<Line> = [] }

// There's one line for each flavor that was packed, and all the figures are this batch's.
pub spec fn Ledger.is_true_of(self, batch: Batch) -> Bool {
  @displaced == batch.press.travel * grid.rows
    and @extruded == batch.press.ribbon.size
    and @lines.all(line => line.account.is_true(line.flavor, batch.press, batch.packing))
    and @lines.map(line => line.flavor) == Flavor.all.filter(
      flavor => account.packed_count(flavor, batch.press.die, batch.packing) > 0
    )
}

fn Ledger.of(batch: Batch) -> Ledger {
  claim result.is_true_of(batch)

  (press, packing) = (batch.press, batch.packing)
  lines = Flavor.all.map(flavor => Line { flavor, account: account.of(flavor, press, packing) })
  Ledger {
    displaced: press.travel * grid.rows,
    extruded: press.ribbon.size,
    lines: lines.filter(line => line.account.packed > 0),
  }
}

// There's a verdict just while an order stands.
spec fn is_verdict_on(world: World, judged: Verdict?) -> Bool {
  match world.order {
    some(order) => judged is some(found) and found.is_true_of(world.batch, order)
    none => judged is none
  }
}

fn judge(world: World) -> Verdict? {
  claim is_verdict_on(world, result)

  Verdict.of(world.batch, try world.order)
}

// Other modules can change this world only through the methods here.
pub type CountedWorld {
  pub readonly world: World,
  pub readonly ledger: Ledger,
  pub readonly verdict: Verdict?,
  pub readonly sheet: Sheet?,
}
  claim @ledger.is_true_of(@world.batch)
  claim @ledger.displaced == @ledger.extruded
  claim is_verdict_on(@world, @verdict)
  claim @sheet == @world.shown_sheet()

pub fn CountedWorld.new(take world: World) -> CountedWorld {
  CountedWorld {
    ledger: Ledger.of(world.batch),
    verdict: judge(world),
    sheet: world.shown_sheet(),
    world,
  }
}

pub fn CountedWorld.obey(edit self, commands: [Command]) {
  spec was = @world
  counted = version(@world)
  for command in commands { @world.obey(command) }
  if version(@world) != counted {
    (@ledger, @verdict, @sheet) = (Ledger.of(@world.batch), judge(@world), @world.shown_sheet())
  }

  proof holds_for_a_version(old @ledger, was, @world)
}

pub fn CountedWorld.step(edit self, seconds: F32) {
  spec was = @world
  counted = version(@world)
  @world.step(seconds)
  if version(@world) != counted {
    (@ledger, @verdict, @sheet) = (Ledger.of(@world.batch), judge(@world), @world.shown_sheet())
  }

  proof holds_for_a_version(old @ledger, was, @world)
}

fn version(world: World) -> (Int, Int) { (world.edition, world.batch.press.travel) }

proof fn holds_for_a_version(ledger: Ledger, was: World, now: World) {
  require ledger.is_true_of(was.batch) and now.follows(was)
  claim if version(now) == version(was) { ledger.is_true_of(now.batch) }

  if version(now) == version(was) {
    prove every line in ledger.lines {
      line.account.is_true(line.flavor, now.batch.press, now.batch.packing)
    } by {
      account.stays_true(
        line.account, line.flavor, was.batch.press, now.batch.press, now.batch.packing,
      )
    }
  }
}
