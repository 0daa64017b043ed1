// Runs the world. It's large and changes on every frame, so it's kept out of the page's vars: views
// send it commands, and read its reports.
import browser
import worker
import ./command { Command }
import ./display
import ./jobs { JobState }
import ./ledger { CountedWorld, Ledger }
import ./order { Order }
import ./report { Report }
import ./saving
import ./sheet { Sheet }
import ./verdict { Verdict }

// A hidden tab gets no frames, so the world never moves on by more than this many seconds at once.
const longest_frame = 0.25

pub var latest = Report {}
pub var ledger = Ledger {}
pub var order = saving.last_order()
pub var verdict: Verdict? = none
pub var sheet: Sheet? = none
pub var job_state = JobState.idle

var commands: List<Command> = []

pub fn send(command: Command) { @commands.push(command) }

// The page has this order at once, so that a second change before the next frame builds on it.
pub fn set_order(changed: Order?) {
  @order = changed
  send(:set_order(changed))
}

// Stopping this task ends its worker.
task answer {
  run while @job_state is :busy(job)
  restart on @job_state

  asked = copy job
  found = await worker.run(() => asked.answer())
  send(:answer(asked, found else :refusal(:no_worker)))
}

// Runs the world a frame at a time, for as long as the caller waits.
pub fn play(canvas: HTMLCanvasElement) {
  var counted = CountedWorld.new(saving.restore()), shown = display.blank()
  var last_frame = await Window.next_frame()
  loop {
    now = await Window.next_frame()
    seconds = min((now - replace(edit last_frame, now)) / 1000.0, longest_frame)
    pass_on_commands(edit counted)
    saving.catch_up(counted.world)

    // Time stands still while there's no picture.
    if display.has_gpu != true { continue }
    move_on(edit counted, F32(seconds))
    display.draw(edit shown, counted.world, counted.verdict?.good_length, canvas)
  }
}

fn pass_on_commands(edit counted: CountedWorld) {
  counted.obey(replace(edit @commands, []))
  (@order, @job_state, @sheet) = (counted.world.order, counted.world.jobs.state, counted.sheet)
}

fn move_on(edit counted: CountedWorld, seconds: F32) {
  counted.step(seconds)
  (@latest, @ledger, @verdict) = (Report.of(counted.world), counted.ledger, counted.verdict)
}
