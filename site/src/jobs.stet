// Working out a sheet takes seconds, so the world only asks for it, and is given the answer later.
import ./die { Die }
import ./order { Order }
import ./sheet { Refusal, Sheet }

pub data Job { number: Int, order: Order, die: Die }

pub type JobState = idle | busy(Job) | refused(Refusal)

pub type Answer = sheet(Sheet) | refusal(Refusal)

pub fn Job.answer(self) -> Answer {
  :sheet(Sheet.work_out(@order, @die) catch refusal { return :refusal(refusal) })
}

// No two jobs have the same number, so a late answer to one that was abandoned can be told apart.
pub type Jobs { pub readonly state: JobState = :idle, started: Int = 0 }

pub fn Jobs.new() -> Jobs { Jobs {} }

// A job that's under way carries on.
pub fn Jobs.start(edit self, order: Order, die: Die) {
  if @state is :busy(_) { return }
  @started += 1
  @state = :busy(Job { number: @started, order, die })
}

pub fn Jobs.is_waiting_for(self, job: Job) -> Bool { @state == :busy(job) }

pub fn Jobs.refuse(edit self, refusal: Refusal) { @state = :refused(refusal) }

// This abandons a job that's under way, and forgets a refusal.
pub fn Jobs.clear(edit self) { @state = :idle }
