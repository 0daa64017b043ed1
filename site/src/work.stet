// Working out a sheet takes seconds, so the world only asks for it, and is given the answer later.
import ./die { Die }
import ./order { Order }
import ./sheet { Refusal, Sheet }

// No two jobs have the same number, so a late answer to one that was abandoned can be told apart.
pub data Job { number: Int, order: Order, die: Die }

pub type JobState = idle | busy(Job) | refused(Refusal)

pub type Answer = sheet(Sheet) | refusal(Refusal)

pub fn Job.answer(self) -> Answer {
  :sheet(Sheet.work_out(@order, @die) catch refusal { return :refusal(refusal) })
}
