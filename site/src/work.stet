// Working out a sheet takes seconds, so the world only asks for it, and is given the answer later.
import ./die { Die }
import ./sheet { Refusal, Sheet }
import ./stripes { Stripes }

// No two jobs have the same number, so a late answer to one that was abandoned can be told apart.
pub data Job { number: Int, stripes: Stripes, die: Die }

pub type JobState = idle | busy(Job) | refused(Refusal)

pub type Answer = sheet(Sheet) | refusal(Refusal)

pub fn Job.answer(self) -> Answer {
  :sheet(Sheet.work_out(@stripes, @die) catch refusal { return :refusal(refusal) })
}
