// Until someone takes over, the page works through its recipes by itself.
import ./dye { Stencil }
import ./recipes { Recipe }

// These are the tour's own moves. They aren't commands, since only what she does is ever saved.
pub type Move = cook(Recipe) | stencil(Stencil) | push

const moves: List<Move> = [
  :cook(:tricolore),
  :stencil(:twist),
  :push,
  :cook(:feathers),
  :cook(:race),
  :cook(:tagliatelle),
  :cook(:harlequin),
  :stencil(:checks),
  :push,
  :cook(:chevrons),
]

const pause_seconds: F32 = 7

pub type Tour { next: Size = 0, seconds_waited: F32 = 0 }

pub fn Tour.new() -> Tour { Tour {} }

// Leaves a finished ribbon on show for this much longer. Once it has lain a while, returns the move
// that comes next.
pub fn Tour.wait(edit self, seconds: F32) -> Move? {
  @seconds_waited += seconds
  if @seconds_waited <= pause_seconds { return none }
  @seconds_waited = 0
  moves[replace(edit @next, (@next + 1) % moves.size)]
}
