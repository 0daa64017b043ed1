// All that the page can ask of the world.
import shading { Vec2 }
import ./brush { Brush }
import ./dye { Stencil }
import ./jobs { Answer, Job }
import ./order { Order }
import ./recipes { Recipe }

// The pointer goes `down` and `up`, and `move`s in between or while it hovers.
pub type Command =
  | cook(Recipe)
  | push(Bool)
  | repack
  | hurry(Bool)
  | take_up(Brush)
  | stencil(Stencil)
  | set_order(Order?)
  | work_out
  | answer(Job, Answer)
  | undo
  | redo
  | down(Vec2)
  | move(Vec2)
  | up
  | leave
