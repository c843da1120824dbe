// All that's been written: a routine for each number of balls, of which one is open.
import json { Json }
import ./library { starter }
import ./routine { Routine }
import ./timing { Balls }

pub data Notebook { balls: Balls = 3, routines: List<Routine> = [] }
pub Notebook is Json

pub fn Notebook.routine_for(self, balls: Balls) -> Routine {
  claim result.balls == balls

  @routines.first_where(routine => routine.balls == balls) else starter(balls)
}

// Opens this routine, in place of the one that has as many balls.
pub fn Notebook.open(edit self, routine: Routine) {
  claim @balls == routine.balls and @routines.has(routine)
  claim if @routine_for(routine.balls) returns found { found == routine }
  claim every other in old @routines { other.balls == routine.balls or @routines.has(other) }

  @routines.retain(other => other.balls != routine.balls)
  @routines.push(routine)
  @balls = routine.balls
}
