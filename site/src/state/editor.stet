// The routine that's being written.
import ../rules/advice { find_trouble }
import ../rules/library
import ../rules/timing { accept }

pub var routine = library.starter(3)

pub live throws = @routine.throws()
pub live accepted = accept(@routine.balls, @throws)
pub live trouble = find_trouble(@routine)
