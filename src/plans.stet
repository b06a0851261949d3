// What the teacher asks for on a sheet.
import ./facts { Syllabus }
import ./puzzles { StepCount }
import ./ramps { Ramp }

pub type PuzzleCount = Int where it >= 1

pub data Plan { syllabus: Syllabus, steps: Ramp, count: PuzzleCount }

// Puzzles' positions count from 0.
pub fn Plan.steps_at(self, at: Int) -> StepCount { @steps.steps_at(at, @count) }

// Returns the command that makes the same sheet again.
pub fn Plan.recipe(self, seed: Int) -> Text {
  "chase --seed {seed} --steps {@steps} --count {@count} --facts {@syllabus}"
}
