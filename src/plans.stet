// What the teacher asks for on a sheet.
import ./facts { Syllabus }
import ./puzzles { StepCount }

pub type PuzzleCount = Int where it >= 1

pub data Plan { syllabus: Syllabus, steps: StepCount, count: PuzzleCount }

// Returns the command that makes the same sheet again.
pub fn Plan.recipe(self, seed: Int) -> Text {
  "chase --seed {seed} --steps {@steps} --count {@count} --facts {@syllabus}"
}
