// Runs the solver and other slow work where it won't hold up the pendulums or the controls.
import worker

// A browser may have no workers, or fail to load their script. The page then does the work itself,
// since a pause is better than no hint, verdict or link at all.
pub fn run<R: Owned + Copy>(work: pure fn() -> R uses nothing) -> R {
  (await worker.run(work)) else work()
}
