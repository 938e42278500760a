// A studio crown's search can take seconds, so it's made off the page's own thread.
import worker

// If the worker can't be loaded, a pause is better than no answer.
pub fn run<R: Owned + Copy>(work: pure fn() -> R uses nothing) -> R {
  (await worker.run(work)) else work()
}
