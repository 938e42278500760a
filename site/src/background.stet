// A studio crown's search can take seconds, so it's made off the page's own thread.
import worker

// The wait for a worker's script. It leaves the page time to answer by itself within ten seconds.
const patience = 6s

// A search that's slow can't be told from one whose worker never loaded. So a worker is first
// called with nothing to do, and only that call is timed.
type Call =
  | not_made
  | waiting
  // A worker is idle, and the next search may have it.
  | answered
  | failed
  // The call goes on, but searches no longer wait for it.
  | stalled

var call = Call.not_made
var searches_in_workers = 0

// If the worker can't be loaded, a pause is better than no answer.
pub fn run<R: Owned + Copy>(work: pure fn() -> R uses nothing) -> R {
  if not await reserve_worker() { return work() }
  @searches_in_workers += 1
  on_exit(() => @searches_in_workers -= 1)
  (await worker.run(work)) else work()
}

fn reserve_worker() -> Bool {
  loop {
    if @call != :answered { call_worker() }

    // This lets the page show that it's searching, and is enough for a connection that's back.
    if @call == :stalled { await sleep(200ms) }
    await until @call != :waiting
    if @call is :failed | :stalled { return false }
    if @call == :answered { break }
  }

  @call = :not_made
  true
}

// It outlasts the search that began it, so that the wait doesn't start afresh with each edit.
action call_worker() {
  skip if running

  if @call != :stalled { @call = :waiting }
  var limit = patience
  loop {
    match await race(() => await load_worker(), () => await stall_after(limit)) {
      :stalled => @call = :stalled
      :failed if @call == :stalled => return
      ending => {
        @call = ending
        return
      }
    }

    // A request that's given up still holds one of the browser's few connections.
    limit = limit * 4
  }
}

fn load_worker() -> Call {
  if await worker.run(() => true) is none { :failed } else { :answered }
}

fn stall_after(limit: Duration) -> Call {
  // On a device with few cores, the call may only be waiting its turn.
  await until @searches_in_workers == 0
  await sleep(limit)
  :stalled
}
