// A studio crown's search can take seconds, so it's made in a worker, off the page's own thread.
//
// A slow search can't be told from one whose worker never loaded. So a search first pings a worker,
// with nothing to do, and only the ping is timed:
//
//   If the ping          the search waits     and is then made
//   is answered          for that answer      in the worker, however long it takes
//   fails                for that failure     on the page
//   has no reply         for `patience`       on the page, and the connection counts as stalled
//
// Until a ping is answered again, a search on a stalled connection waits only for `short_wait`.
import worker

// This leaves the page time to answer by itself within ten seconds.
const patience = 6s

// This lets the page show that it's searching, and is enough for a connection that's back.
const short_wait = 200ms

type Reply = answered | failed | timed_out

// These two are what the pings have found, and only keep_pinging changes them.
var last_reply: Reply? = none
var is_stalled = false

// Each answer shows that one worker is idle, so it's good for just one search.
var has_idle_worker = false
var searches_in_workers = 0

// If the worker can't be loaded, a pause is better than no answer.
pub fn run<R: Owned + Copy>(work: pure fn() -> R uses nothing) -> R {
  if not await reserve_worker() { return work() }
  @searches_in_workers += 1
  on_exit(() => @searches_in_workers -= 1)
  (await worker.run(work)) else work()
}

// Returns false if the search has to be made on the page.
fn reserve_worker() -> Bool {
  // This goes round again only if another search has taken the worker that answered.
  while not @has_idle_worker {
    keep_pinging()
    if @is_stalled { await sleep(short_wait) }
    await until @is_stalled or not keep_pinging.running
    if @last_reply != :answered { return false }
  }

  @has_idle_worker = false
  true
}

// Pings until there's an answer or a failure. It outlasts the search that began it, so that the
// wait doesn't start afresh with each edit.
action keep_pinging() {
  skip if running

  var limit = patience
  loop {
    @last_reply = await race(() => await ping(), () => await time_out_after(limit))
    if @last_reply != :timed_out { break }
    @is_stalled = true

    // A request that's given up still holds one of the browser's few connections.
    limit = limit * 4
  }

  // A failure doesn't end a stall, since a stalled request is often dropped in the end, and the
  // next would stall too.
  if @last_reply == :answered {
    @is_stalled = false
    @has_idle_worker = true
  }
}

fn ping() -> Reply {
  if await worker.run(() => true) is none { :failed } else { :answered }
}

fn time_out_after(limit: Duration) -> Reply {
  // On a device with few cores, the ping may only be waiting its turn.
  await until @searches_in_workers == 0
  await sleep(limit)
  :timed_out
}
