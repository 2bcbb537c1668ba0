// A search for similar passages can take seconds. If it kept its core for that long, other requests
// would wait and the health check would fail. A transaction may wait only for its own statements,
// so it shares the core by sending one, which also fails once the request is out of time.
import server/db { Tx }

const longest_stretch = 50ms

pub type Pacer { resumed_at: MonotonicTime }

pub fn Pacer.new() -> Pacer { Pacer { resumed_at: Clock.monotonic() } }

pub fn Pacer.pause_if_due(edit self, edit tx: Tx) {
  if Clock.monotonic() - @resumed_at < longest_stretch { return }
  _ = tx.one<Int>("select 1")
  @resumed_at = Clock.monotonic()
}
