// Keeps an expert's view of the board up to date. The board is looked at on a timer, so a rush of
// asks costs one update, and an expert who reads slowly just sees fewer of them.
import tasks
import ./board { Row }
import ./broker { Hub }
import ./protocol { RowLimit }

const update_interval = 1s
const tick_interval = 250ms

// What a watching expert's task waits on.
pub const tick = tasks.Notify.new()

pub fn run_ticks() {
  while tasks.sleep(tick_interval) is :woke { tick.wake_all() }
}

pub type Watch { limit: RowLimit, due: MonotonicTime, last_sent: List<Row>? = none }

pub fn Watch.new(limit: RowLimit) -> Watch { Watch { limit, due: Clock.monotonic() } }

pub fn Watch.is_due(self) -> Bool { Clock.monotonic() >= @due }

// Returns the board, if it's time to look and it has changed since it was last sent.
pub fn Watch.next_update(edit self) -> List<Row>? {
  if not @is_due() { return none }
  @due = Clock.monotonic() + update_interval
  update = Hub.top(@limit)
  if @last_sent == update { return none }
  @last_sent = update
  update
}
