// Works out each reply where it won't hold up the others. Most need little or no search, and are
// worked out at once. Other searches take turns on other threads, but a short one needs no turn.
import cores
import semaphore
import tasks
import ./effort { max_steps }
import ./live_records { Live }
import ./protocol

const steps_at_once = 250_000  // about a millisecond, like a large CHECK
const short_try_steps = 40_000_000
const max_wait_for_short_try = 5s
const max_wait_for_turn = 10s

pub shared port LongSearches = semaphore.Semaphore

// Threads take long jobs in order, so one is kept free for short tries and for reloads. Otherwise a
// queue of hard requests would keep a withdrawal from being taken up.
pub fn turns_for_long_searches() -> semaphore.Semaphore {
  semaphore.Semaphore.new(max(cores.count() - 1, 1))
}

// Each try goes by the records that are in use when it begins. If a try gets no turn, or the server
// is shutting down, the `too_hard` from the one before it stands.
pub fn reply_to(datagram: [u8]) -> Text? {
  at_once = try protocol.reply_to(Live.get().value, datagram, steps_at_once)
  if not protocol.gave_up(at_once) { return at_once }

  if in_turn(datagram, max_wait: 0s) is some(reply) { return reply }

  // A reload queues behind the short tries, so their queue mustn't grow without end.
  short = tasks.limit_waits(
    max_wait_for_short_try,
    () => on_another_thread(datagram, short_try_steps),
  ) else at_once
  if not protocol.gave_up(short) { return short }
  in_turn(datagram, max_wait_for_turn) else short
}

// Makes the full search. Returns none if no turn came free in time.
fn in_turn(datagram: [u8], max_wait: Duration) -> Text? {
  semaphore.with_permit(
    LongSearches,
    max_wait,
    () => on_another_thread(datagram, max_steps),
  ) catch _ {
    none
  }
}

fn on_another_thread(datagram: [u8], steps: Size) -> Text? {
  claim if result is some(reply) {
    any Live.get() returned records { protocol.reply_to(records.value, datagram, steps) == reply }
  }

  records = Live.get()
  try cores.compute(() => protocol.reply_to(records.value, datagram, steps))
}
