// Limits the work that goes into one plan. It counts steps and not time, so that the same request
// gets the same reply however busy the server is. A step takes about 5 ns.

// README.md gives this. The hardest shelves that have to be answered take under half of it.
pub const max_steps = 400_000_000

pub data TooHard {}

pub data Effort { steps_left: Size = max_steps }

pub fn Effort.spend(edit self, count: Size, steps_each: Size = 1) fails TooHard {
  steps = count.checked_mul(steps_each) else fail TooHard {}
  if steps > @steps_left { fail TooHard {} }
  @steps_left -= steps
}
