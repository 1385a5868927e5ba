// Compares the times of two calls. It's for the work that `stet eval --cost` can't weigh, since
// that counts vector code a lane at a time.

import unix { Process }

// Returns how many times as long `call` takes as `yardstick`, if that's more than `limit`. It goes
// by processor time, and by the best of a few tries, so that a busy machine doesn't change the
// verdict.
pub fn excess(limit: F64, call: fn(), yardstick: fn()) -> F64? {
  var best = F64.infinity(), best_yardstick = F64.infinity()
  for _ in 0..4 {
    best = min(best, time_of(call))
    best_yardstick = min(best_yardstick, time_of(yardstick))
    if best <= limit * best_yardstick { return none }
  }

  best / best_yardstick
}

fn time_of(call: fn()) -> F64 {
  start = processor_time()
  call()
  F64(processor_time() - start)
}

fn processor_time() -> Int {
  :ok(user, system, _) = Process.resource_usage() else panic("the system reports its time")
  user + system
}
