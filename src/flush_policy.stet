// Decides when to flush. Waiting lets more callers share a flush, but makes the first one late.
must not panic

pub data FlushPolicy { max_wait: Duration, max_bytes: Int }

pub type NextStep =
  | flush_now
  | take_queued  // Time is up, but writes that are already in line cost no more waiting.
  | wait(Duration)

// `waited` is how long the batch's oldest write has waited, and `bytes` is the size of them all.
pub fn FlushPolicy.next_step(self, waited: Duration, bytes: Int) -> NextStep {
  claim (result is :flush_now) == (bytes >= @max_bytes)
  claim (result is :wait(_)) == (bytes < @max_bytes and waited < @max_wait)

  // Nobody is kept waiting past the limit.
  claim if result is :wait(more) and waited >= 0s { waited + more <= @max_wait }

  if bytes >= @max_bytes { return :flush_now }
  if waited >= @max_wait { :take_queued } else { :wait(@max_wait - waited) }
}

const sample = FlushPolicy { max_wait: 10ms, max_bytes: 100 }

expect sample.next_step(3ms, 99) == :wait(7ms)
expect sample.next_step(3ms, 100) == :flush_now
expect sample.next_step(10ms, 99) == :take_queued
expect sample.next_step(1h, 100) == :flush_now
