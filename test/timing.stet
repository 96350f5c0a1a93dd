// For the scripts that compare two ways to get the same answer.
import unix { Process }

// Other scripts run alongside, so this counts the processor's time, over all of this one's threads.
pub fn time<E>(work: fn() fails E) -> Duration {
  began = processor_time()
  work()
  processor_time() - began
}

fn processor_time() -> Duration {
  :ok(user, system, _) = Process.resource_usage() else panic("a process can see its own time")
  (user + system) * 1us
}

// The margin is for a busy machine, and for runs that are too short to time well.
pub fn is_about_as_fast(time: Duration, other: Duration) -> Bool { time <= other * 3 + 100ms }
