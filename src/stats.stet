// What's counted for each task.

pub type Cause = preemption | migration | signal | fence

pub data Retries { preemption: Int = 0, migration: Int = 0, signal: Int = 0, fence: Int = 0 }

pub fn Retries.total(self) -> Int { @preemption + @migration + @signal + @fence }

pub fn Retries.of(self, cause: Cause) -> Int {
  match cause {
    :preemption => @preemption
    :migration => @migration
    :signal => @signal
    :fence => @fence
  }
}

internal fn Retries.record(edit self, cause: Cause) {
  match cause {
    :preemption => @preemption += 1
    :migration => @migration += 1
    :signal => @signal += 1
    :fence => @fence += 1
  }
}

pub data Stats {
  ticks: Int = 0,  // All the time that it spent on a core.
  commits: Int = 0,
  retries: Retries = Retries {},
  wasted_ticks: Int = 0,  // The time in attempts that were then restarted.
  signals: Int = 0,       // Those that were delivered.
  atomics: Int = 0,
  cache_misses: Int = 0,
  fences: Int = 0,  // Those that it made.
}

pub fn Stats.add(edit self, other: Stats) {
  @ticks += other.ticks
  @commits += other.commits
  @retries.preemption += other.retries.preemption
  @retries.migration += other.retries.migration
  @retries.signal += other.retries.signal
  @retries.fence += other.retries.fence
  @wasted_ticks += other.wasted_ticks
  @signals += other.signals
  @atomics += other.atomics
  @cache_misses += other.cache_misses
  @fences += other.fences
}
