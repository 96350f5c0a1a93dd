// What's counted for each task.

pub data Stats {
  ticks: Int = 0,  // All the time that it spent on a core.
  commits: Int = 0,
  atomics: Int = 0,
  cache_misses: Int = 0,
}
