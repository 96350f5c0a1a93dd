// The words that all tasks share, and what it costs to use them.

// Costs in ticks, on top of the one tick that every instruction takes.
pub data Costs {
  cache_miss: Size = 40,  // Using a word that another core used last.
  atomic: Size = 20,      // An exchange.
  signal: Size = 50,      // Delivering a signal.
  switch: Size = 100,     // Taking a task off a core. The core pays this, and not the task's turn.
}

// Each word is a cache line of its own, which moves to whichever core uses it.
pub type Memory { pub readonly words: List<Int>, last_core: List<Size?> }
  where last_core.size == words.size

pub fn Memory.new(take words: List<Int>) -> Memory {
  last_core = List<Size?>.filled(words.size, none)
  Memory { words, last_core }
}

// Moves a word into a core's cache, and returns whether it had to come from another core's.
pub fn Memory.fetch(edit self, word: Size, core: Size) -> Bool {
  require word < @words.size

  replace(edit @last_core[word], core) is some(other) and other != core
}

pub fn Memory.write(edit self, word: Size, value: Int) {
  require word < @words.size

  @words[word] = value
}
