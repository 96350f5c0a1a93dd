// The words that all tasks share, and what it costs to use them.

// Costs in ticks, on top of the one tick that every instruction takes.
pub data Costs {
  cache_miss: Size = 40,  // Using a word that another core used last.
  atomic: Size = 20,      // An exchange.
  signal: Size = 50,      // Delivering a signal.
  switch: Size = 100,     // Taking a task off a core. The core pays this, and not the task's turn.
  fence: Size = 200,      // Fencing a core, whatever is found there. The task that fences pays.
}

// A time within a stretch of a run. See running.stet.
pub type Tick = Size where it <= max_stretch
pub const max_stretch = (1 << 32) - 1

// The core that last used a word in this stretch, counting from 1, and a tick by which it had.
data Claim { holder: u32 = 0, tick: u32 = 0 }

data SavedWord { word: Size, value: Int, last_core: Int }

// Each word is a cache line of its own, which moves to whichever core uses it.
pub type Memory {
  pub readonly words: List<Int>,
  last_core: List<Int>,  // Counting from 1, so that unused words need no memory here.
  claims: List<Claim>,
  saved: List<SavedWord> = [],  // The claimed words, as they were before the stretch.
} where last_core.size == words.size and claims.size == words.size
  claim every saved in @saved { saved.word < @words.size and @claims[saved.word].holder != 0 }
  claim every word, last in @claims {
    if last.holder != 0 { has_word(@saved, word) }
  }

pub fn Memory.new(take words: List<Int>) -> Memory {
  last_core = List.filled(words.size, 0)
  claims = List.filled(words.size, Claim {})
  Memory { words, last_core, claims }
}

// Moves a word into a core's cache, and returns whether it had to come from another core's.
pub fn Memory.fetch(edit self, word: Size, core: Size) -> Bool {
  require word < @words.size

  claim @undone() == (old self).undone()

  last = replace(edit @last_core[word], core + 1)
  last != 0 and last != core + 1
}

pub fn Memory.write(edit self, word: Size, value: Int) {
  require word < @words.size

  claim if @is_claimed(word) { @undone() == (old self).undone() }

  proof write_is_undone(@words, @saved, word, value)
  @words[word] = value
}

// Notes that a core is about to fetch a word. Returns false if another core has already used it at
// what should have been a later time, or if this core's number is too large to note.
pub fn Memory.claim_word(edit self, word: Size, core: Size, tick: Tick) -> Bool {
  claim @words == old @words and @undone() == (old self).undone()
  claim if result { @is_claimed(word) }

  holder = u32.of(core + 1) else return false
  last = @claims[word]
  if last.holder == 0 {
    @saved.push(SavedWord { word, value: @words[word], last_core: @last_core[word] })
  } else if (last.tick, last.holder) > (u32(tick), holder) {
    return false
  }

  @claims[word] = Claim { holder, tick: u32(tick) }
  true
}

// Whether the core was the last to claim this word, which is then in its cache.
pub inline fn Memory.is_held(self, word: Int, core: Size) -> Bool {
  0 <= word < @words.size and @claims[word].holder == core + 1
}

// Notes that a word's holder has used it again.
pub inline fn Memory.renew_claim(edit self, word: Size, tick: Tick) {
  @claims[word].tick = u32(tick)
}

pub inline fn Memory.write_held(edit self, word: Size, value: Int, tick: Tick) {
  proved require @is_claimed(word)

  claim @words == (old @words).with_item_at(word, value)
  claim every other: Int { @is_claimed(other) == (old self).is_claimed(other) }
  claim @undone() == (old self).undone()

  @renew_claim(word, tick)
  proof write_is_undone(@words, @saved, word, value)
  @words[word] = value
}

pub fn Memory.has_claims(self) -> Bool {
  claim if not result { @undone() == @words }

  not @saved.is_empty()
}

pub fn Memory.undo_claims(edit self) {
  claim @words == (old self).undone()

  for SavedWord { word, value, last_core } in @saved {
    @words[word] = value
    @last_core[word] = last_core
  }

  @release_claims()
}

pub fn Memory.release_claims(edit self) {
  claim @words == old @words and not @has_claims()

  for saved in @saved { @claims[saved.word] = Claim {} }
  @saved.clear()
}

pub spec fn Memory.is_claimed(self, word: Int) -> Bool {
  0 <= word < @words.size and @claims[word].holder != 0
}

pub spec fn Memory.is_cached(self, word: Int, core: Int) -> Bool {
  @last_core.get(word) == core + 1
}

// The words that `undo_claims` would leave.
pub spec fn Memory.undone(self) -> [Int] { restored(@words, @saved) }

spec fn restored(words: [Int], saved: [SavedWord]) -> [Int] {
  require every each in saved { each.word < words.size }

  claim result.size == words.size
  claim every word in 0..words.size { has_word(saved, word) or result[word] == words[word] }

  last = saved.last() else return words
  restored(words, saved[..saved.size - 1]).with_item_at(last.word, last.value)
}

spec fn has_word(saved: [SavedWord], word: Int) -> Bool {
  any each in saved { each.word == word }
}

proof fn write_is_undone(words: [Int], saved: [SavedWord], word: Int, value: Int) {
  require 0 <= word < words.size, every each in saved { each.word < words.size }

  claim every other in 0..words.size {
    if other != word or has_word(saved, word) {
      restored(words.with_item_at(word, value), saved)[other] == restored(words, saved)[other]
    }
  }

  if saved.size > 0 { write_is_undone(words, saved[..saved.size - 1], word, value) }
}
