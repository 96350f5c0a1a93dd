// Ready-made per-core counters and free lists, guarded by a section or, for comparison, by a lock.
// The code that they emit overwrites r5, r6 and r7.
//
// shapes.stet recognizes the sections of `increment`, `pop` and `push` by their exact instructions,
// so change the two together, or they'll run much more slowly.
import ../proofs/free_lists { Ledger }
import ./assembler { Assembler, Label }
import ./instruction { Register }
import ./kernel { CoreCount, Kernel }

// A lock is a word that starts as 0. A signal handler mustn't take one that its task may hold.
pub type Guard =
  | restart
  | core_lock(first: Size)  // Each core has a lock, at `first` plus its number.
  // All cores use one lock, and core 0's data, which needs just one word.
  | shared_lock(word: Size)

// The number of the core whose data this one uses.
fn Guard.slot_of(self, core: Size) -> Size {
  if self is :shared_lock(_) { 0 } else { core }
}

// How many words a counter, or the heads of a free list, take.
fn Guard.slots(self, cores: CoreCount) -> Size { @slot_of(cores - 1) + 1 }

internal const slot = Register.r7  // The number of the core whose data is in use.
internal const scratch = Register.r6
const tries_left = Register.r5
const cores_left = Register.r5  // Those that a stealing pop has yet to try.
const left_over = Register.r5   // What a drain couldn't add, once it has its lock.

pub type CallerRegister = Register where it is not (:r5 | :r6 | :r7), "r5 to r7 are overwritten"

// Each core counts in the word at `first` plus its number.
pub data Counter { first: Size, guard: Guard = :restart }

pub fn Counter.increment(self, edit code: Assembler) {
  claim if @guard is :restart {
    code.has_added(old code, [
      :read_core(:r7),
      :load(:r6, :r7, @first),
      :add(:r6, :r6, 1),
      :store(:r6, :r7, @first),
    ])
  }

  guarded(edit code, @guard, (edit body) => {
    body.emit(:load(scratch, slot, @first))
    body.emit(:add(scratch, scratch, 1))
    body.emit(:store(scratch, slot, @first))
  })
}

// Adds each core's count to the register, from core 0 upward, and leaves 0 there. If a sum would
// overflow, the task faults and that count stays. `cores` has to be the kernel's number of cores.
pub fn Counter.drain(self, edit code: Assembler, to: CallerRegister, cores: CoreCount) {
  code.emit(:set(slot, 0))
  again = code.here()
  if @guard is :restart {
    code.emit(:take_count(to, slot, @first))
  } else {
    @drain_under_lock(edit code, to)
  }

  code.emit(:add(slot, slot, 1))
  code.emit(:add(scratch, slot, -@guard.slots(cores)))
  code.jump_unless_zero(scratch, again)
}

// The fault comes after the lock is let go, or every task that needs that lock would wait forever.
fn Counter.drain_under_lock(self, edit code: Assembler, to: CallerRegister) {
  with_slot_locked(edit code, @guard, (edit body) => {
    body.emit(:absorb(to, slot, @first))
    body.emit(:load(left_over, slot, @first))
  })

  // `absorb` only leaves a count behind if adding it would overflow.
  done = code.label()
  code.jump_if_zero(left_over, done)
  fault_by_overflow(edit code)
  code.place(done)
}

// No instruction just faults, so this adds 1 to the largest Int.
fn fault_by_overflow(edit code: Assembler) {
  code.emit(:set(scratch, Int.max_value()))
  code.emit(:add(scratch, scratch, 1))
}

pub fn Counter.total(self, kernel: Kernel) -> Int {
  kernel.words()[@first..@first + @guard.slots(kernel.config.cores)].sum()
}

// Each core's list starts at the word at `first` plus its number. A node is the number of a word,
// which holds the next node while it's on a list. 0 ends a list, so word 0 can't be a node.
pub data FreeList { first: Size, guard: Guard = :restart }

fn FreeList.head(self, core: Size) -> Int { @first + @guard.slot_of(core) }

fn FreeList.end_of_heads(self, kernel: Kernel) -> Int { @first + @guard.slots(kernel.config.cores) }

// Takes a node from this core's list, or gives 0 if that's empty.
pub fn FreeList.pop(self, edit code: Assembler, to: CallerRegister) {
  claim if @guard is :restart {
    code.has_added(old code, [
      :read_core(:r7),
      :load(to, :r7, @first),
      :jump_if_zero(to, code.size()),
      :load(:r6, to, 0),
      :store(:r6, :r7, @first),
    ])
  }

  guarded(edit code, @guard, (edit body) => @unlink(edit body, to))
}

fn FreeList.unlink(self, edit code: Assembler, to: CallerRegister) {
  done = code.label()
  code.emit(:load(to, slot, @first))
  code.jump_if_zero(to, done)
  code.emit(:load(scratch, to, 0))
  code.emit(:store(scratch, slot, @first))
  code.place(done)
}

// Pops, and if this core's list is empty, tries the others in rising order, wrapping round. Gives 0
// if each was empty when it looked. `cores` has to be the kernel's number of cores.
pub fn FreeList.pop_or_steal(self, edit code: Assembler, to: CallerRegister, cores: CoreCount) {
  @pop(edit code, to)
  if @guard.slots(cores) == 1 { return }

  // `slot` goes on from the list that the pop saw. Reading the core again could skip a list.
  done = code.label()
  code.jump_unless_zero(to, done)
  code.emit(:set(cores_left, cores - 1))
  again = code.here()
  next_slot(edit code, cores)
  if @guard is :restart {
    code.emit(:take_node(to, slot, @first))
  } else {
    with_slot_locked(edit code, @guard, (edit body) => @unlink(edit body, to))
  }

  code.emit(:add(cores_left, cores_left, -1))
  code.jump_if_zero(cores_left, done)
  code.jump_if_zero(to, again)
  code.place(done)
}

fn next_slot(edit code: Assembler, cores: CoreCount) {
  done = code.label()
  code.emit(:add(slot, slot, 1))
  code.emit(:add(scratch, slot, -cores))
  code.jump_unless_zero(scratch, done)
  code.emit(:set(slot, 0))
  code.place(done)
}

// Gives a node that the task owns to this core's list. A push of 0 does nothing, so a task can push
// whatever its pop gave it.
pub fn FreeList.push(self, edit code: Assembler, node: CallerRegister) {
  claim code.extends(old code)
  claim code.will_have((old code).size(), :jump_if_zero(node, code.size()))
  claim if @guard is :restart {
    code.ends_with_section((old code).size() + 1, [
      :read_core(:r7),
      :load(:r6, :r7, @first),
      :store(:r6, node, 0),
      :store(node, :r7, @first),
    ])
  }

  // The test is outside the guard, so a push of 0 takes no lock and is never restarted.
  done = code.label()
  code.jump_if_zero(node, done)
  guarded(edit code, @guard, (edit body) => {
    body.emit(:load(scratch, slot, @first))
    body.emit(:store(scratch, node, 0))  // Nobody else can see this until the commit.
    body.emit(:store(node, slot, @first))
  })

  code.place(done)
}

// Links a node into the list that a core uses, in the memory that a kernel is going to start with.
pub fn FreeList.stock(self, edit words: [Int], core: Size, node: Size) {
  require node > 0

  claim every ledger: Ledger {
    if ledger.describes(old words)
        and ledger.role(@head(core)) is :head(_)
        and ledger.role(node) is :other {
      ledger.pushed(@head(core), node).describes(words)
    }
  }

  words[node] = replace(edit words[@head(core)], node)
}

pub data BrokenList { node: Int }

BrokenList is Shown {
  fn text(self) -> Text {
    "the free lists have node {@node} twice, or it's outside memory"
  }
}

// The nodes on all the cores' lists.
pub fn FreeList.nodes(self, kernel: Kernel) -> Set<Int> fails BrokenList {
  claim every ledger: Ledger {
    if @is_described(kernel, ledger) {
      succeeds and every node: Int {
        result.has(node) == ledger.is_listed(node, @first, @end_of_heads(kernel))
      }
    }
  }

  words = kernel.words()
  var nodes = Set<Int>()
  for core, head in words[@first..@end_of_heads(kernel)] {
    invariant every ledger: Ledger {
      if @is_described(kernel, ledger) {
        every node: Int {
          nodes.has(node) == ledger.is_listed(node, @first, @first + core)
        }
      }
    }

    var node = head
    while node != 0 {
      invariant every ledger: Ledger {
        if @is_described(kernel, ledger) {
          (node == 0 or ledger.is_listed(node, @first + core, @first + core + 1))
            and every other: Int {
              nodes.has(other)
                == (ledger.is_listed(other, @first, @first + core)
                  or (ledger.is_listed(other, @first + core, @first + core + 1)
                    and ledger.depth(other) > ledger.depth(node)))
            }
        }
      }

      if nodes.has(node) { fail BrokenList { node } }
      nodes.add(node)
      node = words.get(node) else fail BrokenList { node }
    }
  }

  nodes
}

spec fn FreeList.is_described(self, kernel: Kernel, ledger: Ledger) -> Bool {
  ledger.describes(kernel.words()) and ledger.has_list(@first, @guard.slots(kernel.config.cores))
}

// How often a task tries the shared lock before it supposes that the holder isn't running.
internal const shared_lock_tries = 16

// Runs the body under the guard, with `slot` set for the data that the task's core uses.
fn guarded(edit code: Assembler, guard: Guard, body: fn(edit Assembler)) {
  match guard {
    :restart => code.restartable((edit section) => {
      section.emit(:read_core(slot))
      body(edit section)
    })
    :core_lock(first) => {
      again = code.here()
      code.emit(:read_core(slot))
      with_core_lock(edit code, first, again, body)
    }
    :shared_lock(word) => {
      lock_shared(edit code, word)
      body(edit code)
      unlock(edit code, word)
    }
  }
}

// Runs the body under the lock of the core whose number is in `slot`, wherever the task is.
fn with_slot_locked(edit code: Assembler, guard: Guard, body: fn(edit Assembler)) {
  require guard is not :restart

  :core_lock(first) = guard else return guarded(edit code, guard, body)
  again = code.here()
  with_core_lock(edit code, first, again, body)
}

// If a core's lock is held, its holder has most likely been taken off its core, so spinning
// wouldn't help. The task yields, and goes on from `again`.
fn with_core_lock(edit code: Assembler, first: Size, again: Label, body: fn(edit Assembler)) {
  held = code.label()
  code.emit(:set(scratch, 1))
  code.emit(:exchange(scratch, slot, first))
  code.jump_if_zero(scratch, held)
  code.emit(:yield)
  code.jump(again)
  code.place(held)
  body(edit code)
  unlock(edit code, first)
}

// contention.stet follows this code's timing, so change the two together.
fn lock_shared(edit code: Assembler, word: Size) {
  held = code.label()
  code.emit(:set(slot, 0))
  code.emit(:set(scratch, 1))
  again = code.here()
  code.emit(:set(tries_left, shared_lock_tries))
  spin = code.here()
  code.emit(:exchange(scratch, slot, word))
  code.jump_if_zero(scratch, held)
  code.emit(:add(tries_left, tries_left, -1))
  code.jump_unless_zero(tries_left, spin)
  code.emit(:yield)
  code.jump(again)
  code.place(held)
}

fn unlock(edit code: Assembler, first: Size) {
  code.emit(:set(scratch, 0))
  code.emit(:store(scratch, slot, first))
}
