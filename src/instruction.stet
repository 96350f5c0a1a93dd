// The simulated processor's instruction set. Code and data are separate: an Address is the position
// of an instruction, and memory is a row of 64-bit words.

pub type Address = Size
pub type Register = r0 | r1 | r2 | r3 | r4 | r5 | r6 | r7

// An instruction that uses memory names the word whose number is `base` plus `offset`.
pub type Instruction =
  | set(to: Register, value: Int)
  | add(to: Register, from: Register, amount: Int)
  | read_core(to: Register)
  | load(to: Register, base: Register, offset: Int)
  | store(from: Register, base: Register, offset: Int)
  | exchange(register: Register, base: Register, offset: Int)  // Swaps the two atomically.
  | jump(target: Address)
  | jump_if_zero(test: Register, target: Address)
  | jump_unless_zero(test: Register, target: Address)
  | work(ticks: Ticks)  // Stands for computing that touches no shared memory.
  | yield               // Gives up the rest of the turn.
  | resume              // Returns from a signal handler.
  | halt
  | fence(core: Register)  // Restarts any other task that's running on that core, in a section.
  // Moves the word into the register by adding it, and leaves 0. If that would overflow, it does
  // nothing, so that a task that holds a lock can let go of it before it faults.
  | absorb(to: Register, base: Register, offset: Int)
  // A taking uses the word at `first` plus a core's number. If that isn't 0, it fences that core
  // and takes what's there, all in one tick. This one adds the word to the register, and leaves 0.
  | take_count(to: Register, core: Register, first: Int)
  // This one puts the word in the register, as a list's top node, and leaves that node's link.
  | take_node(to: Register, core: Register, first: Int)

// A number of ticks that something takes, which is at least one.
pub type Ticks = Size where it >= 1

pub fn Instruction.target(self) -> Address? {
  match self {
    :jump(target) | :jump_if_zero(_, target) | :jump_unless_zero(_, target) => target
    else => none
  }
}

// The base and the offset of the word that it uses. Taking a node then uses that node's word too.
internal fn Instruction.word(self) -> (Register, Int)? {
  match self {
    :load(_, base, offset) | :store(_, base, offset) | :exchange(_, base, offset) => (base, offset)
    :absorb(_, base, offset) => (base, offset)
    :take_count(_, core, first) | :take_node(_, core, first) => (core, first)
    else => none
  }
}

// Whether the instruction at the next address may run after this one.
pub fn Instruction.falls_through(self) -> Bool { self is not (:jump(_) | :resume | :halt) }

// Whether it can fence a core.
internal fn Instruction.may_fence(self) -> Bool {
  self is :fence(_) | :take_count(_, _, _) | :take_node(_, _, _)
}

// Whether a section may hold this. It mustn't publish a change or make a fence before its commit,
// or leave the core or the handler when it's half done.
pub fn Instruction.can_restart(self) -> Bool {
  self is not (:exchange(_, _, _) | :absorb(_, _, _) | :yield | :resume | :halt)
    and not @may_fence()
}
