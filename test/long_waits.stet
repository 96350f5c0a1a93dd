// Tasks work for long, and then wait briefly for a word. One call to run them has to be about as
// fast as calls of a million ticks each.
import random
import rseq { Assembler, Config, Counter, Kernel, Noise, Policy, Program, Report }

import ./timing

// The last core's task sets each other's word, 100 ticks after they begin to wait.
fn gate(cores: Size) -> Kernel {
  waiter = Frozen.of(Program([
    :work(600_000_000),
    :read_core(:r1),
    :load(:r2, :r1, 0),
    :jump_if_zero(:r2, 2),
    :halt,
  ]))

  var opener = Assembler(), kernel = Kernel(Config { cores }, List.filled(cores, 0))
  opener.emit(:work(600_000_100))
  opener.emit(:set(:r1, 1))
  for core in 0..cores - 1 {
    kernel.spawn(waiter, core)
    opener.emit(:store(:r1, :r0, core))
  }

  opener.emit(:halt)
  kernel.spawn(opener.finish(), cores - 1)
  kernel
}

// What a task does each time that it finds its word still 0.
type Wait = spin | pause | exchange | yield | count

// Each core has a word to wait for, then one to count in, and then one to exchange.
fn emit_wait(edit code: Assembler, wait: Wait, cores: Size) {
  code.emit(:read_core(:r1))
  again = code.here()
  match wait {
    :spin => {}
    :pause => code.emit(:work(5))
    :exchange => code.emit(:exchange(:r3, :r1, 2 * cores))
    :yield => code.emit(:yield)
    :count => Counter { first: cores }.increment(edit code)
  }

  code.emit(:load(:r2, :r1, 0))
  code.jump_if_zero(:r2, again)
}

// Any core may be the one that sets the words. Slices may be long enough to make work cost nothing.
fn any_gate(edit rng: random.Rng, wait: Wait) -> Kernel {
  (cores, work) = ([2, 16, 64][rng.below(3)], 50_000_000 + rng.below(200_000_000))
  slice = [1000, 100_000, 1 << 40][rng.below(3)]
  var waiter = Assembler(), opener = Assembler()
  waiter.emit(:work(work))
  emit_wait(edit waiter, wait, cores)
  waiter.emit(:halt)
  opener.emit(:work(work + rng.below(5000)))
  if rng.chance(0.3) { opener.emit(:fence(:r0)) }
  opener.emit(:set(:r1, 1))
  for core in 0..cores { opener.emit(:store(:r1, :r0, core)) }
  opener.emit(:halt)

  var kernel = Kernel(Config { cores, policy: Policy { slice } }, List.filled(3 * cores, 0))
  opening = if rng.chance(0.5) { cores - 1 } else { rng.below(cores) }
  for _ in 0..if slice == 1000 { 1 + rng.below(3) } else { 1 } {
    for core in 0..cores {
      kernel.spawn(if core == opening { opener.finish() } else { waiter.finish() }, core)
    }
  }

  kernel
}

// Returns the report if one call is quick enough. Without noise, the pieces have to give it too.
fn run_quickly(name: Str, kernel: Kernel, noise: Noise = Noise {}) -> Report? {
  var whole = copy kernel, pieces = copy kernel
  in_one = timing.time(() => noise.run(edit whole, Size.largest()))
  in_many = timing.time(() => {
    while pieces.unfinished > 0 {
      noise.run(edit pieces, 1_000_000) catch _ {}
    }
  })

  Console.print("{name} on {kernel.config.cores} cores: {in_one} in one call, {in_many} in pieces")
  report = Report.of(whole)
  is_same = noise != Noise {} or report == Report.of(pieces)
  if is_same and timing.is_about_as_fast(in_one, in_many) { report } else { none }
}

fn is_quick(seed: Int) -> Bool {
  var rng = random.new(seed)
  wait = Wait.all[seed % Wait.all.size]
  noise = if rng.chance(0.7) { Noise {} } else { Noise { seed, signal_every: 1_000_000 } }
  run_quickly("seed {seed}, {wait}", any_gate(edit rng, wait), noise) is not none
}

// An argument sets the number of generated cases.
fn main() -> u8 {
  count = Env.args().first()?.to_int() else 25
  is_right = List.filled_by(count, is_quick).all(passed => passed)
    and run_quickly("gate", gate(cores: 16))?.elapsed == 600_000_720
    and run_quickly("gate", gate(cores: 256))?.elapsed == 600_010_560

  if is_right { 0 } else { 1 }
}
