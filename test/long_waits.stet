// Tasks work for long, and then wait briefly for a word. One call to run them has to be about as
// fast as calls of a million ticks each.
import rseq { Assembler, Config, Kernel, Program, Report }

import ./timing

// The last core's task sets each other's word, 100 ticks after they begin to wait.
fn gate(cores: Size) -> Kernel {
  waiter = Frozen.of(Program([
    :work(600_000_000),
    :read_core(:r1),
    :load(:r2, :r1, 0),
    :jump_if_zero(:r2, 2),
    :halt,
  ]))

  var opener = Assembler(), kernel = Kernel(Config { cores }, List.filled(cores, 0))
  opener.emit(:work(600_000_100))
  opener.emit(:set(:r1, 1))
  for core in 0..cores - 1 {
    kernel.spawn(waiter, core)
    opener.emit(:store(:r1, :r0, core))
  }

  opener.emit(:halt)
  kernel.spawn(opener.finish(), cores - 1)
  kernel
}

fn is_quick(cores: Size, ticks: Int) -> Bool {
  var whole = gate(cores), pieces = copy whole
  in_one = timing.time(() => whole.run(Size.largest()))
  in_many = timing.time(() => {
    while pieces.unfinished > 0 { pieces.advance(1_000_000) }
  })

  Console.print("{cores} cores: {in_one} in one call, {in_many} in pieces")
  whole.now == ticks
    and Report.of(whole) == Report.of(pieces)
    and timing.is_about_as_fast(in_one, in_many)
}

fn main() -> u8 {
  if is_quick(cores: 16, ticks: 600_000_720) and is_quick(cores: 256, ticks: 600_010_560) {
    0
  } else {
    1
  }
}
