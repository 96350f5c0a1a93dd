// Times registering and finding sections in programs of several sizes, and the simulation itself.
import random
import rseq { Assembler, Config, Counter, Kernel, Noise, Program, Report }

fn nanoseconds_each(since: MonotonicTime, count: Int) -> Text {
  ((Clock.monotonic() - since).float_seconds() * 1e9 / F64(count)).to_fixed(1)
}

fn time_sections(sections: Size) {
  var code = Assembler()
  for _ in 0..sections { Counter { first: 0 }.increment(edit code) }
  code.emit(:halt)
  began = Clock.monotonic()
  program = code.finish()
  registering = nanoseconds_each(began, sections)

  var rng = random.new(1), found = 0
  addresses = List.filled_by(1 << 20, _ => rng.below(program.code.size))
  finding = Clock.monotonic()
  for address in addresses { found += program.section_at(address)?.retry else 0 }
  Console.print(
    "{sections} sections: {registering} ns to assemble and register each, "
      + "{nanoseconds_each(finding, addresses.size)} ns to find one (checksum {found})"
  )
}

fn time_simulation(cores: Size, tasks: Size, increments: Int) {
  var code = Assembler(), kernel = Kernel(Config { cores }, List.filled(cores, 0))
  code.repeat(:r0, (edit body) => Counter { first: 0 }.increment(edit body))
  code.emit(:halt)
  program = code.finish()
  for task in 0..tasks {
    kernel.spawn(program, task % cores, argument: increments / tasks)
  }

  began = Clock.monotonic()
  Noise { migrate_every: 500, signal_every: 500 }.run(edit kernel, Size.largest())
  report = Report.of(kernel)
  Console.print(
    "{tasks} tasks on {cores} cores: {report.stats.commits} commits in "
      + "{Clock.monotonic() - began}, {nanoseconds_each(began, report.busy_ticks())} ns a busy tick"
  )
}

fn main() {
  for sections in [100, 10_000, 1_000_000] { time_sections(sections) }
  time_simulation(cores: 4, tasks: 16, increments: 20_000_000)
  time_simulation(cores: 256, tasks: 100_000, increments: 20_000_000)
}
