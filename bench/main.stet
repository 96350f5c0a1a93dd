// Times registering and finding sections in programs of several sizes. bench/study times the runs.
import random
import rseq { Assembler, Counter }

fn nanoseconds_each(since: MonotonicTime, count: Int) -> Text {
  ((Clock.monotonic() - since).float_seconds() * 1e9 / F64(count)).to_fixed(1)
}

fn time_sections(sections: Size) {
  var code = Assembler()
  for _ in 0..sections { Counter { first: 0 }.increment(edit code) }
  code.emit(:halt)
  began = Clock.monotonic()
  program = code.finish()
  registering = nanoseconds_each(began, sections)

  var rng = random.new(1), found = 0
  addresses = List.filled_by(1 << 20, _ => rng.below(program.code.size))
  finding = Clock.monotonic()
  for address in addresses { found += program.section_at(address)?.retry else 0 }
  Console.print(
    "{sections} sections: {registering} ns to assemble and register each, "
      + "{nanoseconds_each(finding, addresses.size)} ns to find one (checksum {found})"
  )
}

fn main() {
  for sections in [100, 10_000, 1_000_000] { time_sections(sections) }
}
