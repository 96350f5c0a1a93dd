// Tasks that share a program still share it after a section has been refused to each.
import rseq { Assembler, Config, Counter, Kernel }
import unix { Process }

// It starts at the peak of whatever launched this process, so only its growth means anything.
fn peak_memory() -> Int {
  :ok(_, _, bytes) = Process.resource_usage() else panic("a process can see its own memory")
  bytes
}

fn main() -> u8 {
  before = peak_memory()
  var code = Assembler(), kernel = Kernel(Config {}, [])
  for _ in 0..2000 { Counter { first: 0 }.increment(edit code) }
  code.emit(:halt)
  program = code.finish()
  for _ in 0..1000 {
    id = kernel.spawn(program, core: 0)
    kernel.register(id, program.sections[0]) catch _ { continue }
    panic("a section overlaps itself")
  }

  growth = peak_memory() - before
  Console.print("{kernel.tasks.size} tasks took {growth / 1_000_000} MB")
  if growth < 100_000_000 { 0 } else { 1 }
}
