import ./assembler { Assembler }
import ./budget { Policy }
import ./kernel { Config }
import ./memory { Costs }
import ./per_core { Counter }

test "a report has each retry under its cause, and adds up the tasks" {
  var code = Assembler()
  Counter { first: 0 }.increment(edit code)
  code.emit(:halt)
  costs = Costs { cache_miss: 0, signal: 0, switch: 1 }
  var kernel = Kernel(Config { cores: 2, costs }, [0, 0])
  id = kernel.spawn(code.finish(), 0)
  for kind in [0, 1, 1, 2, 2, 2] {
    while kernel.task(id).pc() != 2 { kernel.advance(1) }
    match kind {
      0 => kernel.preempt(id)
      1 => kernel.migrate(id, 1 - kernel.task(id).core)
      else => kernel.signal(id)
    }

    kernel.advance(1)
  }

  kernel.spawn(code.finish(), 1)
  kernel.run(max_ticks: 100)

  // The first task has 6 lost attempts of 2 ticks, 6 jumps back, 3 deliveries and 5 ticks to
  // finish. The second has 5 ticks. There are 4 switches, and the cores wait for only the first.
  expect "{Report.of(kernel)}" == """
    ticks       27 elapsed, 35 busy, 12 lost to retries
    commits     2
    retries     6 (preemption 1, migration 2, signal 3, fence 0)
    extensions  0 (0 ticks borrowed, 0 repaid)
    fences      0
    faults      0
    """
}

test "a report has the faults, and what was borrowed and repaid" {
  var code = Assembler()
  Counter { first: 0 }.increment(edit code)
  code.emit(:resume)
  policy = Policy { slice: 3, extension_cap: 2, losses_to_qualify: 0 }
  var kernel = Kernel(Config { cores: 1, policy }, [0])
  for _ in 0..2 { kernel.spawn(code.finish(), 0) }
  kernel.run(max_ticks: 1000)
  expect Report.of(kernel)
    is Report { faults: 2, extensions: 2, borrowed_ticks: 2, repaid_ticks: 2, .. }
}
