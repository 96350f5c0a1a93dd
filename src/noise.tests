import ./assembler { Assembler }
import ./kernel { Config }
import ./per_core { Counter }
import ./program { Program }
import ./report { Report }

fn spinner() -> Frozen<Program> { Frozen.of(Program([:jump(0)])) }

// There is only one task, so the timer never interrupts it.
fn report_under(noise: Noise, max_ticks: Size = 1_000_000, cores: Size = 2) -> Report {
  var code = Assembler(), kernel = Kernel(Config { cores }, [0, 0])
  code.repeat(:r0, (edit body) => Counter { first: 0 }.increment(edit body))
  code.emit(:halt)
  kernel.spawn(code.finish(), 0, argument: 2000)
  noise.run(edit kernel, max_ticks)
  Report.of(kernel)
}

test "each kind of noise causes only its own kind of retry" {
  (noise, cause) = each(
    (Noise { preempt_every: 50 }, Cause.preemption),
    (Noise { migrate_every: 50 }, Cause.migration),
    (Noise { signal_every: 50 }, Cause.signal),
  )

  stats = report_under(noise).stats
  expect stats.retries.of(cause) == stats.retries.total() > 10 and stats.commits == 2000
}

test "a seed repeats its run" {
  noise = Noise { seed: 1, migrate_every: 200, signal_every: 200 }
  expect report_under(noise) == report_under(noise)
  expect report_under(noise) != report_under(Noise { ..noise, seed: 2 })
}

test "noise that's absent, very rare or impossible interrupts nothing" {
  expect report_under(Noise {}).stats.retries.total() == 0
  expect report_under(Noise { signal_every: Size.largest() }).stats.signals == 0
  expect report_under(Noise { migrate_every: 1 }, cores: 1).stats.retries.total() == 0
}

test "a run that's carried on in short pieces is still interrupted" {
  var kernel = Kernel(Config { cores: 1 }, [])
  id = kernel.spawn(spinner(), 0)
  for _ in 0..1000 {
    Noise { signal_every: 1000 }.run(edit kernel, max_ticks: 100) catch _ {}
  }

  expect 70 <= kernel.task(id).stats.signals <= 130
}

test "a storm that lets nothing finish runs out of time" {
  expect report_under(Noise { signal_every: 1 }, 50_000, cores: 1) fails StillRunning { tasks: 1 }
}
