// Interrupts a kernel's tasks at random, in a way that a seed repeats.
import ./instruction { Ticks }
import ./kernel { Kernel, StillRunning, world_of }
import ./strikes { Strike, Strikes }

// The mean time between interruptions of each kind, over the whole machine, or none for never. Each
// strikes a random core, and does nothing if no task is running there.
pub data Noise {
  seed: Int = 0,
  preempt_every: Ticks? = none,
  migrate_every: Ticks? = none,
  signal_every: Ticks? = none,
}

// Runs the kernel as its own `run` does, but with these interruptions.
pub fn Noise.run(self, edit kernel: Kernel, max_ticks: Size) fails StillRunning {
  claim succeeds == every task in kernel.tasks { task.has_ended() }
  claim world_of(old kernel).runs_to(world_of(kernel))

  var strikes = Strikes(self, kernel.config.cores, kernel.now)
  kernel.advance_under(edit strikes, max_ticks)
  if kernel.unfinished > 0 { fail StillRunning { tasks: kernel.unfinished } }
}

internal fn Noise.mean(self, cause: Strike) -> Ticks? {
  match cause {
    :preemption => @preempt_every
    :migration => @migrate_every
    :signal => @signal_every
  }
}
