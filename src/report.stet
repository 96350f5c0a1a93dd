// Totals over all of a kernel's tasks.
import ./kernel { Kernel }
import ./stats { Cause, Stats }

pub data Report {
  elapsed: Int,
  stats: Stats,
  switch_ticks: Int,
  faults: Int,
  extensions: Int,
  borrowed_ticks: Int,
  repaid_ticks: Int,  // The rest is owed by tasks that haven't had another turn.
}

pub fn Report.of(kernel: Kernel) -> Report {
  claim result.stats.commits == kernel.tasks.sum(task => task.stats.commits)
  claim every cause: Cause {
    result.stats.retries.of(cause) == kernel.tasks.sum(task => task.stats.retries.of(cause))
  }

  var stats = Stats {}
  for task in kernel.tasks { stats.add(task.stats) }
  Report {
    elapsed: kernel.now,
    stats,
    switch_ticks: kernel.switch_ticks,
    faults: kernel.tasks.count(task => task.state is :faulted(_, _)),
    extensions: kernel.tasks.sum(task => task.budget.extensions),
    borrowed_ticks: kernel.tasks.sum(task => task.budget.borrowed),
    repaid_ticks: kernel.tasks.sum(task => task.budget.repaid),
  }
}

// The time that cores spent running tasks or switching between them.
pub fn Report.busy_ticks(self) -> Int { @stats.ticks + @switch_ticks }

Report is Shown {
  fn text(self) -> Text {
    retries = @stats.retries
    causes = Cause.all.map(cause => "{cause.name} {retries.of(cause)}").join(", ")
    """
      ticks       {@elapsed} elapsed, {@busy_ticks()} busy, {@stats.wasted_ticks} lost to retries
      commits     {@stats.commits}
      retries     {retries.total()} ({causes})
      extensions  {@extensions} ({@borrowed_ticks} ticks borrowed, {@repaid_ticks} repaid)
      fences      {@stats.fences}
      faults      {@faults}
      """
  }
}
