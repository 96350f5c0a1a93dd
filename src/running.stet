// Runs a kernel quickly, and leaves it just as `advance_by_ticks` would have. Time goes by in
// stretches, during which each core has its own clock, which counts from the stretch's start.
part of kernel

// Fewer ticks than this aren't worth setting the cores' clocks for.
const min_stretch = 8

// Runs as `advance` does, with each interruption that's due by the end.
internal fn Kernel.advance_under(edit self, edit strikes: Strikes, ticks: Size) {
  end = @now + ticks
  while @now < end and @unfinished > 0 {
    quiet = min(end, strikes.at) - @now
    if quiet < min_stretch { @advance_by_ticks(quiet) } else { @run_in_order(quiet) }
    while strikes.at == @now { @strike(edit strikes) }
  }
}

fn Kernel.strike(edit self, edit strikes: Strikes) {
  if @cores[strikes.core].running is some(id) {
    match strikes.cause {
      :preemption => @preempt(id)
      :migration => if strikes.destination() is some(core) { @migrate(id, core) }
      :signal => @signal(id)
    }
  }

  strikes.next()
}

// Runs a stretch with no interruptions. Cores only affect each other through memory, so each runs
// ahead until it needs a word, and then waits for the others to reach that tick.
fn Kernel.run_in_order(edit self, ticks: Size) {
  var due = List.filled(@cores.size, 0), tick = 0, last_end = 0
  while tick < ticks {
    var next: Int = ticks
    for core, edit time in due {
      if time == tick {
        time = @run_core(core, ticks, edit last_end, at => at <= tick)
      }

      next = min(next, time)
    }

    tick = next
  }

  @end_stretch(if @unfinished == 0 { last_end } else { ticks })
}

// Runs a core up to a time, and returns that, or else the tick at which it may not use its word.
inline fn Kernel.run_core(
  edit self,
  core: Size,
  until: Size,
  edit last_end: Int,
  may_use: fn(Size) -> Bool,
) -> Size {
  var clock = @cores[core].clock, stopped = until
  loop {
    clock += @take_switch(core)
    if clock >= until { break }
    id = @cores[core].running else @dispatch(core) else break
    if @tasks[id].budget.left > 0 {
      turn_end = clock + @tasks[id].budget.left
      clock = @tasks[id].sprint(clock, min(until, turn_end))
      if clock == until { break }
    }

    if @tasks[id].budget.left == 0 {
      @expire(id, core)
      if @cores[core].running is none or @tasks[id].budget.left > 0 { continue }
    }

    if @tasks[id].next_word(@memory) is not none and not may_use(clock) {
      stopped = clock
      break
    }

    unfinished = @unfinished
    @tick_task(id, core)
    clock += 1
    if @unfinished < unfinished { last_end = max(last_end, clock) }
  }

  @cores[core].clock = clock
  stopped
}

// Counts the whole of a core's switch at once, and returns its length.
fn Kernel.take_switch(edit self, core: Size) -> Size {
  ticks = replace(edit @cores[core].switching, 0)
  @switch_ticks += ticks
  ticks
}

// A core whose clock is past the end is switching, and gets back the ticks that it hasn't spent.
fn Kernel.end_stretch(edit self, ticks: Size) {
  for edit core in @cores {
    ahead = max(replace(edit core.clock, 0) - ticks, 0)
    core.switching += ahead
    @switch_ticks -= ahead
  }

  @now += ticks
}
