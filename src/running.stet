part of kernel

// Runs as `advance` does, with each interruption that's due by the end.
internal fn Kernel.advance_under(edit self, edit strikes: Strikes, ticks: Size) {
  end = @now + ticks
  while @now < end and @unfinished > 0 {
    @advance(min(end, strikes.at) - @now)
    while strikes.at == @now { @strike(edit strikes) }
  }
}

fn Kernel.strike(edit self, edit strikes: Strikes) {
  if @cores[strikes.core].running is some(id) {
    match strikes.cause {
      :preemption => @preempt(id)
      :migration => if strikes.destination() is some(core) { @migrate(id, core) }
      :signal => @signal(id)
    }
  }

  strikes.next()
}
