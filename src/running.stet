// Runs a kernel quickly, and leaves it just as `advance_by_ticks` would have. Time goes by in
// stretches, during which each core has its own clock, which counts from the stretch's start.
//
// Cores only affect each other by migrations and through memory, and per-core code seldom shares a
// word. So a stretch is first run with the cores *apart*, each going ahead by itself. If they turn
// out to have used a word in the wrong order, the stretch is undone. The ticks around that clash
// are then run *in order*, with each core waiting for the others before it uses memory.
//
// A fence has to find the other core just as it is at that tick. So it always counts as a clash,
// and in a kernel whose tasks may fence, the cores that run in order do so a tick at a time.
//
// These limit how far a core goes ahead while the cores are apart. They only affect speed.
// - A *stretch* is all that a clash undoes. Each is longer than the last, until one clashes.
// - A *round* is a part of a stretch that all the cores finish before any goes on, so that none
//   goes far past an early clash. Each is as long as all those before it.
// - A *lap* is a jump that a task makes, or a pass of the core's loop. Laps count our effort, where
//   ticks count the task's. A core that has run many may be spinning on a word that another has yet
//   to write, so it stops.
// - A *meeting* brings all the cores up to one time. There's one at the end of each round, and one
//   wherever a core has run out of laps.
// - A *stride* is how far the cores try to go from one meeting to the next. Once a core has run out
//   of laps, it's twice as far as they got last time, so that the others stay near it.
part of kernel

const min_stretch = 8  // Fewer ticks than this aren't worth setting the clocks for.
const first_ticks_per_task = 1 << 20  // Makes the first stretch worth saving the tasks for.
const min_round = 256  // In ticks. Stretches close in on a clash until it's this near.
const max_ticks_in_order = 1 << 16  // The longest that the cores go without trying to run apart.
const min_laps = 4096
const laps_per_core = 8  // A meeting visits every core, so a larger machine has fewer of them.

data Stretch {
  last_end: Int = 0,  // The time by which the tasks that have ended had done so.
  tick: Int = 0,      // The tick that every core has reached.
}

fn Stretch.note_end(edit self, time: Int) { @last_end = max(@last_end, time) }

// Two cores have used a word in the wrong order, or one is about to make a fence.
data Clash {}

// Runs as `advance` does, with each interruption that's due by the end.
internal fn Kernel.advance_under(edit self, edit strikes: Strikes, ticks: Size) {
  proof world.stays(world_of(self))
  end = @now + ticks

  // Stretches grow gradually, so a late clash undoes only part of the run.
  var ticks_apart = min(first_ticks_per_task * @unfinished.ceil_div(@cores.size), max_stretch)
  var round = min_round, ticks_in_order = min_round
  while end - @now >= min_stretch and @unfinished > 0 {
    var stretch = Stretch {}
    if @try_apart(edit strikes, edit stretch, round, min(ticks_apart, end - @now)) {
      round = stretch.tick
      ticks_apart = min(ticks_apart + ticks_apart / 2, max_stretch)
      ticks_in_order = max(ticks_in_order - stretch.tick, min_round)
      continue
    }

    // Shorter stretches close in on the clash, until it's in the first round.
    round = min_round
    ticks_apart = max(stretch.tick / 2, min_round)
    if stretch.tick < min_round {
      @advance_in_order(edit strikes, min(end, @now + ticks_in_order))
      ticks_in_order = min(2 * ticks_in_order, max_ticks_in_order)
    }
  }

  @advance_in_order(edit strikes, end)
}

// Runs a stretch of up to this many ticks, or returns false and changes nothing.
fn Kernel.try_apart(
  edit self,
  edit strikes: Strikes,
  edit stretch: Stretch,
  round: Tick,
  ticks: Tick,
) -> Bool {
  require @log.is_empty() and not @memory.has_claims()

  claim if not result {
    identical(@tasks, old @tasks) and @words() == (old self).words()
  }

  claim world_of(old self).runs_to(world_of(self))

  proof world.stays(world_of(self))
  before = (copy @cores, @unfinished, @switch_ticks, strikes)
  for done, core in @cores {
    invariant @log.undoes(@tasks, @tasks)
    invariant every earlier in @cores[..done] {
      if earlier.running is some(id) { @log.has(Int(id)) }
    }

    if core.running is some(id) { @log.save(id, @tasks, @links) }
  }

  @run_apart(edit strikes, edit stretch, round, ticks) catch _ {
    (@cores, @unfinished, @switch_ticks, strikes) = before
    @memory.undo_claims()
    @log.undo(edit @tasks, edit @links)
    for core in @cores { core.queue.cut_off(edit @links) }
    return false
  }

  @memory.release_claims()
  @log.clear()
  @end_stretch(stretch)
  true
}

// Runs a stretch round by round. It ends early if the log has grown large.
fn Kernel.run_apart(
  edit self,
  edit strikes: Strikes,
  edit stretch: Stretch,
  first_round: Tick,
  ticks: Tick,
) fails Clash {
  claim @keeps_undo(old self)
  claim world_of(old self).runs_to(world_of(self))

  proof world.stays(world_of(self))
  while stretch.tick < ticks and @unfinished > 0 {
    until = min(max(2 * stretch.tick, first_round), ticks)
    while strikes.at - @now <= until and @unfinished > 0 {
      invariant world_of(old self).runs_to(world_of(self))

      @strike_apart(edit strikes, edit stretch)
    }

    @catch_up_all(until, edit stretch)
    if @log.is_large() { return }
  }
}

// Only the cores that an interruption touches have to reach its time.
fn Kernel.strike_apart(edit self, edit strikes: Strikes, edit stretch: Stretch) fails Clash {
  claim @keeps_undo(old self)
  claim world_of(old self).runs_to(world_of(self))

  at = strikes.at - @now
  @catch_up(strikes.core, at, edit stretch)
  if @strike(edit strikes) is some((id, core)) {
    prove if (old self).has_saved_running() { @log.has(Int(id)) }
    @catch_up(core, at, edit stretch)
    @cores[core].clock = max(@cores[core].clock, at)  // An idle core's clock stands still.
    @migrate(id, core)
  }
}

// Brings one core up to a time, and the others too if it runs out of laps on the way.
fn Kernel.catch_up(edit self, core: Size, until: Tick, edit stretch: Stretch) fails Clash {
  claim @keeps_undo(old self)
  claim world_of(old self).runs_to(world_of(self))

  if @run_core_apart(core, until, edit stretch) < until { @catch_up_all(until, edit stretch) }
}

// Brings every core up to a time, with as many meetings as that takes.
fn Kernel.catch_up_all(edit self, until: Tick, edit stretch: Stretch) fails Clash {
  claim @keeps_undo(old self)
  claim world_of(old self).runs_to(world_of(self))

  proof world.stays(world_of(self))
  var stride: Int = until
  loop {
    var meeting = min(stretch.tick + stride, until)
    for core in 0..@cores.size { meeting = @run_core_apart(core, meeting, edit stretch) }
    stride = 2 * (meeting - replace(edit stretch.tick, meeting))
    if meeting == until { return }
  }
}

// Runs a core by itself, and returns the time that it reached. That's `until`, unless it ran out of
// laps first.
fn Kernel.run_core_apart(edit self, core: Size, until: Tick, edit stretch: Stretch) -> Int
    fails Clash {
  claim never uses Task.interrupt except [Kernel.expire]
  claim never uses Task.renew except [Kernel.expire]
  claim before Kernel.expire(kernel, id, _) { kernel.tasks[id].budget.left == 0 }
  claim @keeps_undo(old self)
  claim world_of(old self).runs_to(world_of(self))

  proof world.stays(world_of(self))
  var clock = @cores[core].clock, reached: Int = until, laps_left = @laps_between_meetings()
  while clock < until {
    invariant @keeps_undo(old self)

    clock += @take_switch(core, until - clock)
    if clock == until { break }
    if @cores[core].running is none and @cores[core].queue is :tasks(next, _) { @save_task(next) }
    id = @cores[core].running else @dispatch(core) else break
    clock = @sprint(id, clock, until, edit laps_left)
    if clock == until { break }
    if not take_lap(edit laps_left) {
      reached = clock
      break
    }

    if @end_turn_if_due(id, core) { continue }
    if @tasks[id].next_word(@memory, @config.cores) is some(word)
        and not @memory.claim_word(word, core, clock) {
      fail Clash {}
    }

    if @tasks[id].is_about_to_fence(@memory, @config.cores) { fail Clash {} }
    @tick_task(id, core)
    clock += 1
    if @tasks[id].has_ended() { stretch.note_end(clock) }
  }

  @cores[core].clock = clock
  reached
}

fn Kernel.laps_between_meetings(self) -> Int { min_laps + laps_per_core * @cores.size }

// Saves a task that's about to run, and starts to fetch the one that's behind it.
inline fn Kernel.save_task(edit self, id: TaskId) {
  @log.save(id, @tasks, @links)
  @tasks.prefetch(Int(@links[id].behind))
  @links.items.prefetch(Int(@links[id].behind))
}

// Makes the interruption that's due, unless it's a migration, which it returns.
inline fn Kernel.strike(edit self, edit strikes: Strikes) -> (TaskId, Size)? {
  claim @keeps_undo(old self)
  claim world_of(old self).runs_to(world_of(self))
  claim if result is some((id, _)) { @cores[old strikes.core].running == id }

  proof world.stays(world_of(self))
  var migration: (TaskId, Size)? = none
  if @cores[strikes.core].running is some(id) {
    match strikes.cause {
      :preemption => @preempt(id)
      :migration => if strikes.destination() is some(core) { migration = (id, core) }
      :signal => @signal(id)
    }
  }

  strikes.next()
  migration
}

// Runs up to a time with the cores in order, stopping all of them for each interruption.
fn Kernel.advance_in_order(edit self, edit strikes: Strikes, end: Int) {
  claim world_of(old self).runs_to(world_of(self))

  proof world.stays(world_of(self))
  while @now < end and @unfinished > 0 {
    invariant world_of(old self).runs_to(world_of(self))

    quiet = min(end, strikes.at) - @now
    if quiet < min_stretch or @may_fence { @advance_by_ticks(quiet) } else { @run_in_order(quiet) }
    while strikes.at == @now {
      if @strike(edit strikes) is some((id, core)) { @migrate(id, core) }
    }
  }
}

// Runs a stretch that has no interruptions or fences.
fn Kernel.run_in_order(edit self, ticks: Tick) {
  claim world_of(old self).runs_to(world_of(self))

  proof world.stays(world_of(self))
  var due = List.filled(@cores.size, 0), stretch = Stretch {}
  while stretch.tick < ticks {
    invariant world_of(old self).runs_to(world_of(self))

    var next: Int = ticks
    for core, edit time in due {
      if time == stretch.tick { time = @run_core_in_order(core, ticks, edit stretch) }
      next = min(next, time)
    }

    stretch.tick = next
  }

  @end_stretch(stretch)
}

// Runs a core, and returns the time that it reached. That's `until`, unless it came to a word that
// it has to wait for the other cores to use first.
inline fn Kernel.run_core_in_order(
  edit self,
  core: Size,
  until: Tick,
  edit stretch: Stretch,
) -> Int {
  claim never uses Task.interrupt except [Kernel.expire]
  claim never uses Task.renew except [Kernel.expire]
  claim before Kernel.expire(kernel, id, _) { kernel.tasks[id].budget.left == 0 }
  claim world_of(old self).runs_to(world_of(self))

  proof world.stays(world_of(self))
  var clock = @cores[core].clock, reached: Int = until
  while clock < until {
    clock += @take_switch(core, until - clock)
    if clock == until { break }
    id = @cores[core].running else @dispatch(core) else break

    // A core that spins on a word already waits for the others here, so laps only limit the sprint.
    var laps_left = min_laps
    clock = @sprint(id, clock, until, edit laps_left)
    if clock == until { break }
    if @end_turn_if_due(id, core) { continue }
    if @tasks[id].next_word(@memory, @config.cores) is not none and clock != stretch.tick {
      reached = clock
      break
    }

    @tick_task(id, core)
    clock += 1
    if @tasks[id].has_ended() { stretch.note_end(clock) }
  }

  @cores[core].clock = clock
  reached
}

// Sprints toward a time, as far as the task's slice allows, and returns the time that it reached.
inline fn Kernel.sprint(
  edit self,
  id: TaskId,
  from: Tick,
  until: Tick,
  edit laps_left: Int,
) -> Tick {
  claim identical(@cores, old @cores)
  claim @keeps_undo(old self)
  claim world_of(old self).runs_to(world_of(self))

  proof world.stays(world_of(self))
  left = @tasks[id].budget.left
  if left == 0 { return from }
  reached = @tasks[id].sprint(edit @memory, from, min(until, from + left), edit laps_left)
  proof one_runs(old self, id, self)
  reached
}

// Fires the timer if the task's slice has run out. Returns whether that ended its turn, which it
// doesn't if the task is extended.
inline fn Kernel.end_turn_if_due(edit self, id: TaskId, core: Size) -> Bool {
  if @tasks[id].budget.left > 0 { return false }
  @expire(id, core)
  @cores[core].running is none or @tasks[id].budget.left > 0
}

// Counts as much of a core's switch as there's time for, and returns its length.
fn Kernel.take_switch(edit self, core: Size, time_left: Size) -> Size {
  ticks = min(@cores[core].switching, time_left)
  @cores[core].switching -= ticks
  @switch_ticks += ticks
  ticks
}

// A core that went on switching after the last task had ended gets those ticks back.
fn Kernel.end_stretch(edit self, stretch: Stretch) {
  ticks = if @unfinished == 0 { stretch.last_end } else { stretch.tick }
  for edit core in @cores {
    ahead = max(replace(edit core.clock, 0) - ticks, 0)
    core.switching += ahead
    @switch_ticks -= ahead
  }

  @now += ticks
}

spec fn Kernel.has_saved_running(self) -> Bool {
  every at, task in @tasks {
    if task.state is :running { @log.has(at) }
  }
}

// Whether an undo would give the same words and tasks now as it would have earlier.
spec fn Kernel.keeps_undo(self, earlier: Kernel) -> Bool {
  @memory.undone() == earlier.memory.undone()
    and if earlier.has_saved_running() {
      @has_saved_running()
        and @tasks.size == earlier.tasks.size
        and (every at in 0..@tasks.size {
          if earlier.log.has(at) { @log.has(at) }
        })
        and every tasks: List<Task> {
          if earlier.log.undoes(earlier.tasks, tasks) { @log.undoes(@tasks, tasks) }
        }
    }
}

proof fn still_keeps_undo(first: Kernel, second: Kernel, third: Kernel) {
  about second.keeps_undo(first), third.keeps_undo(second)

  claim if second.keeps_undo(first) and third.keeps_undo(second) { third.keeps_undo(first) }
}
