// The model's scheduler. A turn is planned as it begins, on the assumption that every
// exchange will fail and miss, and is planned again if anything else happens.
part of contention

// Times for what won't happen, and for what's over or has never happened.
const distant = 1 << 61  // Later than any run goes on, with room to add to it.
const long_ago = -1      // Earlier than any run's first tick.

// A core's latest turn, which may be over. The core's tasks form a ring, with `task` at the back.
data Turn {
  size: Int = 0,
  task: Size = 0,
  ahead: Size = 0,  // The task that a running one is behind.
  start: Int = 0,
  expires_at: Int = 0,
  acts_at: Int = long_ago,
  // Its exchanges, or else its action, are in from..until. A turn that has been cut short has none.
  from: Int = 0,
  until: Int = long_ago,
  end: Int,
  next_start: Int = distant,
}

// Whether a strike that comes just before this tick finds the task still on its core.
inline fn Turn.is_running(self, now: Int) -> Bool { now <= @until }

inline fn Turn.plan(edit self, edit task: Contender, tries_span: Int, switch: Size) {
  if task.action is :yield {
    @from = max(@start, @acts_at - min(task.span, tries_span))
    @until = min(@expires_at, @acts_at)
    @end = min(@expires_at, @acts_at + 1)
  } else {
    @from = @acts_at
    @until = min(@expires_at, @acts_at + 1)
    @end = @expires_at
  }

  task.wait = @acts_at - @end
  @next_start = @end + switch
}

inline fn Contention.replan(edit self, core: Size, now: Int) {
  tries_span = @tries_span()
  edit turn = @cores[core]
  turn.plan(edit @tasks[turn.task], tries_span, @config.costs.switch)
  @disturb(core, now)
}

inline fn Contention.disturb(edit self, core: Size, now: Int) {
  is_witness = (core == @witnesses.0) | (core == @witnesses.1)
  @witnessed_until = min(@witnessed_until, if is_witness { now } else { distant })
}

inline fn Contention.begin_turn(edit self, core: Size) {
  tries_span = @tries_span()
  edit turn = @cores[core]
  turn.ahead = turn.task
  turn.task = @tasks[turn.task].behind
  edit task = @tasks[turn.task]
  has_yielded = task.has_yielded()

  // Which way the `if`s below go can't be predicted. Working out their sums first lets the compiler
  // choose between the values without a branch.
  (span_after_yield, slice_end) = (yield_lead + tries_span, turn.next_start + @config.policy.slice)
  task.span = if has_yielded { span_after_yield } else { task.span }

  // A task that has its core to itself goes from turn to turn with no switch.
  turn.start = turn.next_start
  turn.expires_at = if turn.size == 1 { distant } else { slice_end }
  turn.acts_at = turn.start + if has_yielded { task.span } else { task.wait }
  turn.plan(edit task, tries_span, @config.costs.switch)
  @stats.atomics += shared_lock_tries * Int(has_yielded)
  @turns += 1
}

fn Contention.begin_turns_before(edit self, core: Size, now: Int) {
  while @cores[core].next_start < now { @begin_turn(core) }
}

// The cores take a turn each in rotation, so that there are few branches to mispredict.
fn Contention.begin_all_turns_before(edit self, now: Int) {
  var count = 0
  for core, turn in @cores {
    @lagging[count] = core
    count += Int(turn.next_start < now)
  }

  while count > 0 {
    for at in 0..replace(edit count, 0) {
      core = @lagging[at]
      @begin_turn(core)
      @lagging[count] = core
      count += Int(@cores[core].next_start < now)
    }
  }
}

// Returns the cores that it may have changed, which are the same unless a task was migrated.
fn Contention.strike(edit self) -> ignorable [Size; 2] {
  (now, core) = (@strikes.at, @strikes.core)
  var next_core = core
  @begin_turns_before(core, now)
  if @cores[core].is_running(now) {
    @note_skipped_use(core, now)
    match @strikes.cause {
      :preemption => @end_turn(core, now)
      :migration => if @strikes.destination() is some(destination) {
        next_core = destination
        @migrate(core, next_core, now)
      }
      :signal => @signal(core, now)
    }
  }

  @strikes.next()
  [core, next_core]
}

fn Contention.end_turn(edit self, core: Size, now: Int) {
  @cores[core].expires_at = now
  @replan(core, now)
  @cores[core].until = long_ago
}

fn Contention.migrate(edit self, core: Size, next_core: Size, now: Int) {
  id = @cores[core].task
  if @tasks[id].action is not (:yield | :halt) { @holder_core = next_core }
  @end_turn(core, now)
  @dequeue(core)
  @begin_turns_before(next_core, now)
  @enqueue(id, next_core, now)
}

// Takes the task whose turn has just ended out of its ring.
fn Contention.dequeue(edit self, core: Size) {
  edit turn = @cores[core]
  @tasks[turn.ahead].behind = @tasks[turn.task].behind
  turn.task = turn.ahead
  turn.size -= 1
  if turn.size == 0 { turn.next_start = distant }
}

fn Contention.enqueue(edit self, id: Size, core: Size, now: Int) {
  edit turn = @cores[core]
  turn.size += 1
  if turn.size == 1 {
    ready_at = turn.end + @config.costs.switch
    (turn.task, turn.next_start) = (id, max(ready_at, now))
    @idle_ticks += turn.next_start - ready_at
    @tasks[id].behind = id
    return
  }

  is_running = turn.is_running(now)
  ahead = if is_running { replace(edit turn.ahead, id) } else { replace(edit turn.task, id) }
  behind = replace(edit @tasks[ahead].behind, id)
  @tasks[id].behind = behind
  if is_running and turn.size == 2 {
    turn.expires_at = turn.start + (now - turn.start).round_up(@config.policy.slice)
    @replan(core, now)
  }
}
