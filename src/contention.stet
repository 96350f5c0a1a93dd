// Works out the report that a kernel would give for a comparison's workload under the shared lock,
// without running each turn of the spin loop. It follows the timing of the code that
// comparison.stet and per_core.stet emit, and comparison.tests checks it against that code on a
// real kernel.
//
// A spinning task's failed exchanges come a fixed *period* apart, so long as each misses the cache.
// They all do while two cores, the *witnesses*, keep spinning, since one of those takes the word
// between any two uses by another core. Only the holder has to be followed then. At other times,
// each exchange is made in order.
part contention_turns

import ./agenda { Agenda, Event }
import ./comparison { Workload }
import ./kernel { Config, StillRunning }
import ./memory { Memory }
import ./noise { Noise }
import ./per_core { shared_lock_tries }
import ./report { Report }
import ./stats { Stats }
import ./strikes { Strikes }

// The next instruction of a task that matters to the others, apart from its exchanges. `lead` is
// the number of one-tick instructions just before it.
table Action   | lead: Int {
  yield        | 3
  load_count   | 1
  store_count  | 1
  load_first   | 1
  load_second  | 1
  store_second | 0
  load_head    | 1
  store_link   | 0
  store_head   | 0
  unlock       | 1
  halt         | 2
}

// The action that follows each one on the data, in an increment, a pop and a push.
table after(action: Action) -> Action {
  :load_count                => :store_count
  :store_count               => :unlock
  :load_first                => :load_second
  :load_second               => :store_second
  :store_second              => :unlock
  :load_head                 => :store_link
  :store_link                => :store_head
  :store_head                => :unlock
  :yield or :unlock or :halt => panic("what follows depends on the task")
}

const lock_lead = 3   // The instructions before a lock's first exchange.
const yield_lead = 2  // Those between a yield and the next exchange.
const data_word = 0

// Looking at this many cores takes about as long as making one exchange. It only affects speed.
const cores_per_exchange = 16

// A task's place in its code is its distance, in ticks, from its action.
data Contender {
  behind: Size,
  action: Action = :yield,
  wait: Int,  // The distance once its latest turn is over. A negative one is to a past action.
  span: Int,  // Any distance beyond this is a stall or a signal.
  is_signaled: Bool = false,  // Whether a signal was the last thing to shorten the span.
  rounds_left: Int,
  node: Int = 0,  // The one that it has popped.
  loaded: Int = 0,
}

// Whether its last turn ended with a yield. Any other action has been run, and has led to the next,
// before the turn is over. So a yield is the only one that a waiting task can be past.
inline fn Contender.has_yielded(self) -> Bool { @wait < 0 }

// A use of the lock's word. The fields are in the order that makes a later use the greater.
data Use { tick: Int, core: Size }

Use is Ordered

// Whether a use by this core, coming next, would miss the cache. The first one of a run doesn't.
inline fn Use.makes_miss(self, core: Size) -> Bool { @tick != long_ago and @core != core }

type Contention {
  workload: Workload,
  config: Config,
  period: Period,
  strikes: Strikes,
  memory: Memory,
  tasks: List<Contender>,
  cores: List<Turn>,
  agenda: Agenda,  // Of each core's next event. It's out of date while exchanges are being skipped.
  lagging: List<Size>,  // Scratch space for begin_all_turns_before.
  unfinished: Int,
  halting: Int = 0,  // The tasks whose action is to halt.
  holder_core: Size? = none,
  // While exchanges are being skipped, this may be out of date.
  last_use: Use = Use { tick: long_ago, core: 0 },
  witnesses: (Size, Size) = (0, 0),
  witnessed_until: Int = 0,
  searches_to_skip: Int = 0,  // For witnesses, after one that found none.
  // Exchanges are counted in batches, since most are skipped: all of a task's tries once it has
  // yielded, or those that it needed once it has the lock. Their misses aren't in `stats`.
  stats: Stats = Stats {},
  exchange_hits: Int = 0,  // The exchanges that didn't miss the cache. A skipped one always misses.
  turns: Int = 0,
  idle_ticks: Int = 0,  // The time that cores have waited for a task to come.
}

// The limit keeps `remainder` exact.
data Period { ticks: Int where 1 <= it <= max_period, inverse: Int where 0 <= it <= (1 << 48) + 1 }

const max_period = 1 << 20

// Returns `distance % ticks` without dividing, for a distance within one round of tries.
inline fn Period.remainder(self, distance: Int) -> Int {
  distance - ((distance * @inverse) >> 48) * @ticks
}

fn period_of(config: Config) -> Int {
  1 + config.costs.cache_miss + config.costs.atomic + Action.yield.lead
}

// After a shorter switch, a core's next task could find the lock still in the cache. With more
// cores than ticks in a slice, a kernel may be faster, since it needn't put their turns in order.
pub fn can_model(config: Config) -> Bool {
  period_of(config) <= min(config.costs.switch + 1, max_period)
    and config.cores <= config.policy.slice
}

// Returns the report, and the memory at the end.
pub fn run(
  workload: Workload,
  config: Config,
  take words: List<Int>,
  noise: Noise,
  max_ticks: Size,
) -> (Report, List<Int>) fails StillRunning {
  require can_model(config)

  var model = Contention(workload, config, words, noise)
  while model.unfinished > 0 {
    Event { time: tick, core } = model.agenda.first()
    if tick < min(model.strikes.at, max_ticks) {
      model.handle_event(tick, core, max_ticks)
    } else if model.strikes.at < max_ticks {
      for touched in model.strike() { model.reschedule(touched) }
    } else {
      fail StillRunning { tasks: model.unfinished }
    }
  }

  (model.report(), model.memory.words)
}

fn Contention.new(
  workload: Workload,
  config: Config,
  take words: List<Int>,
  noise: Noise,
) -> Contention {
  period = period_of(config)
  var model = Contention {
    workload,
    config,
    period: Period { ticks: period, inverse: (1 << 48) / period + 1 },
    strikes: Strikes(noise, config.cores, now: 0),
    memory: Memory(words),
    tasks: [],
    cores: List.filled(config.cores, Turn { end: -config.costs.switch }),
    agenda: Agenda(config.cores),
    lagging: List<Size>.filled(config.cores, 0),
    unfinished: workload.tasks,
  }

  wait = 1 + model.round_span()
  for id in 0..workload.tasks {
    model.tasks.push(Contender { behind: id, wait, span: wait, rounds_left: workload.rounds })
    model.enqueue(id, id % config.cores, now: 0)
  }

  model.reschedule_all()
  model
}

fn Contention.tries_span(self) -> Int { shared_lock_tries * @period.ticks }

// The distance from a round's work to its first yield.
fn Contention.round_span(self) -> Int { @workload.work + lock_lead + @tries_span() }

// The time of its next exchange or action, or else of the start of the core's next turn.
inline fn Turn.next_event(self, core: Size, last_use: Use, period: Period) -> Int {
  from = max(last_use.tick + Int(core <= last_use.core), @from)
  next = from + period.remainder(max(@acts_at - from, 0))
  if next < @until { next } else { @next_start }
}

// An event that's handled in order changes the next event of no other core.
fn Contention.reschedule(edit self, core: Size) {
  @agenda.set(core, @cores[core].next_event(core, @last_use, @period))
}

fn Contention.reschedule_all(edit self) {
  @agenda.set_all(core => @cores[core].next_event(core, @last_use, @period))
}

fn Contention.handle_event(edit self, tick: Int, core: Size, max_ticks: Size) {
  if tick == @cores[core].next_start {
    @begin_turns_before(core, tick + 1)
  } else if @tasks[@cores[core].task].action is not :yield {
    @act(core, is_witnessed: false)
  } else if @exchange(tick, core) and @halting == 0 and @is_witnessed(tick) {
    @follow_holder(max_ticks)
    return @reschedule_all()
  }

  @reschedule(core)
}

// Returns whether it missed the cache. Either way, the lock is then held.
fn Contention.exchange(edit self, tick: Int, core: Size) -> Bool {
  is_miss = @last_use.makes_miss(core)
  @last_use = Use { tick, core }
  stall = @config.costs.atomic + @config.costs.cache_miss * Int(is_miss)
  rest = @cores[core].acts_at - tick - @period.ticks
  if not is_miss { @exchange_hits += 1 }

  if @holder_core is none {
    @holder_core = core
    @stats.atomics += shared_lock_tries - rest / @period.ticks
    action: Action = match @workload.job {
      :counters => :load_count
      :free_lists => if @tasks[@cores[core].task].node == 0 { :load_first } else { :load_head }
    }

    @aim(core, tick, stall, action.lead, action)
  } else if not is_miss {
    @aim(core, tick, stall, Action.yield.lead + rest, :yield)
  }

  is_miss
}

// Skips the others' exchanges until the lock is free, the witnesses run out or time does.
fn Contention.follow_holder(edit self, max_ticks: Size) {
  while @holder_core is some(core) {
    until = min(min(@strikes.at, max_ticks), @witnessed_until)
    turn = @cores[core]
    if turn.acts_at < min(turn.until, until) {
      @act(core, is_witnessed: true)
    } else if turn.next_start < until {
      @begin_turns_before(core, turn.next_start + 1)
    } else if until == @strikes.at and until < max_ticks {
      @strike()
    } else {
      @begin_all_turns_before(until)
      if until < max_ticks and @is_witnessed(until) { continue }
      for other in 0..@cores.size { @note_skipped_use(other, until) }
      return
    }
  }

  @begin_all_turns_before(@last_use.tick)
}

// Whether two cores have been spinning for a period, and go on after this tick. If the witnesses
// have stopped, it takes the two that will go on longest. That search looks at every core, so once
// it has failed, it isn't repeated until the exchanges since have cost about as much.
fn Contention.is_witnessed(edit self, tick: Int) -> Bool {
  if @witnessed_until > tick { return true }
  if @searches_to_skip > 0 {
    @searches_to_skip -= 1
    return false
  }

  var longest = 0, second = 0, best = 0, runner_up = 0
  for core, turn in @cores {
    until = if turn.from <= tick - @period.ticks { turn.until } else { 0 }
    runner_up = if until > longest { best } else if until > second { core } else { runner_up }
    if until > longest { best = core }
    second = max(second, min(longest, until))
    longest = max(longest, until)
  }

  @witnesses = (best, runner_up)
  @witnessed_until = second
  if second <= tick { @searches_to_skip = @cores.size / cores_per_exchange }
  second > tick
}

// Brings last_use up to date with a core's last exchange before this time.
fn Contention.note_skipped_use(edit self, core: Size, now: Int) {
  turn = @cores[core]
  until = min(turn.until, now)
  if until <= turn.from { return }
  tick = until + @period.remainder(turn.acts_at - until) - @period.ticks
  if tick >= turn.from and Use { tick, core } > @last_use { @last_use = Use { tick, core } }
}

// Runs the action of the task that's on this core.
fn Contention.act(edit self, core: Size, is_witnessed: Bool) {
  tick = @cores[core].acts_at
  edit task = @tasks[@cores[core].task]
  word = if task.action is :load_second | :store_link { task.node } else { data_word }
  match task.action {
    :load_count | :load_second | :load_head => task.loaded = @memory.words[word]
    :load_first => task.node = @memory.words[word]  // There's a node for every task.
    :store_count => @memory.write(word, task.loaded + 1)
    :store_second | :store_link => @memory.write(word, task.loaded)
    :store_head => @memory.write(word, replace(edit task.node, 0))
    :unlock => return @unlock(core, tick, is_miss: is_witnessed or @last_use.makes_miss(core))
    :halt => return @halt(core, tick)
    :yield => panic("a yield is part of its turn's plan")
  }

  next = after(task.action)
  is_miss = @memory.fetch(word, core)
  stall = @charge(is_miss)
  @aim(core, tick, stall, next.lead, next)
}

fn Contention.unlock(edit self, core: Size, tick: Int, is_miss: Bool) {
  @holder_core = none
  @last_use = Use { tick, core }
  stall = @charge(is_miss)
  edit task = @tasks[@cores[core].task]
  if task.node != 0 {
    // The workload tests the node for 0, and then so does its push.
    return @aim(core, tick, stall, 2 + lock_lead + @tries_span(), :yield)
  }

  task.rounds_left -= 1
  lead = Action.halt.lead + Int(@workload.job is :free_lists)  // A push is counted too.
  if task.rounds_left > 0 { return @aim(core, tick, stall, lead + @round_span(), :yield) }

  @halting += 1
  @aim(core, tick, stall, lead, :halt)
}

fn Contention.halt(edit self, core: Size, tick: Int) {
  @end_turn(core, tick + 1)
  @dequeue(core)
  @halting -= 1
  @unfinished -= 1
}

// Counts a miss, and returns its stall.
fn Contention.charge(edit self, is_miss: Bool) -> Int {
  @stats.cache_misses += Int(is_miss)
  @config.costs.cache_miss * Int(is_miss)
}

// The instruction at this tick stalls, and then `span` ticks of code lead to the task's next
// action.
inline fn Contention.aim(edit self, core: Size, tick: Int, stall: Int, span: Int, action: Action) {
  edit task = @tasks[@cores[core].task]
  (task.action, task.span, task.is_signaled) = (action, span, false)
  @cores[core].acts_at = tick + 1 + stall + span
  @replan(core, tick)
}

// There's no handler, so a signal just puts off the task's next instruction.
fn Contention.signal(edit self, core: Size, now: Int) {
  id = @cores[core].task
  distance = @cores[core].acts_at - now
  delay = 1 + @config.costs.signal
  is_pending = @tasks[id].is_signaled and distance >= @tasks[id].span + delay
  if is_pending { return }

  span = @next_instruction(min(distance, @tasks[id].span), has_work: @tasks[id].node == 0)
  (@tasks[id].span, @tasks[id].is_signaled) = (span, true)
  @stats.signals += 1
  @cores[core].acts_at += delay
  @replan(core, now)
}

// Rounds a distance down past the rest of an exchange, or of a round's work.
fn Contention.next_instruction(self, distance: Int, has_work: Bool) -> Int {
  if distance < @tries_span() {
    distance - max(@period.remainder(distance) - Action.yield.lead, 0)
  } else if has_work and distance < @round_span() {
    min(distance, @tries_span() + lock_lead)
  } else {
    distance
  }
}

fn Contention.report(self) -> Report {
  elapsed = @cores.map(turn => turn.end).max() else panic("there's a core")
  switch = @config.costs.switch
  last_turns = @cores.filter(turn => turn.end > 0)
  between_turns = (@turns - last_turns.size) * switch
  ticks = last_turns.sum(turn => turn.end) - between_turns - @idle_ticks
  exchange_misses = @stats.atomics - @exchange_hits
  Report {
    elapsed,
    stats: Stats { ..@stats, ticks, cache_misses: @stats.cache_misses + exchange_misses },
    switch_ticks: between_turns + last_turns.sum(turn => min(switch, elapsed - turn.end)),
    faults: 0,
    extensions: 0,
    borrowed_ticks: 0,
    repaid_ticks: 0,
  }
}
