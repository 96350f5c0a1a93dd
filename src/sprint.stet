// Runs many of a task's ticks at once, with the result that `tick` would have had.
part of task

// Runs from one time to another within the turn, and returns the time that it reached. It stops
// early at anything that needs `tick`, such as a word that its core hasn't claimed, and at a jump
// that takes its last lap.
internal inline fn Task.sprint(
  edit self,
  edit memory: Memory,
  from: Tick,
  until: Tick,
  edit laps_left: Int,
) -> Tick {
  require @state is :running
  require from <= until <= from + @budget.left

  // Each tick comes out of the turn, and nothing is restarted.
  claim @stats.ticks + @budget.left == old @stats.ticks + old @budget.left
  claim @budget.debt == old @budget.debt and @stats.retries == old @stats.retries
  claim if (old self).has_signal_due() {
    @context == old @context and memory.words == old memory.words
  }

  claim (old self).view(old memory.words).leads_to(@view(memory.words))
  claim memory.undone() == (old memory).undone()

  proof model.stays(@view(memory.words))
  var clock = from + @stall
  if clock < until and not @has_signal_due() {
    clock = @run_steps(edit memory, clock, until, edit laps_left)
  }

  reached = min(clock, until)
  @stall = clock - reached
  @stats.ticks += reached - from
  @budget.spend_in_turn(reached - from)

  // It has spent time on an attempt exactly if it's midway through a section.
  if @attempt_ticks > 0 { @attempt_ticks += reached - from }
  reached
}

// Runs the steps that begin before `until`, and returns the time at which the last is paid for.
inline fn Task.run_steps(
  edit self,
  edit memory: Memory,
  from: Tick,
  until: Tick,
  edit laps_left: Int,
) -> Int {
  require @state is :running

  claim memory.undone() == (old memory).undone()
  claim (old self).view(old memory.words).leads_to(@view(memory.words))
  claim @has_noted_since(old self)

  spec start = @view(memory.words)
  proof model.stays(start)
  steps = @program.steps.by_address[..]
  passages = @program.steps.passages[..]
  core = @core
  edit registers = @context.registers
  var clock: Int = from, pc: Int = @context.pc, commits = 0
  while clock < until {
    invariant memory.undone() == (old memory).undone()
    invariant start.leads_to(start.moved(pc, registers, memory.words).add_commits(commits))

    spec view = start.moved(pc, registers, memory.words).add_commits(commits)
    proof model.acts(start, view, :execute)
    var step = steps[pc]
    if step is :passage(number, point) {
      passage = passages[number]
      if passage.cross(point, edit registers, edit memory, core, clock, until) is some(crossing) {
        commits += crossing.commits
        spec crossed = start.moved(crossing.pc, registers, memory.words).add_commits(commits)
        proof model.goes_on(start, view, crossed)
        proof model.acts(start, crossed, :execute)
        (pc, clock) = past_work(steps, crossing.pc, crossing.clock)
        continue
      }

      step = passage.steps[point]
    }

    prove step.is_for(start.thread.program.code, start.thread.program.sections, pc)
    match step {
      :slow | :passage(_, _) => break
      :work(ticks) => (pc, clock) = (pc + 1, clock + ticks)
      :set(to, value) => {
        registers[Int(to)] = value
        (pc, clock) = (pc + 1, clock + 1)
      }
      :add(to, source, amount) => {
        registers[Int(to)] = registers[Int(source)].checked_add(amount) else break
        (pc, clock) = (pc + 1, clock + 1)
      }
      :read_core(to) => {
        registers[Int(to)] = core
        (pc, clock) = (pc + 1, clock + 1)
      }
      :load(to, base, offset) => {
        word = registers[Int(base)].checked_add(offset) else break
        if not memory.is_held(word, core) { break }
        memory.renew_claim(word, clock)
        registers[Int(to)] = memory.words[word]
        (pc, clock) = (pc + 1, clock + 1)
      }
      :store(source, base, offset) | :commit(source, base, offset) => {
        word = registers[Int(base)].checked_add(offset) else break
        if not memory.is_held(word, core) { break }
        memory.write_held(word, registers[Int(source)], clock)
        if step is :commit(_, _, _) {
          commits += 1
          @attempt_ticks = 0
        }

        (pc, clock) = (pc + 1, clock + 1)
      }
      :jump(target) => {
        if not take_lap(edit laps_left) { break }
        (pc, clock) = (target, clock + 1)
      }
      :jump_if_zero(test, target) => {
        if not take_lap(edit laps_left) { break }
        (pc, clock) = (if registers[Int(test)] == 0 { Int(target) } else { pc + 1 }, clock + 1)
      }
      :jump_unless_zero(test, target) => {
        if not take_lap(edit laps_left) { break }
        (pc, clock) = (if registers[Int(test)] != 0 { Int(target) } else { pc + 1 }, clock + 1)
      }
      :increment(first) => {
        word = core + first
        if clock + 4 >= until or not memory.is_held(word, core) { break }
        count = memory.words[word].checked_add(1) else break
        memory.write_held(word, count, clock + 3)
        (registers[Int(slot)], registers[Int(scratch)]) = (core, count)
        commits += 1
        proof ready_made.increments(start, view, core, first)
        proof works(start, ready_made.incremented(view, core, first))
        (pc, clock) = past_work(steps, pc + 4, clock + 4)
      }
      :pop(to, first) => {
        head = core + first
        if clock + 5 >= until or not memory.is_held(head, core) { break }
        node = memory.words[head]
        if node == 0 {
          memory.renew_claim(head, clock + 1)
          (registers[Int(slot)], registers[Int(to)]) = (core, 0)
          proof ready_made.pops(start, view, core, to, first)
          proof works(start, ready_made.popped(view, core, to, first))
          (pc, clock) = past_work(steps, pc + 5, clock + 3)
          continue
        }

        if not memory.is_held(node, core) { break }
        next = memory.words[node]
        memory.renew_claim(node, clock + 4)
        memory.write_held(head, next, clock + 4)
        (registers[Int(slot)], registers[Int(scratch)], registers[Int(to)]) = (core, next, node)
        commits += 1
        proof ready_made.pops(start, view, core, to, first)
        proof works(start, ready_made.popped(view, core, to, first))
        (pc, clock) = past_work(steps, pc + 5, clock + 5)
      }
      :push(source, first) => {
        (head, node) = (core + first, registers[Int(source)])
        if clock + 4 >= until or not memory.is_held(head, core) or not memory.is_held(node, core) {
          break
        }

        next = memory.words[head]
        memory.write_held(node, next, clock + 3)
        memory.write_held(head, node, clock + 3)
        (registers[Int(slot)], registers[Int(scratch)]) = (core, next)
        commits += 1
        proof ready_made.pushes(start, view, core, source, first)
        proof works(start, ready_made.pushed(view, core, source, first))
        (pc, clock) = past_work(steps, pc + 4, clock + 4)
      }
    }
  }

  if pc >= @program.code.size { panic("no step leads out of the code") }
  @context.pc = pc
  @stats.commits += commits
  if commits > 0 { @budget.note_commit() }
  clock
}

// Counts one, and returns whether there are more. No code goes on for long without a jump, so laps
// measure its effort, and cost less than counting every step.
internal inline fn take_lap(edit laps_left: Int) -> Bool {
  laps_left -= 1
  laps_left > 0
}

// Work often follows a section, and taking it at once saves a trip round the loop.
inline fn past_work(steps: [Step], pc: Int, clock: Tick) -> (Int, Int) {
  if steps[pc] is :work(ticks) { (pc + 1, clock + ticks) } else { (pc, clock) }
}

// The word that its next tick will fetch, if there is one. A taking from a core that doesn't exist
// faults before it gets that far.
internal fn Task.next_word(self, memory: Memory, cores: Size) -> Size? {
  if @stall > 0 or @has_signal_due() { return none }
  instruction = @program.code[@context.pc]
  (base, offset) = try instruction.word()
  if instruction.may_fence() and not 0 <= @value(base) < cores { return none }
  word = try @value(base).checked_add(offset)
  if 0 <= word < memory.words.size { word } else { none }
}

// Whether its next tick will fence a core, unless it faults. A taking that finds 0 doesn't.
internal fn Task.is_about_to_fence(self, memory: Memory, cores: Size) -> Bool {
  if @stall > 0 or @has_signal_due() or not @program.code[@context.pc].may_fence() { return false }
  word = @next_word(memory, cores) else return true
  memory.words[word] != 0
}

// The model can take any work that's next, as `past_work` does.
proof fn works(start: View, view: View) {
  claim if start.leads_to(view) and view.thread.instruction() is some(:work(_)) {
    start.leads_to(view.at(view.thread.frame.pc + 1))
  }

  model.acts(start, view, :execute)
}
