// The processor, which runs a task one tick at a time. sprint.stet runs many ticks at once.
part of task

// What a tick did, as far as the scheduler cares.
pub type Outcome = ran | yielded | ended | fenced(core: Size)

internal fn Task.tick(edit self, edit memory: Memory, costs: Costs, cores: Size) -> Outcome {
  require @state is :running
  require @budget.left > 0 or @may_extend()

  // Each tick comes out of the turn or is owed, and only a repeated loser in a section can owe one.
  claim @stats.ticks == old @stats.ticks + 1
  claim @budget.debt - @budget.left == old @budget.debt - old @budget.left + 1
  claim if @budget.debt > old @budget.debt {
    old @budget.losses >= @budget.turn_policy.losses_to_qualify and (old self).section() is not none
  }

  // An extension lasts until the task commits, leaves its section, restarts or reaches the cap,
  // or until it would leave the next turn no tick.
  claim if @budget.debt > old @budget.debt and @state is :running {
    @may_extend()
      == (@budget.debt < @budget.turn_policy.extension_cap
        and @budget.debt + 1 < @budget.policy.slice
        and @stats.commits == old @stats.commits
        and @stats.retries == old @stats.retries
        and @is_in_section_of(old self))
  }

  // An extension can't fail once the task has jumped out of its section.
  claim if (old self).is_inside() and not @is_in_section_of(old self) { @budget.lent_in is none }

  // A commit is the last store of a section, and leaves the task just past that section.
  claim @stats.commits == old @stats.commits
    or (@stats.commits == old @stats.commits + 1
      and @context.pc == old @context.pc + 1
      and any section in @program.sections { section.commit == old @context.pc })

  // A signal is delivered before the next instruction, and nothing else in a tick causes a restart.
  claim if old @stall == 0 and old @is_signal_pending and old @interrupted is none {
    (old self).is_redirected(:signal, @interrupted?.pc else @context.pc, @stats.retries)
      and memory.words == old memory.words
  } else {
    @stats.retries == old @stats.retries
  }

  // It asks for a fence exactly when an instruction makes one, and then counts it and pays for it.
  claim match result {
    :fenced(core) => (old self).fenced_core(old memory.words, cores) == core
      and @stats.fences == old @stats.fences + 1
      and @stats.commits == old @stats.commits
      and @stall == costs.fence + costs.cache_miss * (@stats.cache_misses - old @stats.cache_misses)
    else =>
      (old self).fenced_core(old memory.words, cores) is none and @stats.fences == old @stats.fences
  }

  claim if result is :fenced(_) and (old self).thread().taking() is not none {
    identical(@view(memory.words), (old self).view(old memory.words).taken())
  } else {
    (old self).view(old memory.words).leads_to(@view(memory.words))
  }

  claim if (old self).is_undoable(old memory, cores) { memory.undone() == (old memory).undone() }

  // A sprint charges no miss for a word that its core has claimed, so the tick that the word was
  // claimed for has to fetch it, even if it faults.
  claim if (old self).next_word(old memory, cores) is some(word) { memory.is_cached(word, @core) }

  spec start = @view(memory.words)
  proof model.stays(start)
  @budget.spend()
  @stats.ticks += 1
  if @stall > 0 {
    if @section() is not none { @attempt_ticks += 1 }
    @stall -= 1
    return :ran
  }

  if @has_signal_due() {
    @deliver_signal(costs)
    return :ran
  }

  pc = @context.pc
  section = @section()
  outcome = @execute(edit memory, costs, cores) catch fault {
    @state = :faulted(fault, pc)
    :ended
  }

  proof {
    model.acts(start, start, :end)
    model.acts(start, start, :execute)
    model.acts(start, start.execute(), :wait)
  }

  is_still_inside = section is some(entered) and entered.contains(@context.pc)
  @attempt_ticks = if is_still_inside { @attempt_ticks + 1 } else { 0 }
  if not is_still_inside { @budget.note_exit() }
  outcome
}

fn Task.execute(edit self, edit memory: Memory, costs: Costs, cores: Size) -> Outcome fails Fault {
  spec start = (old self).view(old memory.words)

  proved require @state is :running

  claim identical(
    @view(memory.words),
    if fails {
      start
    } else {
      match result {
        :ran => start.execute()
        :fenced(_) => if start.thread.taking() is none { start.execute() } else { start.taken() }
        :yielded => start.execute().after(:wait)
        :ended => start.after(:end)
      }
    },
  )

  pc = @context.pc
  var next = pc + 1, outcome = Outcome.ran
  match @program.code[pc] {
    :set(to, value) => @put(to, value)
    :add(to, from, amount) => @put(to, @value(from).checked_add(amount) else fail Fault.overflow)
    :read_core(to) => @put(to, @core)
    :load(to, base, offset) => {
      word = @reach(edit memory, base, offset, costs)
      @put(to, memory.words[word])
    }
    :store(from, base, offset) => {
      word = @reach(edit memory, base, offset, costs)
      memory.write(word, @value(from))
      if @program.section_at(pc) is some(section) and section.commit == pc {
        @stats.commits += 1
        @budget.note_commit()
      }
    }
    :exchange(register, base, offset) => {
      word = @reach(edit memory, base, offset, costs)
      found = memory.words[word]
      memory.write(word, @value(register))
      @put(register, found)
      @stall += costs.atomic
      @stats.atomics += 1
    }
    :jump(target) => next = target
    :jump_if_zero(test, target) => if @value(test) == 0 { next = target }
    :jump_unless_zero(test, target) => if @value(test) != 0 { next = target }
    :work(ticks) => @stall = ticks - 1
    :yield => {
      @state = :waiting
      outcome = :yielded
    }
    :resume => {
      saved = @interrupted.take() else fail Fault.not_in_handler
      @context = saved.value
      return :ran
    }
    :halt => {
      @state = :halted
      return :ended
    }
    :fence(core) => outcome = @pay_for_fence(@core_in(core, cores), costs)
    :absorb(to, base, offset) => {
      word = @reach(edit memory, base, offset, costs)
      if @value(to).checked_add(memory.words[word]) is some(sum) {
        @put(to, sum)
        memory.write(word, 0)
      }
    }
    :take_count(to, core, first) => {
      other = @core_in(core, cores)
      word = @reach(edit memory, core, first, costs)
      if memory.words[word] != 0 {
        @put(to, @value(to).checked_add(memory.words[word]) else fail Fault.overflow)
        memory.write(word, 0)
        outcome = @pay_for_fence(other, costs)
      }
    }
    :take_node(to, core, first) => {
      other = @core_in(core, cores)
      head = @reach(edit memory, core, first, costs)
      node = memory.words[head]
      if node != 0 {
        link = @fetch(edit memory, node, costs)
        memory.write(head, memory.words[link])
        outcome = @pay_for_fence(other, costs)
      }

      @put(to, node)
    }
  }

  @context.pc = next
  outcome
}

fn Task.put(edit self, register: Register, value: Int) {
  proved require @state is :running

  @context.registers[Int(register)] = value
}

fn Task.core_in(self, register: Register, cores: Size) -> Size fails Fault {
  core = @value(register)
  if not 0 <= core < cores { fail :no_such_core }
  core
}

// Returns the outcome that has the scheduler make the fence.
fn Task.pay_for_fence(edit self, core: Size, costs: Costs) -> Outcome {
  proved require @state is :running

  @stall += costs.fence
  @stats.fences += 1
  :fenced(core)
}

// Returns the number of the word that an instruction names, and charges for a cache miss.
fn Task.reach(edit self, edit memory: Memory, base: Register, offset: Int, costs: Costs) -> Size
    fails Fault {
  proved require @state is :running

  word = @value(base).checked_add(offset) else fail :outside_memory
  @fetch(edit memory, word, costs)
}

// The same for a word that's given by its number.
fn Task.fetch(edit self, edit memory: Memory, word: Int, costs: Costs) -> Size fails Fault {
  proved require @state is :running

  if not 0 <= word < memory.words.size { fail :outside_memory }
  if memory.fetch(word, @core) {
    @stall += costs.cache_miss
    @stats.cache_misses += 1
  }

  word
}

// The core that its next tick fences, if any.
internal spec fn Task.fenced_core(self, words: [Int], cores: Int) -> Int? {
  if @stall > 0 or @has_signal_due() { none } else { @view(words).fenced_core(cores) }
}

// Whether the word that its next tick will use, if any, has been saved.
internal spec fn Task.is_undoable(self, memory: Memory, cores: Size) -> Bool {
  if @next_word(memory, cores) is some(word) { memory.is_claimed(word) } else { true }
}
