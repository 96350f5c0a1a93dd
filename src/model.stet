// A machine with no clock, caches or queues, whose tasks make one small move at a time in any
// order. Every way to run a kernel is proved to make only these moves, so a rule that's proved of
// this machine holds of a kernel too. None of this is compiled.
import ./instruction { Instruction, Register }
import ./program { Program }

pub spec type Status = waiting | running(core: Int) | ended

pub spec data Frame { pc: Int, registers: [Int] } where registers.size == 8

pub spec data Thread {
  program: Program,
  status: Status,
  frame: Frame,
  interrupted: Frame?,
  commits: Int,
}

pub spec fn Thread.is_on(self, core: Int) -> Bool { @status is :running(at) and at == core }

pub spec fn Thread.value(self, register: Register) -> Int { @frame.registers[Int(register)] }

// The instruction that it's about to run, if it's on a core.
pub spec fn Thread.instruction(self) -> Instruction? {
  if @status is :running(_) { @program.code.get(@frame.pc) } else { none }
}

// The word that it's about to write, other than by a taking. An `absorb` may leave it as it is.
pub spec fn Thread.written_word(self) -> Int? {
  instruction = try @instruction()
  match instruction {
    :store(_, base, offset) | :exchange(_, base, offset) | :absorb(_, base, offset) => {
      @value(base) + offset
    }
    else => none
  }
}

pub spec fn Thread.written_value(self) -> Int {
  if @instruction() is some(:store(from, _, _) | :exchange(from, _, _)) { @value(from) } else { 0 }
}

pub spec data Taking { to: Register, core: Int, first: Int, is_of_node: Bool }

pub spec fn Taking.word(self) -> Int { @first + @core }

// The taking that it's about to try.
pub spec fn Thread.taking(self) -> Taking? {
  instruction = try @instruction()
  match instruction {
    :take_count(to, core, first) => Taking { to, core: @value(core), first, is_of_node: false }
    :take_node(to, core, first) => Taking { to, core: @value(core), first, is_of_node: true }
    else => none
  }
}

pub spec fn Thread.is_committing(self) -> Bool {
  any section in @program.sections { section.commit == @frame.pc }
}

pub spec fn Thread.is_midway(self) -> Bool {
  any section in @program.sections { section.start < @frame.pc <= section.commit }
}

// One thread, and the memory that it sees.
pub spec data View { thread: Thread, words: [Int] }

pub spec fn View.at(self, pc: Int) -> View {
  View { ..self, thread: Thread { ..@thread, frame: Frame { ..@thread.frame, pc } } }
}

pub spec fn View.put(self, register: Register, value: Int) -> View {
  registers = @thread.frame.registers.with_item_at(Int(register), value)
  View { ..self, thread: Thread { ..@thread, frame: Frame { ..@thread.frame, registers } } }
}

pub spec fn View.moved(self, pc: Int, registers: [Int], words: [Int]) -> View {
  require registers.size == 8

  View { thread: Thread { ..@thread, frame: Frame { pc, registers } }, words }
}

pub spec fn View.holds(self, registers: [Int], words: [Int]) -> Bool {
  @thread.frame.registers == registers and @words == words
}

pub spec fn View.has(self, word: Int) -> Bool { 0 <= word < @words.size }

pub spec fn View.load(self, word: Int) -> Int { @words.get(word) else 0 }

pub spec fn View.store(self, word: Int, value: Int) -> View {
  if @has(word) { View { ..self, words: @words.with_item_at(word, value) } } else { self }
}

pub spec fn View.add_commits(self, count: Int) -> View {
  View { ..self, thread: Thread { ..@thread, commits: @thread.commits + count } }
}

// Whether it has an instruction to run, whose word is in memory. A taking that finds something
// involves another thread, so that's a move of the world.
pub spec fn View.can_execute(self) -> Bool {
  instruction = @thread.instruction() else return false
  match instruction {
    :load(_, base, offset) | :store(_, base, offset) | :exchange(_, base, offset) => {
      @has(@thread.value(base) + offset)
    }
    :absorb(_, base, offset) => @has(@thread.value(base) + offset)
    :take_count(_, core, first) | :take_node(_, core, first) => {
      @words.get(first + @thread.value(core)) == 0
    }
    else => true
  }
}

// Runs one instruction. This is the only act that writes memory or counts a commit.
pub spec fn View.execute(self) -> View {
  thread = @thread
  instruction = thread.instruction() else return self
  :running(core) = thread.status else return self
  if not @can_execute() { return self }

  next = @at(thread.frame.pc + 1)
  match instruction {
    :set(to, value) => next.put(to, value)
    :add(to, from, amount) => next.put(to, thread.value(from) + amount)
    :read_core(to) => next.put(to, core)
    :load(to, base, offset) => next.put(to, @load(thread.value(base) + offset))
    :store(from, base, offset) => {
      stored = next.store(thread.value(base) + offset, thread.value(from))
      stored.add_commits(Int(thread.is_committing()))
    }
    :exchange(register, base, offset) => {
      word = thread.value(base) + offset
      next.store(word, thread.value(register)).put(register, @load(word))
    }
    :absorb(to, base, offset) => {
      word = thread.value(base) + offset
      sum = thread.value(to) + @load(word)
      if fits(sum) { next.put(to, sum).store(word, 0) } else { next }
    }
    :take_count(_, _, _) => next
    :take_node(to, _, _) => next.put(to, 0)
    :jump(target) => @at(target)
    :jump_if_zero(test, target) => if thread.value(test) == 0 { @at(target) } else { next }
    :jump_unless_zero(test, target) => if thread.value(test) != 0 { @at(target) } else { next }
    :work(_) | :yield | :fence(_) => next
    :resume => {
      frame = thread.interrupted else return self
      View { ..self, thread: Thread { ..thread, frame, interrupted: none } }
    }
    :halt => self
  }
}

spec fn fits(sum: Int) -> Bool { Int.min_value() <= sum <= Int.max_value() }

// Whether it's about to try a taking that finds something, and can take it.
pub spec fn View.can_take(self) -> Bool {
  taking = @thread.taking() else return false
  found = @words.get(taking.word()) else return false
  found != 0
    and if taking.is_of_node { @has(found) } else { fits(@thread.value(taking.to) + found) }
}

// The view once it has.
pub spec fn View.taken(self) -> View {
  taking = @thread.taking() else return self
  found = @load(taking.word())
  next = @at(@thread.frame.pc + 1)
  if taking.is_of_node {
    next.put(taking.to, found).store(taking.word(), @load(found))
  } else {
    next.put(taking.to, @thread.value(taking.to) + found).store(taking.word(), 0)
  }
}

// The core that its next instruction fences, if that's one of this many.
pub spec fn View.fenced_core(self, cores: Int) -> Int? {
  core = if @thread.instruction() is some(:fence(register)) {
    @thread.value(register)
  } else if @can_take() and @thread.taking() is some(taking) {
    taking.core
  } else {
    return none
  }

  if 0 <= core < cores { core } else { none }
}

pub spec type Act = execute | restart | enter_handler | wait | end

// An act that isn't possible does nothing. So a thread that's midway through a section can only
// run on, restart or end.
pub spec fn View.after(self, act: Act) -> View {
  thread = @thread
  if thread.status is not :running(_) { return self }
  match act {
    :execute => @execute()
    :restart => {
      section = thread.program.sections.first_where(
        each => each.start <= thread.frame.pc <= each.commit
      ) else return self
      @at(section.retry)
    }
    :enter_handler => {
      handler = thread.program.handler else return self
      if thread.is_midway() or thread.interrupted is not none { return self }
      View { ..self, thread: Thread { ..thread, interrupted: thread.frame } }.at(handler)
    }
    :wait => if thread.is_midway() {
      self
    } else {
      View { ..self, thread: Thread { ..thread, status: :waiting } }
    }
    :end => View { ..self, thread: Thread { ..thread, status: :ended } }
  }
}

pub spec fn View.after_all(self, acts: [Act]) -> View {
  last = acts.last() else return self
  @after_all(acts[..acts.size - 1]).after(last)
}

pub spec data Acts { list: [Act] }

pub spec fn View.leads_to(self, later: View) -> Bool {
  opaque
  any acts: Acts { identical(@after_all(acts.list), later) }
}

pub proof fn stays(view: View) { claim view.leads_to(view) }

proof fn is_reached(view: View, acts: Acts) { claim view.leads_to(view.after_all(acts.list)) }

pub proof fn acts(start: View, view: View, act: Act) {
  claim if start.leads_to(view) { start.leads_to(view.after(act)) }

  prove every earlier: Acts {
    if identical(start.after_all(earlier.list), view) { start.leads_to(view.after(act)) }
  } by {
    is_reached(start, Acts { list: earlier.list + [act] })
  }
}

pub proof fn goes_on(start: View, middle: View, end: View) {
  claim if start.leads_to(middle) and middle.leads_to(end) { start.leads_to(end) }

  prove every later: Acts {
    if start.leads_to(middle) { start.leads_to(middle.after_all(later.list)) }
  } by {
    acts_all(start, middle, later.list)
  }
}

proof fn acts_all(start: View, view: View, list: [Act]) {
  claim if start.leads_to(view) { start.leads_to(view.after_all(list)) }

  if list.last() is some(last) {
    acts_all(start, view, list[..list.size - 1])
    acts(start, view.after_all(list[..list.size - 1]), last)
  }
}
