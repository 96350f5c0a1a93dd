// The sections that a Counter and a FreeList emit, and what the model does when it runs one without
// interruption. None of this is compiled.
import ./instruction { Instruction, Register }
import ./model { Thread, View }
import ./program { Program }
import ./section { Section }
import ./world { is_sound }

// Whether these are the four instructions that add 1 to the word at `first` plus the core's number.
pub spec fn is_increment(code: [Instruction], start: Int, first: Int) -> Bool {
  0 <= start
    and start + 4 <= code.size
    and code[start] is :read_core(:r7)
    and (code[start + 1] is :load(:r6, :r7, from) and from == first)
    and code[start + 2] is :add(:r6, :r6, 1)
    and (code[start + 3] is :store(:r6, :r7, to) and to == first)
}

// The same for the five that pop a node into a register.
pub spec fn is_pop(code: [Instruction], start: Int, node: Register, first: Int) -> Bool {
  0 <= start
    and start + 5 <= code.size
    and node is not (:r6 | :r7)
    and code[start] is :read_core(:r7)
    and (code[start + 1] is :load(into, :r7, from) and into == node and from == first)
    and (code[start + 2] is :jump_if_zero(test, done) and test == node and done == start + 5)
    and (code[start + 3] is :load(:r6, base, 0) and base == node)
    and (code[start + 4] is :store(:r6, :r7, to) and to == first)
}

// The same for the four that push the node that's in a register. Its test for 0 comes before them.
pub spec fn is_push(code: [Instruction], start: Int, node: Register, first: Int) -> Bool {
  0 <= start
    and start + 4 <= code.size
    and node is not (:r6 | :r7)
    and code[start] is :read_core(:r7)
    and (code[start + 1] is :load(:r6, :r7, from) and from == first)
    and (code[start + 2] is :store(:r6, base, 0) and base == node)
    and (code[start + 3] is :store(value, :r7, to) and value == node and to == first)
}

pub spec fn has_section(sections: [Section], start: Int, length: Int) -> Bool {
  any section in sections {
    section.start == start and section.commit == start + length - 1
  }
}

// Whether the thread is in such a section, and has run this many of its instructions.
pub spec fn is_in_increment(thread: Thread, first: Int, done: Int) -> Bool {
  start = thread.frame.pc - done
  is_increment(thread.program.code, start, first) and has_section(thread.program.sections, start, 4)
}

pub spec data Operands { node: Register, first: Int }

pub spec fn pop_in(thread: Thread, done: Int) -> Operands? {
  start = thread.frame.pc - done
  some(:load(node, _, first)) = thread.program.code.get(start + 1) else return none
  is_inside = is_pop(thread.program.code, start, node, first)
    and has_section(thread.program.sections, start, 5)
  if is_inside { Operands { node, first } } else { none }
}

pub spec fn push_in(thread: Thread, done: Int) -> Operands? {
  start = thread.frame.pc - done
  some(:store(node, _, first)) = thread.program.code.get(start + 3) else return none
  is_inside = is_push(thread.program.code, start, node, first)
    and has_section(thread.program.sections, start, 4)
  if is_inside { Operands { node, first } } else { none }
}

// The view once the section that it's at has committed.
spec fn committed(view: View, core: Int, length: Int, scratch: Int) -> View {
  view.at(view.thread.frame.pc + length).put(:r7, core).put(:r6, scratch).add_commits(1)
}

pub spec fn incremented(view: View, core: Int, first: Int) -> View {
  count = view.load(core + first) + 1
  committed(view, core, 4, count).store(core + first, count)
}

pub spec fn popped(view: View, core: Int, to: Register, first: Int) -> View {
  node = view.load(core + first)
  if node == 0 {
    return view.at(view.thread.frame.pc + 5).put(:r7, core).put(to, 0)
  }

  next = view.load(node)
  committed(view, core, 5, next).put(to, node).store(core + first, next)
}

pub spec fn pushed(view: View, core: Int, from: Register, first: Int) -> View {
  node = view.thread.value(from)
  next = view.load(core + first)
  committed(view, core, 4, next).store(node, next).store(core + first, node)
}

pub proof fn increments(start: View, view: View, core: Int, first: Int) {
  program = view.thread.program
  pc = view.thread.frame.pc

  claim if start.leads_to(view)
      and view.thread.is_on(core)
      and is_increment(program.code, pc, first)
      and has_section(program.sections, pc, 4)
      and view.has(core + first) {
    start.leads_to(incremented(view, core, first))
  } by {
    read = view.at(pc + 1).put(:r7, core)
    loaded = read.at(pc + 2).put(:r6, view.load(core + first))
    added = read.at(pc + 3).put(:r6, view.load(core + first) + 1)
    executes(start, view, read)
    executes(start, read, loaded)
    executes(start, loaded, added)  // Each instruction has a step, though this one needs none.
    executes(start, added, incremented(view, core, first))
  }
}

pub proof fn pops(start: View, view: View, core: Int, to: Register, first: Int) {
  program = view.thread.program
  pc = view.thread.frame.pc
  node = view.load(core + first)

  claim if start.leads_to(view)
      and view.thread.is_on(core)
      and is_pop(program.code, pc, to, first)
      and has_section(program.sections, pc, 5)
      and view.has(core + first)
      and (node == 0 or view.has(node)) {
    start.leads_to(popped(view, core, to, first))
  } by {
    read = view.at(pc + 1).put(:r7, core)
    loaded = read.at(pc + 2).put(to, node)
    executes(start, view, read)
    executes(start, read, loaded)
    if node != 0 {
      followed = loaded.at(pc + 4).put(:r6, view.load(node))
      executes(start, loaded, loaded.at(pc + 3))
      executes(start, loaded.at(pc + 3), followed)
      executes(start, followed, popped(view, core, to, first))
    }
  }
}

pub proof fn pushes(start: View, view: View, core: Int, from: Register, first: Int) {
  program = view.thread.program
  pc = view.thread.frame.pc
  node = view.thread.value(from)

  claim if start.leads_to(view)
      and view.thread.is_on(core)
      and is_push(program.code, pc, from, first)
      and has_section(program.sections, pc, 4)
      and view.has(core + first)
      and view.has(node) {
    start.leads_to(pushed(view, core, from, first))
  } by {
    read = view.at(pc + 1).put(:r7, core)
    loaded = read.at(pc + 2).put(:r6, view.load(core + first))
    linked = loaded.at(pc + 3).store(node, view.load(core + first))
    executes(start, view, read)
    executes(start, read, loaded)
    executes(start, loaded, linked)
    executes(start, linked, pushed(view, core, from, first))
  }
}

pub proof fn executes(start: View, view: View, next: View) {
  require start.leads_to(view), identical(view.execute(), next)

  claim start.leads_to(next)

  model.acts(start, view, :execute)
}

// A pop or a push commits to the list of the core that it's on.
pub proof fn knows_its_core(thread: Thread, cores: Int) {
  require is_sound(thread, cores)

  claim if thread.status is :running(core) and pop_in(thread, done: 4) is some(pop) {
    thread.written_word() == pop.first + core and thread.written_value() == thread.value(:r6)
  }

  claim if thread.status is :running(core) and push_in(thread, done: 3) is some(push) {
    thread.written_word() == push.first + core and thread.written_value() == thread.value(push.node)
  }
}
