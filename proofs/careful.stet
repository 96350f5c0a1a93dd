// A test on a program's text that shows it meets the conditions in counters.stet and
// free_lists.stet, however it's run. careful.tests tries it on real programs.
import ../src/instruction { Register }
import ../src/model { Frame, Thread }
import ../src/program { Program }
import ../src/ready_made { has_section, is_increment, is_pop, is_push }

// What a register has at some address, of the nodes that its task has popped.
pub type Holding = nothing | node | node_or_zero

// A holding for each address and register. Those that it leaves out are nothing.
pub data Notes { rows: List<[Holding; 8]> }

pub spec fn Notes.at(self, pc: Int, register: Register) -> Holding {
  if 0 <= pc < @rows.size { @rows[pc][Int(register)] } else { :nothing }
}

// The `first` of each counter and free list, and the notes for each program that pops.
pub data Desk {
  counters: List<Size>,
  lists: List<Size>,
  notes: List<Notes>,
  may_drain: Bool = false,
}

pub spec fn Desk.accepts(self, program: Program) -> Bool {
  @is_careful(program, @notes_for(program))
}

pub spec fn Desk.notes_for(self, program: Program) -> Notes {
  opaque
  @notes.first_where(notes => @is_careful(program, notes)) else Notes { rows: [] }
}

// Whether it only writes by the desk's ready-made sections and takings, only pushes a node that it
// has popped or taken, and never drops one. Around that it may load, jump, yield, fence and handle
// signals as it likes.
pub spec fn Desk.is_careful(self, program: Program, notes: Notes) -> Bool {
  notes.has_none(0)
    and (if program.handler is some(entry) { notes.has_none(entry) })
    and (every section in program.sections {
      every pc in section.start..section.commit + 1 { notes.carries(pc, section.retry) }
    })
    and every pc in 0..program.code.size { @is_careful_at(program, notes, pc) }
}

pub spec fn Desk.is_careful_at(self, program: Program, notes: Notes, pc: Int) -> Bool {
  instruction = program.code.get(pc) else return true
  match instruction {
    :set(to, _) | :add(to, _, _) | :read_core(to) | :load(to, _, _) => {
      notes.at(pc, to) is :nothing
        and notes.at(pc + 1, to) is :nothing
        and notes.carries(pc, pc + 1)
    }
    :store(_, _, _) => @is_careful_store(program, notes, pc)
    :exchange(_, _, _) | :absorb(_, _, _) => false
    :take_count(to, _, first) => {
      @may_drain
        and @counters.any(each => each == first)
        and notes.at(pc, to) is :nothing
        and notes.at(pc + 1, to) is :nothing
        and notes.carries(pc, pc + 1)
    }
    :take_node(to, _, first) => {
      @lists.any(each => each == first)
        and notes.at(pc, to) is :nothing
        and notes.at(pc + 1, to) is :node_or_zero
        and notes.carries_others(pc, pc + 1, to)
    }
    :jump(target) => notes.carries(pc, target)
    :jump_if_zero(test, target) => notes.branches(pc, test, if_zero: target, otherwise: pc + 1)
    :jump_unless_zero(test, target) => notes.branches(pc, test, if_zero: pc + 1, otherwise: target)
    :work(_) | :yield | :fence(_) => notes.carries(pc, pc + 1)
    :resume | :halt => notes.has_none(pc)
  }
}

pub spec fn Desk.is_careful_store(self, program: Program, notes: Notes, pc: Int) -> Bool {
  (code, sections) = (program.code, program.sections)
  some(:store(from, base, first)) = code.get(pc) else return false
  if is_increment(code, pc - 3, first) and has_section(sections, pc - 3, 4) {
    return @counters.any(each => each == first) and notes.carries(pc, pc + 1)
  }

  if code.get(pc - 3) is some(:load(to, _, _))
      and is_pop(code, pc - 4, to, first)
      and has_section(sections, pc - 4, 5) {
    return @lists.any(each => each == first)
      and notes.at(pc, to) is :nothing
      and notes.at(pc + 1, to) is not :nothing
      and notes.carries_others(pc, pc + 1, to)
  }

  if is_push(code, pc - 3, from, first) and has_section(sections, pc - 3, 4) {
    return @lists.any(each => each == first)
      and notes.at(pc, from) is :node
      and notes.at(pc + 1, from) is :nothing
      and notes.carries_others(pc, pc + 1, from)
  }

  // It has to be the store that links a push's node.
  some(:store(_, _, list)) = code.get(pc + 1) else return false
  is_push(code, pc - 2, base, list)
    and has_section(sections, pc - 2, 4)
    and notes.at(pc, base) is :node
    and notes.carries(pc, pc + 1)
}

spec fn Notes.has_none(self, pc: Int) -> Bool {
  every register: Register { @at(pc, register) is :nothing }
}

spec fn Notes.carries(self, from: Int, to: Int) -> Bool {
  every register: Register { covers(@at(to, register), @at(from, register)) }
}

spec fn Notes.carries_others(self, from: Int, to: Int, changed: Register) -> Bool {
  every register: Register {
    register == changed or covers(@at(to, register), @at(from, register))
  }
}

// A register that's 0 has no node, and one that isn't has a node if it may have.
spec fn Notes.branches(self, pc: Int, test: Register, if_zero: Int, otherwise: Int) -> Bool {
  @carries_others(pc, if_zero, test)
    and @carries_others(pc, otherwise, test)
    and (@at(pc, test) is :node or @at(if_zero, test) is not :node)
    and (@at(pc, test) is :nothing) == (@at(otherwise, test) is :nothing)
}

spec fn covers(later: Holding, earlier: Holding) -> Bool {
  later == earlier or (earlier is :node and later is :node_or_zero)
}
