// Why a finished program has the very sections that the other proofs are about.
import ../src/assembler { Assembler }
import ../src/instruction { Instruction }
import ../src/model { View }
import ../src/per_core { CallerRegister, Counter, FreeList }
import ../src/program { Program }
import ../src/ready_made { has_section, is_increment, is_pop, is_push }
import ./careful { Desk }

pub type Operation = increment | pop(CallerRegister) | push(CallerRegister)

// Whatever was written before a ready-made section, and whatever is written after it, the finished
// program has that section as ready_made.stet describes it.
pub fn emit(operation: Operation, first: Size, edit code: Assembler) {
  spec start = (old code).size()

  claim every later: Assembler {
    every program: Program {
      if later.extends(code) and later.describes(program) {
        match operation {
          :increment =>
            is_increment(program.code, start, first) and has_section(program.sections, start, 4)
          :pop(to) =>
            is_pop(program.code, start, to, first) and has_section(program.sections, start, 5)
          :push(node) => {
            program.code.get(start) == :jump_if_zero(node, code.size())
              and is_push(program.code, start + 1, node, first)
              and has_section(program.sections, start + 1, 4)
          }
        }
      }
    }
  }

  match operation {
    :increment => Counter { first }.increment(edit code)
    :pop(to) => FreeList { first }.pop(edit code, to)
    :push(node) => FreeList { first }.push(edit code, node)
  }
}

// Under any guard, and whatever code is around it, a push of 0 only takes the task to what follows.
// Every word and register stays as it was, and no commit is counted.
pub fn emit_any_push(list: FreeList, node: CallerRegister, edit code: Assembler) {
  claim every later: Assembler {
    every view: View {
      if later.extends(code)
          and later.describes(view.thread.program)
          and view.thread.status is :running(_)
          and view.thread.frame.pc == (old code).size()
          and view.thread.value(node) == 0 {
        identical(view.execute(), view.at(code.size()))
      }
    }
  }

  list.push(edit code, node)
}

pub type Piece = increment(first: Size) | other(Instruction)

// A loop and a handler that are made of increments, and any instructions that don't write, are a
// program that `counters_add_up` covers.
pub fn counting_program(firsts: List<Size>, body: [Piece], handler: [Piece]) -> Frozen<Program> {
  proved require are_for(body, firsts), are_for(handler, firsts)

  claim if succeeds {
    Desk { counters: firsts, lists: [], notes: [] }.accepts(result.value)
  }

  var code = Assembler()
  code.repeat(:r0, (edit round) => emit_pieces(firsts, body, edit round))
  code.emit(:halt)
  code.on_signal((edit inner) => emit_pieces(firsts, handler, edit inner))
  program = code.finish()
  proof is_accepted(firsts, code, program.value)
  program
}

pub spec fn are_for(pieces: [Piece], firsts: [Size]) -> Bool {
  every piece in pieces {
    match piece {
      :increment(first) => firsts.has(first)
      :other(instruction) => not may_write(instruction)
    }
  }
}

spec fn may_write(instruction: Instruction) -> Bool {
  instruction is :store(_, _, _) | :exchange(_, _, _) | :absorb(_, _, _)
    or instruction is :take_count(_, _, _) | :take_node(_, _, _)
}

fn emit_pieces(firsts: [Size], pieces: [Piece], edit code: Assembler) {
  claim if are_for(pieces, firsts) and only_counts(old code, firsts) { only_counts(code, firsts) }

  for piece in pieces {
    match piece {
      :increment(first) => Counter { first }.increment(edit code)
      :other(instruction) => code.emit(instruction)
    }
  }
}

spec fn only_counts(code: Assembler, firsts: [Size]) -> Bool {
  every at in 0..code.size() { writes_well(code, firsts, at) }
}

spec fn writes_well(code: Assembler, firsts: [Size], at: Int) -> Bool {
  instruction = code.draft().get(at) else return true
  match instruction {
    :store(_, _, first) => {
      firsts.any(each => each == first)
        and is_increment(code.draft(), at - 3, first)
        and code.has_range(at - 3, 4)
    }
    else => not may_write(instruction)
  }
}

proof fn is_accepted(firsts: List<Size>, code: Assembler, program: Program) {
  desk = Desk { counters: firsts, lists: [], notes: [] }

  require only_counts(code, firsts), code.describes(program)

  claim desk.accepts(program)
}
