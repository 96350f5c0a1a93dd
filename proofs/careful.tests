// A condition that no program met would make the proofs say nothing, so these try it on real ones.
import ../src/assembler { Assembler }
import ../src/per_core { Counter, FreeList }

const orders = Counter { first: 0 }
const fills = Counter { first: 4 }
const buffers = FreeList { first: 8 }

// Reads the code from top to bottom, which is enough if each push comes after its pop.
pub fn notes_of(program: Program) -> Notes {
  var rows = List<[Holding; 8]>(), row = [Holding.nothing; 8]
  for pc, instruction in program.code {
    if program.sections.first_where(section => section.retry == pc) is some(section) {
      row = rows[section.start]
    }

    rows.push(row)
    match instruction {
      :jump_if_zero(test, target) if target > pc and row[Int(test)] is :node_or_zero => {
        row[Int(test)] = :node
      }
      :jump_unless_zero(test, _) => row[Int(test)] = :nothing
      :take_node(to, _, _) => row[Int(to)] = :node_or_zero
      else => {}
    }

    section = program.section_at(pc) else continue
    if section.commit != pc { continue }
    if program.code[section.start + 2] is :jump_if_zero(to, _) { row[Int(to)] = :node_or_zero }
    if instruction is :store(from, _, _) { row[Int(from)] = :nothing }
  }

  Notes { rows }
}

fn desk_for(program: Program) -> Desk {
  Desk { counters: [0, 4], lists: [8], notes: [notes_of(program)] }
}

fn give_back(edit code: Assembler, node: Register) {
  empty = code.label()
  code.jump_if_zero(node, empty)
  buffers.push(edit code, node)
  code.place(empty)
}

// Does the body in a loop, and the other in its handler.
fn program_of(body: fn(edit Assembler), handler: fn(edit Assembler)) -> Program {
  var code = Assembler()
  code.repeat(:r0, body)
  code.emit(:halt)
  code.on_signal(handler)
  code.finish().value
}

fn trade(edit code: Assembler) {
  code.emit(:work(3))
  orders.increment(edit code)
  buffers.pop(edit code, :r1)
  buffers.pop(edit code, :r2)
  code.emit(:yield)
  fills.increment(edit code)
  give_back(edit code, :r1)
  give_back(edit code, :r2)
}

fn trade_untested(edit code: Assembler) {
  buffers.pop(edit code, :r1)
  buffers.pop(edit code, :r2)
  code.emit(:work(20))
  buffers.push(edit code, :r1)
  orders.increment(edit code)
  buffers.push(edit code, :r2)
}

test "the proofs cover two counters beside a free list, even in a handler" {
  program = program_of(trade, trade)
  desk = desk_for(program)
  claim desk.accepts(program)
  claim not Desk { ..desk, counters: [0] }.accepts(program)
  claim not Desk { ..desk, lists: [] }.accepts(program)
}

test "a program that only counts needs no notes" {
  program = program_of(
    (edit code) => orders.increment(edit code),
    (edit code) => fills.increment(edit code),
  )
  claim Desk { counters: [0, 4], lists: [], notes: [] }.accepts(program)
}

test "the proofs cover a program that pushes whatever it popped" {
  program = program_of(trade_untested, trade_untested)
  claim desk_for(program).accepts(program)
}

fn reach_out(edit code: Assembler) {
  buffers.pop_or_steal(edit code, :r1, cores: 4)
  orders.increment(edit code)
  orders.drain(edit code, :r2, cores: 4)
  code.emit(:fence(:r3))
  buffers.push(edit code, :r1)
}

test "the proofs cover drains, stealing pops and fences, even in a handler" {
  program = program_of(reach_out, reach_out)
  desk = Desk { ..desk_for(program), may_drain: true }
  claim desk.accepts(program)
  claim not Desk { ..desk, may_drain: false }.accepts(program)
}

type Slip =
  | second_push
  | dropped_node
  | overwritten_node
  | stray_store
  | lock
  | stolen_over
  | drained_list

test "the proofs don't cover a program that could lose or repeat a node, or that has other writes" {
  slip = each(Slip.all)
  program = program_of((edit code) => {
    buffers.pop(edit code, :r1)
    match slip {
      :second_push => give_back(edit code, :r1)
      :dropped_node => return
      :overwritten_node => code.emit(:add(:r1, :r1, 1))
      :stray_store => code.emit(:store(:r0, :r0, 0))
      :lock => Counter { first: 0, guard: :core_lock(4) }.increment(edit code)
      :stolen_over => code.emit(:take_node(:r1, :r3, 8))
      :drained_list => Counter { first: 8 }.drain(edit code, :r2, cores: 4)
    }

    give_back(edit code, :r1)
  }, trade)

  claim not Desk { ..desk_for(program), may_drain: true }.accepts(program)
}
