import ./proofs/careful { notes_of }
import ./proofs/free_lists { Role }
import ./src/assembler { Assembler }
import ./src/noise { Noise }

// Words 0 and 1 are a counter, 2 and 3 are heads, and the rest are nodes.
spec fn stocked_ledger() -> Ledger {
  roles: [Role] = [:other, :other, :head(0), :head(1), :other, :other, :other]
  no_nodes: [Int] = []
  Ledger { roles, stacks: roles.map(_ => no_nodes) }.pushed(2, 4).pushed(2, 5).pushed(3, 6)
}

test "a real desk meets the conditions of the proofs" {
  list = FreeList { first: 2 }
  var words = List.filled(7, 0), code = Assembler()
  for (core, node) in [(0, 4), (0, 5), (1, 6)] { list.stock(edit words, core, node) }
  code.repeat(:r0, (edit body) => {
    empty = body.label()
    list.pop(edit body, :r1)
    Counter { first: 0 }.increment(edit body)
    body.jump_if_zero(:r1, empty)
    list.push(edit body, :r1)
    body.place(empty)
  })

  code.emit(:halt)
  program = code.finish()
  desk = Desk { counters: [0], lists: [2], notes: [notes_of(program)] }
  config = Config { cores: 2 }
  calls: List<Call> = [
    :spawn(program, 0, 500),
    :spawn(program, 1, 500),
    :run_under(Noise { migrate_every: 50, signal_every: 500 }, 1_000_000),
  ]

  claim is_set_up(desk, stocked_ledger(), config, words, calls)
  kernel = kernel_after(config, words, calls)
  expect kernel.tasks.all(task => task.state is :halted)
  expect Counter { first: 0 }.total(kernel) == 1000 and list.nodes(kernel) == Set.of([4, 5, 6])
}
