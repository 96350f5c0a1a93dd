import ./fixtures { counting_loop, emit_counting_loop, store }
import ./kernel { Config, Kernel, StillRunning }
import ./per_core { Counter }

test "labels become addresses, and a section gets a jump back to its start" {
  var code = Assembler()
  code.repeat(:r0, (edit body) => body.restartable((edit section) => section.emit(store)))
  code.emit(:halt)
  code.on_signal((edit handler) => handler.emit(:work(2)))
  program = code.finish()
  expect program.code == [
    :jump_if_zero(:r0, 4),
    store,
    :add(:r0, :r0, -1),
    :jump_unless_zero(:r0, 1),
    :halt,
    :work(2),
    :resume,
    :jump(1),
  ]

  expect program.sections == [Section { start: 1, commit: 1, retry: 7 }] and program.handler == 5
}

test "a section can have a retry address of its own, which has to be in the code" {
  var code = Assembler()
  retry = code.label()
  code.restartable((edit section) => section.emit(store), retry)
  code.restartable((edit section) => section.emit(store))
  expect code.finish() fails BadProgram.runs_off_the_end

  var late = copy code
  late.emit(:halt)
  expect late.finish() fails UnplacedLabel {}
  late.place(retry)
  expect late.finish() fails BadSection.outside_code

  code.place(retry)
  code.emit(:halt)
  expect code.finish().sections[0] == Section { start: 0, commit: 0, retry: 2 }
}

test "a section that's empty or too long is refused" {
  (length, problem) = each((0, BadSection.commit_is_not_a_store), (33, BadSection.too_long(32)))
  var code = Assembler()
  code.restartable((edit section) => {
    for _ in 0..length { section.emit(store) }
  })

  code.emit(:halt)
  expect code.finish() fails BadSection(found) and found == problem
  if length > 0 { expect code.finish(max_length: length) succeeds }
}

test "a repeat with a count of 0 skips its body" {
  var kernel = Kernel(Config { cores: 1 }, [0])
  kernel.spawn(counting_loop(), 0, argument: 0)
  kernel.run(max_ticks: 10_000)
  expect kernel.now == 2 and kernel.words() == [0]
}

test "a repeat with a negative count is endless" {
  var kernel = Kernel(Config { cores: 1 }, [0])
  kernel.spawn(counting_loop(), 0, argument: -1)
  expect kernel.run(max_ticks: 10_000) fails StillRunning { tasks: 1 }
  expect kernel.words() == [1666]
}

type Part = loop_of_ten | halt | handler | jump_to_loop

// The loop makes ten increments, and the handler makes one more.
fn assemble(parts: [Part]) -> Frozen<Program> {
  counter = Counter { first: 0 }
  var code = Assembler()
  start = code.label()
  for part in parts {
    match part {
      :loop_of_ten => {
        code.place(start)
        code.emit(:set(:r0, 10))
        emit_counting_loop(counter, edit code)
      }
      :halt => code.emit(:halt)
      :handler => code.on_signal((edit body) => counter.increment(edit body))
      :jump_to_loop => code.jump(start)
    }
  }

  code.finish()
}

test "a program that would run straight on into its handler is refused" {
  expect assemble([:loop_of_ten, :handler]) fails BadProgram.runs_into_handler
  expect assemble([:handler, :loop_of_ten, :halt]) fails BadProgram.runs_into_handler
}

test "a program that has its handler first and runs off its end is refused for running off" {
  expect assemble([:handler, :loop_of_ten]) fails BadProgram.runs_off_the_end
}

// There's no halt between its section and its handler.
fn section_into_handler(stores: Size) -> Frozen<Program> {
  var code = Assembler()
  code.restartable((edit section) => {
    for _ in 0..stores { section.emit(store) }
  })

  code.on_signal((edit handler) => handler.emit(:work(1)))
  code.finish()
}

test "a program that runs into its handler and has a bad section is refused for the section" {
  expect section_into_handler(stores: 33) fails BadSection.too_long(32)
  expect section_into_handler(stores: 32) fails BadProgram.runs_into_handler
}

test "a hand-written program may run into its handler, and then faults at the resume" {
  program = Program([:store(:r0, :r0, 0), :work(1), :resume], handler: 1)
  var kernel = Kernel(Config { cores: 1 }, [0])
  id = kernel.spawn(Frozen.of(program), 0)
  kernel.run(max_ticks: 10_000)
  expect kernel.task(id).state == :faulted(:not_in_handler, 2) and kernel.now == 3
}

test "a handler can follow a halt or a jump" {
  program = if each(false, true) {
    assemble([:jump_to_loop, :handler, :loop_of_ten, :halt])
  } else {
    assemble([:loop_of_ten, :halt, :handler])
  }

  var kernel = Kernel(Config { cores: 1 }, [0])
  id = kernel.spawn(program, 0)
  kernel.run(max_ticks: 1000)
  expect kernel.words() == [10] and kernel.task(id).state is :halted
}

// Its jumps all go to the handler, which is no reason to refuse it.
test "only what comes just before a handler decides, and only for an assembler" (
  before: List<Instruction>,
) {
  var code = Assembler()
  written =
    before.map(found => if found.target() is none { found } else { aimed(found, before.size) })
  for instruction in written { code.emit(instruction) }
  code.on_signal((edit body) => body.emit(:work(1)))
  if written.last() is some(:jump(_) | :resume | :halt) {
    expect code.finish() succeeds
  } else {
    expect code.finish() fails BadProgram.runs_into_handler
  }

  expect Program(written + [:work(1), :resume], handler: written.size) succeeds
}
