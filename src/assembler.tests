const store: Instruction = :store(:r1, :r2, 0)

test "labels become addresses, and a section gets a jump back to its start" {
  var code = Assembler()
  code.repeat(:r0, (edit body) => body.restartable((edit section) => section.emit(store)))
  code.emit(:halt)
  code.on_signal((edit handler) => handler.emit(:work(2)))
  program = code.finish()
  expect program.code == [
    :jump_if_zero(:r0, 4),
    store,
    :add(:r0, :r0, -1),
    :jump_unless_zero(:r0, 1),
    :halt,
    :work(2),
    :resume,
    :jump(1),
  ]

  expect program.sections == [Section { start: 1, commit: 1, retry: 7 }] and program.handler == 5
}

test "a section can have a retry address of its own, which has to be in the code" {
  var code = Assembler()
  retry = code.label()
  code.restartable((edit section) => section.emit(store), retry)
  code.restartable((edit section) => section.emit(store))
  expect code.finish() fails BadProgram.runs_off_the_end

  var late = copy code
  late.emit(:halt)
  expect late.finish() fails UnplacedLabel {}
  late.place(retry)
  expect late.finish() fails BadSection.outside_code

  code.place(retry)
  code.emit(:halt)
  expect code.finish().sections[0] == Section { start: 0, commit: 0, retry: 2 }
}

test "a section that's empty or too long is refused" {
  (length, problem) = each((0, BadSection.commit_is_not_a_store), (33, BadSection.too_long(32)))
  var code = Assembler()
  code.restartable((edit section) => {
    for _ in 0..length { section.emit(store) }
  })

  code.emit(:halt)
  expect code.finish() fails BadSection(found) and found == problem
  if length > 0 { expect code.finish(max_length: length) succeeds }
}
