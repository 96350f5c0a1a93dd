import ./assembler { Assembler }
import ./per_core { Counter, Guard }
import ./program

fn counting_program(guard: Guard) -> Frozen<Program> {
  counter = Counter { first: 5, guard }
  var code = Assembler()
  code.repeat(:r0, (edit body) => counter.increment(edit body))
  code.emit(:halt)
  code.on_signal((edit handler) => counter.increment(edit handler))
  code.finish()
}

test "the proof covers the code that a Counter emits" {
  claim only_counts(counting_program(:restart), 5)
  claim not only_counts(counting_program(:restart), 4)
  claim not only_counts(counting_program(:core_lock(0)), 5)
}
