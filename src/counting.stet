// The terms in which it's proved that per-core counters add up. None of this is compiled.
import ./instruction { Instruction }
import ./program { Program }
import ./task { Task }

// Whether these are the four instructions that add 1 to the word at `first` plus the core's number.
pub spec fn is_increment(code: [Instruction], start: Int, first: Int) -> Bool {
  0 <= start
    and start + 4 <= code.size
    and code[start] is :read_core(:r7)
    and (code[start + 1] is :load(:r6, :r7, from) and from == first)
    and code[start + 2] is :add(:r6, :r6, 1)
    and (code[start + 3] is :store(:r6, :r7, to) and to == first)
}

// Whether the program's only writes are increments of that counter, each in a section of its own.
// Around them it may load, jump, yield and handle signals as it likes.
pub spec fn only_counts(program: Program, first: Int) -> Bool {
  (every section in program.sections {
    section.commit == section.start + 3 and is_increment(program.code, section.start, first)
  })
    and every at, instruction in program.code {
      if instruction is :store(_, _, _) | :exchange(_, _, _) {
        any section in program.sections { section.commit == at }
      }
    }
}

// Whether what a running task has read in its section is still true.
pub spec fn is_current(task: Task, words: [Int], first: Int) -> Bool {
  word = first + task.core
  task.state is not :running or every section in task.program.sections {
    done = task.pc() - section.start
    (if 1 <= done <= 3 { task.value(:r7) == task.core })
      and if 2 <= done <= 3 {
        0 <= word < words.size and task.value(:r6) == words[word] + done - 2
      }
  }
}

pub spec fn is_counting(task: Task, words: [Int], first: Int) -> Bool {
  only_counts(task.program, first) and is_current(task, words, first)
}

// Whether one word has gone up by this much, and the rest haven't changed.
pub spec fn has_added(before: [Int], after: [Int], word: Int, amount: Int) -> Bool {
  after.size == before.size and every at in 0..after.size {
    after[at] == before[at] + if at == word { amount } else { 0 }
  }
}
