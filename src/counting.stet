// The terms in which it's proved that per-core counters add up. None of this is compiled.
import ./program { Program }
import ./ready_made { is_increment }
import ./task { Task }

// Whether the program's only writes are increments of that counter, each in a section of its own.
// Around them it may load, jump, yield and handle signals as it likes.
pub spec fn only_counts(program: Program, first: Int) -> Bool {
  (every section in program.sections {
    section.commit == section.start + 3 and is_increment(program.code, section.start, first)
  })
    and every at, instruction in program.code {
      if instruction is :store(_, _, _) | :exchange(_, _, _) {
        any section in program.sections { section.commit == at }
      }
    }
}

// Whether what a running task has read in its section is still true.
pub spec fn is_current(task: Task, words: [Int], first: Int) -> Bool {
  word = first + task.core
  task.state is not :running or every section in task.program.sections {
    done = task.pc() - section.start
    (if 1 <= done <= 3 { task.value(:r7) == task.core })
      and if 2 <= done <= 3 {
        0 <= word < words.size and task.value(:r6) == words[word] + done - 2
      }
  }
}

pub spec fn is_counting(task: Task, words: [Int], first: Int) -> Bool {
  only_counts(task.program, first) and is_current(task, words, first)
}

// Whether one word has gone up by this much, and the rest haven't changed.
pub spec fn has_added(before: [Int], after: [Int], word: Int, amount: Int) -> Bool {
  after.size == before.size and every at in 0..after.size {
    after[at] == before[at] + if at == word { amount } else { 0 }
  }
}
