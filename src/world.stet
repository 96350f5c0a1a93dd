// All of the model's threads together, on their cores. None of this is compiled.
import ./instruction { Instruction }
import ./model { Act, Frame, Status, Taking, Thread, View }
import ./program { Program }
import ./section { Section }

pub spec data World { cores: Int, words: [Int], threads: [Thread] }

pub spec type Move =
  | act(id: Int, act: Act)
  | taking(id: Int)
  | dispatch(id: Int, core: Int)
  | spawn(program: Program, argument: Int)
  | register(id: Int, section: Section, program: Program)  // The program that has the section.

pub spec data History { moves: [Move] }

pub spec fn World.view(self, id: Int) -> View {
  require 0 <= id < @threads.size

  View { thread: @threads[id], words: @words }
}

pub spec fn World.with_view(self, id: Int, view: View) -> World {
  require 0 <= id < @threads.size

  World { ..self, words: view.words, threads: @threads.with_item_at(id, view.thread) }
}

pub spec fn World.with_thread(self, id: Int, thread: Thread) -> World {
  require 0 <= id < @threads.size

  World { ..self, threads: @threads.with_item_at(id, thread) }
}

// A move that isn't possible does nothing.
pub spec fn World.after(self, move: Move) -> World {
  match move {
    :act(id, act) => if 0 <= id < @threads.size {
      @with_view(id, @view(id).after(act))
    } else {
      self
    }
    :taking(id) => if @can_take(id) { @with_view(id, @view(id).taken()) } else { self }
    :dispatch(id, core) => {
      thread = @threads.get(id) else return self
      is_free = 0 <= core < @cores and every other in @threads { not other.is_on(core) }
      if not is_free or thread.status is not :waiting { return self }
      @with_thread(id, Thread { ..thread, status: :running(core) })
    }
    :spawn(program, argument) => {
      frame = Frame { pc: 0, registers: [argument, 0, 0, 0, 0, 0, 0, 0] }
      thread = Thread { program, status: :waiting, frame, interrupted: none, commits: 0 }
      World { ..self, threads: @threads + [thread] }
    }
    :register(id, section, program) => {
      thread = @threads.get(id) else return self
      if can_register(thread, section, program) {
        @with_thread(id, Thread { ..thread, program })
      } else {
        self
      }
    }
  }
}

// Nothing is taken from a core while a thread there is midway through a section. A kernel meets
// that by its fence, which is that thread's restart.
pub spec fn World.can_take(self, id: Int) -> Bool {
  taking = @threads.get(id)?.taking() else return false
  @view(id).can_take()
    and 0 <= taking.core < @cores
    and every other in @threads { not (other.is_on(taking.core) and other.is_midway()) }
}

spec fn can_register(thread: Thread, section: Section, program: Program) -> Bool {
  program.code == thread.program.code
    and program.handler == thread.program.handler
    and program.sections == thread.program.sections + [section]
    and thread.program.allows(section, program.code.size)
    and not section.start < thread.frame.pc <= section.commit
    and not (thread.interrupted is some(frame) and section.start < frame.pc <= section.commit)
}

pub spec fn World.after_all(self, moves: [Move]) -> World {
  last = moves.last() else return self
  @after_all(moves[..moves.size - 1]).after(last)
}

// Whether its threads can get there by themselves, with nothing spawned or registered.
pub spec fn World.runs_to(self, later: World) -> Bool {
  opaque
  any history: History {
    is_run(history.moves) and identical(@after_all(history.moves), later)
  }
}

pub spec fn is_run(moves: [Move]) -> Bool {
  every move in moves { move is :act(_, _) | :taking(_) | :dispatch(_, _) }
}

proof fn is_reached(world: World, history: History) {
  require is_run(history.moves)

  claim world.runs_to(world.after_all(history.moves))
}

pub proof fn stays(world: World) {
  claim world.runs_to(world)

  is_reached(world, History { moves: [] })
}

pub proof fn moves_once(world: World, move: Move) {
  require move is :act(_, _) | :taking(_) | :dispatch(_, _)

  claim world.runs_to(world.after(move))

  is_reached(world, History { moves: [move] })
}

pub proof fn joins(world: World, earlier: [Move], later: [Move]) {
  claim identical(world.after_all(earlier + later), world.after_all(earlier).after_all(later))

  if later.size > 0 { joins(world, earlier, later[..later.size - 1]) }
}

pub proof fn goes_on(start: World, middle: World, end: World) {
  about start.runs_to(middle), middle.runs_to(end)

  claim if start.runs_to(middle) and middle.runs_to(end) { start.runs_to(end) }

  prove every earlier: History {
    every later: History {
      if is_run(earlier.moves) and is_run(later.moves) {
        start.runs_to(start.after_all(earlier.moves).after_all(later.moves))
      }
    }
  } by {
    joins(start, earlier.moves, later.moves)
  }
}

// What one thread can do by itself, it can do among the others.
pub proof fn one_runs(world: World, id: Int, view: View, later: World) {
  require 0 <= id < world.threads.size, world.view(id).leads_to(view)
  require identical(later, world.with_view(id, view))

  claim world.runs_to(later)

  prove every acts: model.Acts {
    world.runs_to(world.with_view(id, world.view(id).after_all(acts.list)))
  } by {
    one_acts(world, id, acts.list)
  }
}

proof fn one_acts(world: World, id: Int, acts: [Act]) {
  require 0 <= id < world.threads.size

  claim world.runs_to(world.with_view(id, world.view(id).after_all(acts)))

  if acts.last() is some(last) {
    earlier = world.with_view(id, world.view(id).after_all(acts[..acts.size - 1]))
    one_acts(world, id, acts[..acts.size - 1])
    moves_once(earlier, :act(id, last))
  } else {
    stays(world)
  }
}

// Whether memory has a word for each core, starting at `first`.
pub spec fn World.has_row(self, first: Int) -> Bool { 0 <= first <= first + @cores <= @words.size }

// The thread whose instruction this move runs, if it runs one.
pub spec fn World.executor(self, move: Move) -> Thread? {
  :act(id, :execute) = move else return none
  if 0 <= id < @threads.size and @view(id).can_execute() { @threads[id] } else { none }
}

// The taking that this move makes, if it makes one.
pub spec fn World.taking(self, move: Move) -> Taking? {
  :taking(id) = move else return none
  if @can_take(id) { @threads[id].taking() } else { none }
}

// What's true whatever the programs are.
pub spec fn World.is_sound(self) -> Bool {
  every id, thread in @threads {
    is_sound(thread, @cores)
      and if thread.status is :running(core) {
        every other_id, other in @threads { other_id == id or not other.is_on(core) }
      }
  }
}

// Only a running thread is midway through a section, and any core number that it read there is
// right.
pub spec fn is_sound(thread: Thread, cores: Int) -> Bool {
  sections = thread.program.sections
  (if thread.interrupted is some(frame) {
    every section in sections { not section.start < frame.pc <= section.commit }
  })
    and match thread.status {
      :waiting => not thread.is_midway()
      :ended => true
      :running(core) => 0 <= core < cores and every section in sections {
        if section.start < thread.frame.pc <= section.commit
            and keeps_core(thread.program.code, section) {
          thread.value(:r7) == core
        }
      }
    }
}

// Whether the section begins by reading the core's number into r7, and then leaves it there.
pub spec fn keeps_core(code: [Instruction], section: Section) -> Bool {
  code.get(section.start) is some(:read_core(:r7))
    and every at in section.start + 1..section.commit {
      code.get(at) is not some(:set(:r7, _) | :add(:r7, _, _) | :load(:r7, _, _))
    }
}

// A thread only gets midway through a section by running one of its earlier instructions.
pub proof fn comes_in_order(view: View, act: Act, cores: Int) {
  require is_sound(view.thread, cores)

  before = view.thread
  after = view.after(act).thread

  claim identical(after.program, before.program)
  claim if after.status is :running(_) { after.status == before.status }
  claim every section in before.program.sections {
    if section.start < after.frame.pc <= section.commit {
      (identical(after.frame, before.frame) and view.after(act).words == view.words)
        or (act is :execute
          and view.can_execute()
          and section.start <= before.frame.pc < after.frame.pc)
    }
  }
}

proof fn stays_sound(view: View, act: Act, cores: Int) {
  require is_sound(view.thread, cores)

  claim is_sound(view.after(act).thread, cores)

  comes_in_order(view, act, cores)
}

pub proof fn is_always_sound(start: World, moves: [Move]) {
  require start.threads.size == 0

  end = start.after_all(moves)

  claim end.is_sound() and end.cores == start.cores and end.words.size == start.words.size

  if moves.last() is some(last) {
    before = start.after_all(moves[..moves.size - 1])
    is_always_sound(start, moves[..moves.size - 1])
    moves_soundly(before, last)
    writes_one_word(before, last)
  }
}

proof fn moves_soundly(before: World, move: Move) {
  require before.is_sound()

  claim before.after(move).is_sound()

  if move is :act(id, act) and 0 <= id < before.threads.size {
    stays_sound(before.view(id), act, before.cores)
    comes_in_order(before.view(id), act, before.cores)
  }
}

pub proof fn writes_one_word(before: World, move: Move) {
  claim before.after(move).cores == before.cores
  claim if before.executor(move) is some(thread) and thread.written_word() is some(word) {
    0 <= word < before.words.size
      and (before.after(move).words == before.words.with_item_at(word, thread.written_value())
        or (thread.instruction() is some(:absorb(_, _, _))
          and before.after(move).words == before.words))
  } else if before.taking(move) is some(taking) {
    found = before.words.get(taking.word()) else 0
    left = if taking.is_of_node { before.words.get(found) else 0 } else { 0 }
    found != 0 and before.after(move).words == before.words.with_item_at(taking.word(), left)
  } else {
    before.after(move).words == before.words
  }
}

// What a move does to one thread: it runs an instruction, stays as it was, or is in no section.
pub proof fn describe(before: World, move: Move, id: Int) {
  require before.is_sound(), 0 <= id < before.after(move).threads.size

  thread = before.after(move).threads[id]

  claim if thread.status is :running(_) and thread.is_midway() {
    before.threads.get(id) is some(earlier)
      and earlier.status == thread.status
      and earlier.program.code == thread.program.code
      and (every section in thread.program.sections {
        if section.start < thread.frame.pc <= section.commit {
          earlier.program.sections.has(section)
        }
      })
      and if before.executor(move) is not none and move is :act(mover, _) and mover == id {
        identical(thread, before.view(id).execute().thread)
          and every section in thread.program.sections {
            if section.start < thread.frame.pc <= section.commit {
              section.start <= earlier.frame.pc < thread.frame.pc
            }
          }
      } else {
        identical(thread.frame, earlier.frame)
      }
  }

  if move is :act(mover, act) and mover == id { comes_in_order(before.view(id), act, before.cores) }
}
