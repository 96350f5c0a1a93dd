// Ties any list of calls on a real kernel to the moves of the model.
import ../src/budget { Policy }
import ../src/kernel { Config, Kernel, TaskId, world_of }
import ../src/noise { Noise }
import ../src/program { Program }
import ../src/section { Section }
import ../src/world { History, Move, World }

// Everything that a caller can do to a kernel.
pub type Call =
  | spawn(program: Frozen<Program>, core: Size, argument: Int)
  | register(TaskId, Section, max_length: Size)
  | set_policy(TaskId, Policy)
  | advance(ticks: Size)
  | advance_by_ticks(ticks: Size)
  | run(max_ticks: Size)
  | run_under(Noise, max_ticks: Size)
  | preempt(TaskId)
  | migrate(TaskId, core: Size)
  | signal(TaskId)
  | fence(core: Size)

// Whatever calls are made, some moves of the model lead to the same words, registers and commits.
// The rules in proved.stet are about any such moves.
pub fn kernel_after(config: Config, words: [Int], calls: [Call]) -> Kernel {
  claim result.config == config
  claim any history: History {
    explains(history.moves, first_world(config, words), calls, world_of(result))
  }

  var kernel = Kernel(config, words)
  spec start = first_world(config, words)
  proof is_explained(History { moves: [] }, start, calls, world_of(kernel))
  for at in 0..calls.size {
    // The calls so far are explained.
    invariant any history: History { explains(history.moves, start, calls, world_of(kernel)) }

    spec before = world_of(kernel)
    make(calls, at, edit kernel)
    proof stays_explained(start, calls, before, world_of(kernel))
  }

  kernel
}

fn make(calls: [Call], at: Size, edit kernel: Kernel) {
  claim kernel.config == old kernel.config
  claim any history: History {
    explains(history.moves, world_of(old kernel), calls, world_of(kernel))
  }

  spec before = world_of(kernel)
  match calls[at] {
    :spawn(program, core, argument) => {
      kernel.spawn(program, core, argument)
      proof is_explained(
        History { moves: [:spawn(program.value, argument)] },
        before,
        calls,
        world_of(kernel),
      )
    }
    :register(id, section, max_length) => {
      proof is_explained(History { moves: [] }, before, calls, before)
      kernel.register(id, section, max_length) catch _ { return }
      proof is_explained(
        History { moves: [:register(Int(id), section, kernel.task(id).program.value)] },
        before,
        calls,
        world_of(kernel),
      )
    }
    :set_policy(id, policy) => kernel.set_policy(id, policy) catch _ {}
    :advance(ticks) => kernel.advance(ticks)
    :advance_by_ticks(ticks) => kernel.advance_by_ticks(ticks)
    :run(max_ticks) => kernel.run(max_ticks) catch _ {}
    :run_under(noise, max_ticks) => noise.run(edit kernel, max_ticks) catch _ {}
    :preempt(id) => kernel.preempt(id)
    :migrate(id, core) => kernel.migrate(id, core)
    :signal(id) => kernel.signal(id)
    :fence(core) => kernel.fence(core)
  }
}

pub spec fn first_world(config: Config, words: [Int]) -> World {
  World { cores: config.cores, words, threads: [] }
}

// Whether the moves lead from one world to the other, and only spawn programs that the calls do.
pub spec fn explains(moves: [Move], start: World, calls: [Call], end: World) -> Bool {
  identical(start.after_all(moves), end) and every move in moves { is_called_for(move, calls) }
}

pub spec fn is_called_for(move: Move, calls: [Call]) -> Bool {
  :spawn(program, _) = move else return true
  any call in calls {
    call is :spawn(spawned, _, _) and identical(spawned.value, program)
  }
}

proof fn is_explained(history: History, start: World, calls: [Call], end: World) {
  require explains(history.moves, start, calls, end)

  claim any found: History { explains(found.moves, start, calls, end) }
}

proof fn stays_explained(start: World, calls: [Call], middle: World, end: World) {
  require any earlier: History { explains(earlier.moves, start, calls, middle) }
  require any later: History { explains(later.moves, middle, calls, end) }

  claim any history: History { explains(history.moves, start, calls, end) }

  prove every earlier: History {
    every later: History {
      if explains(earlier.moves, start, calls, middle)
          and explains(later.moves, middle, calls, end) {
        any history: History { explains(history.moves, start, calls, end) }
      }
    }
  } by {
    world.joins(start, earlier.moves, later.moves)
  }
}
