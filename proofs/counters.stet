// Why a counter, with what has been drained from it, sums to its committed increments, in any
// program and under any moves of the model. None of this is compiled.
import ../src/model { Thread }
import ../src/ready_made { is_in_increment }
import ../src/world { Move, World }

pub spec fn total(world: World, first: Int) -> Int {
  if world.has_row(first) { world.words[first..first + world.cores].sum() } else { 0 }
}

// Whether the move runs the last store of one of this counter's increments.
pub spec fn is_increment_of(world: World, move: Move, first: Int) -> Bool {
  world.executor(move) is some(thread) and is_in_increment(thread, first, done: 3)
}

pub spec fn increments(start: World, moves: [Move], first: Int) -> Int {
  last = moves.last() else return 0
  earlier = moves[..moves.size - 1]
  increments(start, earlier, first) + Int(is_increment_of(start.after_all(earlier), last, first))
}

// What the move adds to a register by taking one of this counter's counts.
pub spec fn drained_by(world: World, move: Move, first: Int) -> Int {
  :taking(id) = move else return 0
  taking = world.taking(move) else return 0
  if taking.is_of_node or taking.first != first { return 0 }
  world.after(move).threads[id].value(taking.to) - world.threads[id].value(taking.to)
}

pub spec fn drained(start: World, moves: [Move], first: Int) -> Int {
  last = moves.last() else return 0
  earlier = moves[..moves.size - 1]
  drained(start, earlier, first) + drained_by(start.after_all(earlier), last, first)
}

// All that's asked of the programs: nothing but its increments and drains writes the counter's
// words.
pub spec fn spares_counter(world: World, move: Move, first: Int) -> Bool {
  if world.taking(move) is some(taking) {
    is_drain = not taking.is_of_node and taking.first == first
    return not first <= taking.word() < first + world.cores or is_drain
  }

  word = world.executor(move)?.written_word() else return true
  not first <= word < first + world.cores or is_increment_of(world, move, first)
}

pub spec fn all_spare_counter(start: World, moves: [Move], first: Int) -> Bool {
  last = moves.last() else return true
  earlier = moves[..moves.size - 1]
  all_spare_counter(start, earlier, first) and spares_counter(start.after_all(earlier), last, first)
}

// Whether what a thread has read in an increment is still true.
spec fn is_current(thread: Thread, words: [Int], first: Int) -> Bool {
  :running(core) = thread.status else return true
  count = words.get(first + core) else 0
  (if is_in_increment(thread, first, done: 2) { thread.value(:r6) == count })
    and if is_in_increment(thread, first, done: 3) { thread.value(:r6) == count + 1 }
}

spec fn all_current(world: World, first: Int) -> Bool {
  every thread in world.threads { is_current(thread, world.words, first) }
}

pub proof fn adds_up(start: World, moves: [Move], first: Int) {
  require start.threads.size == 0, start.has_row(first), all_spare_counter(start, moves, first)

  end = start.after_all(moves)

  claim total(end, first) + drained(start, moves, first)
    == total(start, first) + increments(start, moves, first)
  claim all_current(end, first)

  if moves.last() is some(last) {
    earlier = moves[..moves.size - 1]
    adds_up(start, earlier, first)
    world.is_always_sound(start, earlier)
    stays_current(start.after_all(earlier), last, first)
    adds_once(start.after_all(earlier), last, first)
  }
}

proof fn stays_current(before: World, move: Move, first: Int) {
  require before.is_sound(), before.has_row(first)
  require all_current(before, first), spares_counter(before, move, first)

  claim all_current(before.after(move), first)

  after = before.after(move)
  prove every id, thread in after.threads { is_current(thread, after.words, first) } by {
    world.describe(before, move, id)
  }
}

proof fn adds_once(before: World, move: Move, first: Int) {
  require before.is_sound(), before.has_row(first)
  require all_current(before, first), spares_counter(before, move, first)

  claim total(before.after(move), first) + drained_by(before, move, first)
    == total(before, first) + Int(is_increment_of(before, move, first))

  world.writes_one_word(before, move)
}
