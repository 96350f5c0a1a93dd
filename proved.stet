// The rules about counters and free lists. This file is only here for its proofs, and the package's
// users can't import it. `kernel_after` makes any calls on a real kernel, and claims that some
// moves of the model explain them.
import ./proofs/calls { Call, explains, first_world, kernel_after }
import ./proofs/careful { Desk }
import ./proofs/counters { all_spare_counter, drained, increments }
import ./proofs/desks { fits, has_in, is_accepted, list_changes }
import ./proofs/emitting
import ./proofs/free_lists { Ledger }
import ./src/kernel { Config, Kernel, world_of }
import ./src/per_core { Counter, FreeList }
import ./src/report { Report }
import ./src/world { History, Move, World }

// In any programs at all, a counter and what has been drained from it go up by exactly the
// increments that were committed, so long as nothing else wrote its words.
pub proof fn any_counter_adds_up(
  config: Config,
  words: [Int],
  moves: [Move],
  kernel: Kernel,
  counter: Counter,
) {
  start = first_world(config, words)

  require identical(start.after_all(moves), world_of(kernel))
  require counter.guard is not :shared_lock(_)
  require start.has_row(counter.first), all_spare_counter(start, moves, counter.first)

  claim if counter.total(kernel) returns total {
    total + drained(start, moves, counter.first)
      == counters.total(start, counter.first) + increments(start, moves, counter.first)
  }

  counters.adds_up(start, moves, counter.first)
  world.is_always_sound(start, moves)
}

// In any programs at all, each node is on exactly one list or is held by the one task that popped
// or stole it, so long as only pops, takings and pushes write the heads, and tasks only push or
// write nodes they hold.
pub proof fn any_list_keeps_its_nodes(
  config: Config,
  words: [Int],
  ledger: Ledger,
  moves: [Move],
  kernel: Kernel,
) {
  start = first_world(config, words)

  require identical(start.after_all(moves), world_of(kernel))
  require ledger.describes(words), ledger.allows_all(start, moves)

  claim ledger.after_all(start, moves).describes(kernel.words())
  claim ledger.after_all(start, moves).has_same_nodes(ledger)

  free_lists.loses_nothing(ledger, start, moves)
}

// Whether the calls only spawn programs that the desk accepts, and memory starts with its counters,
// heads and nodes in different words and every node on a list.
pub spec fn is_set_up(
  desk: Desk,
  ledger: Ledger,
  config: Config,
  words: [Int],
  calls: [Call],
) -> Bool {
  (every call in calls {
    if call is :spawn(program, _, _) { desk.accepts(program.value) }
  })
    and ledger.describes(words)
    and fits(desk, ledger, config.cores)
    and every role in ledger.roles { role is not :held(_) }
}

// With any number of counters and free lists, each counter and what has been drained from it go up
// by exactly its committed increments, and those, with the pops and pushes, are all of the commits.
// Every node is on one list, or in the register that one task popped or stole it into.
pub proof fn desk_keeps_its_data(
  desk: Desk,
  ledger: Ledger,
  config: Config,
  words: [Int],
  calls: [Call],
  moves: [Move],
  kernel: Kernel,
) {
  start = first_world(config, words)
  end = world_of(kernel)
  last = ledger.after_all(start, moves)

  require is_set_up(desk, ledger, config, words, calls), explains(moves, start, calls, end)

  claim every first in desk.counters {
    counters.total(end, first) + drained(start, moves, first)
      == counters.total(start, first) + increments(start, moves, first)
  } by {
    counters.adds_up(start, moves, first)
  }

  claim kernel.tasks.sum(task => task.stats.commits)
    == desk.counters.sum(first => increments(start, moves, first)) + list_changes(start, moves)
  claim if desk.lists.is_empty() { list_changes(start, moves) == 0 }
  claim every first in desk.counters { desk.may_drain or drained(start, moves, first) == 0 }
  claim last.describes(kernel.words()) and last.has_same_nodes(ledger)
  claim every node, role in last.roles {
    if role is :held(hand) {
      end.threads.get(hand.id) is some(thread)
        and has_in(thread, hand, node)
        and not has_halted(kernel, hand.id)
    }
  } by {
    desks.finds_holder(desk, last, end, node)
  }

  prove every move in moves { is_accepted(desk, move) }
  desks.stays_in_order(desk, ledger, start, moves)
  free_lists.loses_nothing(ledger, start, moves)
}

// Whether a task has halted, and not from its signal handler.
pub spec fn has_halted(kernel: Kernel, id: Int) -> Bool {
  kernel.tasks.get(id) is some(task) and task.state is :halted and not task.is_in_handler()
}

// If there are only counters and nothing drains them, their totals come to exactly the reported
// commits.
pub fn counters_add_up(
  config: Config,
  memory_size: Size,
  firsts: List<Size>,
  calls: [Call],
) -> Bool {
  spec desk = Desk { counters: firsts, lists: [], notes: [] }

  proved require every at, first in firsts {
    first + config.cores <= memory_size
      and every other in firsts[..at] { (other - first).abs() >= config.cores }
  }

  proved require every call in calls {
    if call is :spawn(program, _, _) { desk.accepts(program.value) }
  }

  claim result

  words = List.filled(memory_size, 0)
  kernel = kernel_after(config, words, calls)
  spec start = first_world(config, words)
  spec ledger = Ledger {
    roles: words.map(_ => free_lists.Role.other),
    stacks: words.map(_ => words[..0]),
  }

  prove is_set_up(desk, ledger, config, words, calls)
  prove every history: History {
    if explains(history.moves, start, calls, world_of(kernel)) {
      firsts.sum(first => counters.total(world_of(kernel), first))
        == kernel.tasks.sum(task => task.stats.commits)
    }
  } by {
    desk_keeps_its_data(desk, ledger, config, words, calls, history.moves, kernel)
    prove every first in firsts { counters.total(start, first) == 0 }
    sum_same(
      firsts,
      first => counters.total(world_of(kernel), first),
      first => increments(start, history.moves, first),
    )
  }

  var total = 0
  for at, first in firsts {
    invariant total == firsts[..at].sum(each => counters.total(world_of(kernel), each))

    total += Counter { first }.total(kernel)
  }

  total == Report.of(kernel).stats.commits
}

// Beside any counters, a free list never repeats a node or gains one, and once every task has
// halted, it has all that it began with.
pub fn list_keeps_its_nodes(
  config: Config,
  words: [Int],
  desk: Desk,
  ledger: ProofOnly<Ledger>,
  list: FreeList,
  calls: [Call],
) -> Bool {
  proved require is_set_up(desk, ledger, config, words, calls) and desk.lists == [list.first]
  proved require list.guard is not :shared_lock(_)
  proved require every head, role in ledger.roles {
    if role is :head(_) { list.first <= head < list.first + config.cores }
  }

  claim succeeds and result

  before = list.nodes(Kernel(config, words))
  kernel = kernel_after(config, words, calls)
  prove every history: History {
    if explains(history.moves, first_world(config, words), calls, world_of(kernel)) {
      last = ledger.after_all(first_world(config, words), history.moves)
      last.describes(kernel.words()) and last.has_list(list.first, config.cores)
    }
  } by {
    desk_keeps_its_data(desk, ledger, config, words, calls, history.moves, kernel)
  }

  after = list.nodes(kernel)
  have_halted = kernel.tasks.all(task => task.state is :halted and not task.is_in_handler())

  spec start = first_world(config, words)
  spec end = list.first + config.cores
  prove every node: Int { before.has(node) == ledger.is_node(node) }
  prove every history: History {
    if explains(history.moves, start, calls, world_of(kernel)) {
      every node: Int {
        if after.has(node) { before.has(node) } else { not (have_halted and before.has(node)) }
      }
    }
  } by {
    last = ledger.after_all(start, history.moves)
    desk_keeps_its_data(desk, ledger, config, words, calls, history.moves, kernel)
    prove every node: Int {
      last.is_listed(node, list.first, end) == (last.role(node) is :listed(_, _))
    }

    prove if have_halted {
      every role in last.roles { role is not :held(_) }
    }
  }

  before.has_all(after) and (after.has_all(before) or not have_halted)
}
