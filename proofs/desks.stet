// Why programs that a Desk accepts keep all its counters and free lists right. The proof is that
// each thread's registers hold just the nodes that its notes say.
import ../src/instruction { Register }
import ../src/model { Act, Frame, Thread, View }
import ../src/ready_made { is_in_increment, pop_in, push_in }
import ../src/world { Move, World }
import ./careful { Desk, Notes }
import ./counters {
  all_spare_counter, drained, drained_by, increments, is_increment_of, spares_counter,
}
import ./free_lists { Hand, Ledger }

// Whether the counters, the heads and the nodes are all different words.
pub spec fn fits(desk: Desk, ledger: Ledger, cores: Int) -> Bool {
  (every first in desk.lists { ledger.has_list(first, cores) })
    and every at, first in desk.counters {
      first + cores <= ledger.roles.size
        and (every word in first..first + cores { ledger.role(word) is :other })
        and every other_at, other in desk.counters {
          other_at == at or other + cores <= first or first + cores <= other
        }
    }
}

pub spec fn is_accepted(desk: Desk, move: Move) -> Bool {
  if move is :spawn(program, _) { desk.accepts(program) }
}

// Whether this register has the node that the notes say, and no other was popped into it.
spec fn holds_noted(ledger: Ledger, hand: Hand, frame: Frame, notes: Notes) -> Bool {
  value = frame.registers[Int(hand.register)]
  holding = notes.at(frame.pc, hand.register)
  has_node = holding is :node or (holding is :node_or_zero and value != 0)
  (if has_node { ledger.role(value) == :held(hand) }) and every word, role in ledger.roles {
    if role == :held(hand) { has_node and word == value }
  }
}

spec fn frame_holds(
  ledger: Ledger,
  id: Int,
  is_in_handler: Bool,
  frame: Frame,
  notes: Notes,
) -> Bool {
  every register: Register {
    holds_noted(ledger, Hand { id, is_in_handler, register }, frame, notes)
  }
}

spec fn thread_holds(ledger: Ledger, id: Int, thread: Thread, notes: Notes) -> Bool {
  if thread.interrupted is some(frame) {
    frame_holds(ledger, id, false, frame, notes)
      and frame_holds(ledger, id, true, thread.frame, notes)
  } else {
    frame_holds(ledger, id, false, thread.frame, notes) and every role in ledger.roles {
      not (role is :held(hand) and hand.id == id and hand.is_in_handler)
    }
  }
}

pub spec fn is_in_order(desk: Desk, ledger: Ledger, now: World) -> Bool {
  now.is_sound()
    and ledger.agrees_with(now)
    and fits(desk, ledger, now.cores)
    and (every role in ledger.roles {
      if role is :held(hand) { 0 <= hand.id < now.threads.size }
    })
    and every id, thread in now.threads {
      desk.accepts(thread.program)
        and thread_holds(ledger, id, thread, desk.notes_for(thread.program))
    }
}

// The commits that were pops or pushes.
pub spec fn list_changes(start: World, moves: [Move]) -> Int {
  last = moves.last() else return 0
  earlier = moves[..moves.size - 1]
  list_changes(start, earlier) + Int(is_list_change(start.after_all(earlier), last))
}

spec fn is_list_change(before: World, move: Move) -> Bool {
  before.executor(move) is some(thread)
    and (pop_in(thread, done: 4) is not none or push_in(thread, done: 3) is not none)
}

pub spec fn commits(now: World) -> Int { now.threads.sum(thread => thread.commits) }

pub proof fn stays_in_order(desk: Desk, ledger: Ledger, start: World, moves: [Move]) {
  require start.threads.size == 0, is_in_order(desk, ledger, start)
  require every move in moves { is_accepted(desk, move) }

  claim is_in_order(desk, ledger.after_all(start, moves), start.after_all(moves))
  claim ledger.allows_all(start, moves)
  claim every first in desk.counters { all_spare_counter(start, moves, first) }
  claim commits(start.after_all(moves))
    == desk.counters.sum(first => increments(start, moves, first)) + list_changes(start, moves)
  claim if desk.lists.is_empty() { list_changes(start, moves) == 0 }
  claim every first in desk.counters { desk.may_drain or drained(start, moves, first) == 0 }

  if moves.last() is some(last) {
    earlier = moves[..moves.size - 1]
    (before, known) = (start.after_all(earlier), ledger.after_all(start, earlier))
    stays_in_order(desk, ledger, start, earlier)
    is_allowed(desk, known, before, last)
    free_lists.loses_nothing(ledger, start, moves)
    world.is_always_sound(start, moves)
    moves_in_order(desk, known, before, last)
    commits_once(desk, known, before, last)
  }
}

proof fn is_allowed(desk: Desk, ledger: Ledger, before: World, move: Move) {
  require is_in_order(desk, ledger, before)

  claim ledger.allows(before, move)
  claim every first in desk.counters { spares_counter(before, move, first) }
  claim every first in desk.counters { desk.may_drain or drained_by(before, move, first) == 0 }

  if move is :act(id, _) and before.executor(move) is some(thread) {
    writes_carefully(desk, ledger, id, thread, before.cores)
  }

  if move is :taking(id) and before.can_take(id) {
    thread = before.threads[id]
    prove desk.is_careful_at(thread.program, desk.notes_for(thread.program), thread.frame.pc)
  }
}

// The four ways in which an accepted program writes, other than by a taking.
proof fn writes_carefully(desk: Desk, ledger: Ledger, id: Int, thread: Thread, cores: Int) {
  notes = desk.notes_for(thread.program)

  require world.is_sound(thread, cores),
    desk.accepts(thread.program),
    thread_holds(ledger, id, thread, notes)

  claim if thread.written_word() is some(word) and thread.status is :running(core) {
    if is_in_increment(thread, word - core, done: 3) {
      desk.counters.any(first => first == word - core)
    } else if pop_in(thread, done: 4) is not none {
      desk.lists.any(first => first == word - core)
    } else if push_in(thread, done: 3) is some(push) {
      desk.lists.any(first => first == word - core)
        and ledger.is_held_by(thread.value(push.node), id)
    } else {
      push_in(thread, done: 2) is not none and ledger.is_held_by(word, id)
    }
  }

  ready_made.knows_its_core(thread, cores)
  prove desk.is_careful_at(thread.program, notes, thread.frame.pc)
}

proof fn moves_in_order(desk: Desk, ledger: Ledger, before: World, move: Move) {
  (after, next) = (before.after(move), ledger.after(before, move))

  require is_in_order(desk, ledger, before), is_accepted(desk, move), ledger.allows(before, move)
  require after.is_sound(), next.agrees_with(after)

  claim is_in_order(desk, next, after)

  free_lists.still_describes(ledger, before, move)
  world.writes_one_word(before, move)
  prove fits(desk, next, after.cores)
  prove every id, thread in after.threads {
    desk.accepts(thread.program) and thread_holds(next, id, thread, desk.notes_for(thread.program))
  } by {
    still_holds(desk, ledger, before, move, id)
  }
}

proof fn still_holds(desk: Desk, ledger: Ledger, before: World, move: Move, id: Int) {
  (after, next) = (before.after(move), ledger.after(before, move))

  require is_in_order(desk, ledger, before), is_accepted(desk, move), ledger.allows(before, move)
  require 0 <= id < after.threads.size

  thread = after.threads[id]

  claim desk.accepts(thread.program)
    and thread_holds(next, id, thread, desk.notes_for(thread.program))

  free_lists.pops_a_free_node(ledger, before, move)
  if move is :act(mover, act) and mover == id {
    if before.executor(move) is some(running) and running.written_word() is not none {
      stores_carefully(desk, ledger, before, id)
    } else {
      acts_carefully(desk, ledger, id, before.view(id), act)
    }
  }

  if move is :taking(mover) and mover == id and before.can_take(id) {
    takes_carefully(desk, ledger, before, id)
  }

  if move is :register(mover, section, _) and mover == id {
    prove desk.is_careful_at(
      before.threads[id].program,
      desk.notes_for(before.threads[id].program),
      section.commit,
    )
    prove identical(after, before)
  }
}

proof fn acts_carefully(desk: Desk, ledger: Ledger, id: Int, view: View, act: Act) {
  notes = desk.notes_for(view.thread.program)

  require desk.accepts(view.thread.program),
    thread_holds(ledger, id, view.thread, notes),
    not ledger.is_node(0)
  require act is not :execute or not view.can_execute() or view.thread.written_word() is none

  claim identical(view.after(act).thread.program, view.thread.program)
  claim thread_holds(ledger, id, view.after(act).thread, notes) by { cases act }

  prove desk.is_careful_at(view.thread.program, notes, view.thread.frame.pc)
}

proof fn stores_carefully(desk: Desk, ledger: Ledger, before: World, id: Int) {
  move = Move.act(id, :execute)

  require is_in_order(desk, ledger, before), ledger.allows(before, move)
  require before.executor(move) is some(running) and running.written_word() is not none

  thread = before.threads[id]
  notes = desk.notes_for(thread.program)

  claim thread_holds(ledger.after(before, move), id, before.view(id).execute().thread, notes)

  prove desk.is_careful_at(thread.program, notes, thread.frame.pc)
  writes_carefully(desk, ledger, id, thread, before.cores)
  free_lists.pops_a_free_node(ledger, before, move)
}

proof fn takes_carefully(desk: Desk, ledger: Ledger, before: World, id: Int) {
  move = Move.taking(id)

  require is_in_order(desk, ledger, before), ledger.allows(before, move), before.can_take(id)

  thread = before.threads[id]
  notes = desk.notes_for(thread.program)

  claim thread_holds(ledger.after(before, move), id, before.view(id).taken().thread, notes)

  prove desk.is_careful_at(thread.program, notes, thread.frame.pc)
  free_lists.pops_a_free_node(ledger, before, move)
}

proof fn commits_once(desk: Desk, ledger: Ledger, before: World, move: Move) {
  require is_in_order(desk, ledger, before)

  claim commits(before.after(move))
    == commits(before)
      + desk.counters.sum(first => Int(is_increment_of(before, move, first)))
      + Int(is_list_change(before, move))
  claim if desk.lists.is_empty() { not is_list_change(before, move) }

  counts_commit(before, move)
  if move is :act(id, _) and before.executor(move) is some(thread) {
    writes_carefully(desk, ledger, id, thread, before.cores)
    commits_in_one_way(thread)
    if thread.instruction() is some(:store(_, _, first))
        and is_in_increment(thread, first, done: 3) {
      counts_one(before, move, desk.counters, first)
    } else {
      counts_one(before, move, desk.counters, -1)
    }
  }
}

proof fn commits_in_one_way(thread: Thread) {
  changes_list = pop_in(thread, done: 4) is not none or push_in(thread, done: 3) is not none
  is_store = thread.program.code.get(thread.frame.pc) is some(:store(_, _, _))

  claim if changes_list { is_store and thread.is_committing() }
  claim if push_in(thread, done: 2) is not none { not thread.is_committing() }
  claim if thread.program.code.get(thread.frame.pc) is some(:store(_, _, first))
      and is_in_increment(thread, first, done: 3) {
    thread.is_committing() and not changes_list
  }
}

proof fn counts_commit(before: World, move: Move) {
  is_commit = before.executor(move) is some(thread)
    and thread.instruction() is some(:store(_, _, _))
    and thread.is_committing()

  claim commits(before.after(move)) == commits(before) + Int(is_commit)
}

proof fn counts_one(before: World, move: Move, firsts: [Size], first: Int) {
  require every each in firsts { is_increment_of(before, move, each) == (each == first) }
  require first < 0 or every later in 0..firsts.size {
    every earlier in 0..later { firsts[earlier] != firsts[later] }
  }

  claim firsts.sum(each => Int(is_increment_of(before, move, each)))
    == Int(firsts.any(each => each == first))

  if firsts.size > 0 { counts_one(before, move, firsts[..firsts.size - 1], first) }
}

// A node that isn't on a list is in the register that it was popped into, of a task that isn't
// done.
pub proof fn finds_holder(desk: Desk, ledger: Ledger, now: World, node: Int) {
  require is_in_order(desk, ledger, now)

  claim if ledger.role(node) is :held(hand) {
    now.threads.get(hand.id) is some(thread) and has_in(thread, hand, node) and not is_done(thread)
  }
}

pub spec fn has_in(thread: Thread, hand: Hand, node: Int) -> Bool {
  frame = if hand.is_in_handler { thread.frame } else { thread.interrupted else thread.frame }
  frame.registers[Int(hand.register)] == node
}

pub spec fn is_done(thread: Thread) -> Bool {
  thread.interrupted is none and thread.program.code.get(thread.frame.pc) is some(:halt)
}
