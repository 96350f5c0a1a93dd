// Why no node of a free list is lost or handed out twice, in any program and under any moves of the
// model. A ledger says where each node is, and the proof is that memory always agrees with it.
import ../src/instruction { Register }
import ../src/model { Thread }
import ../src/ready_made { pop_in, push_in }
import ../src/world { Move, World }

// Who popped a node, and into which register.
pub spec data Hand { id: Int, is_in_handler: Bool, register: Register }

// What a word is. A node's depth counts from the end of its list.
pub spec type Role = other | head(core: Int) | listed(head: Int, depth: Int) | held(Hand)

// Each word has one role, so each node is in one place. A head's stack has its nodes, last first.
pub spec data Ledger { roles: [Role], stacks: [[Int]] }

pub spec fn Ledger.role(self, word: Int) -> Role { @roles.get(word) else :other }

pub spec fn Ledger.stack(self, head: Int) -> [Int] { @stacks.get(head) else [] }

pub spec fn Ledger.depth(self, node: Int) -> Int {
  if @role(node) is :listed(_, depth) { depth } else { -1 }
}

pub spec fn Ledger.is_node(self, word: Int) -> Bool { @role(word) is :listed(_, _) | :held(_) }

pub spec fn Ledger.is_held_by(self, node: Int, id: Int) -> Bool {
  @role(node) is :held(hand) and hand.id == id
}

// Whether following the links from each head finds just the nodes that are listed there.
pub spec fn Ledger.describes(self, words: [Int]) -> Bool {
  @roles.size == words.size
    and @stacks.size == words.size
    and not @is_node(0)
    and every word in 0..words.size { @describes_word(words, word) }
}

pub spec fn Ledger.describes_word(self, words: [Int], word: Int) -> Bool {
  match @role(word) {
    :head(_) => {
      stack = @stack(word)
      words.get(word) == (stack.last() else 0)
        and every depth, node in stack { @role(node) == :listed(word, depth) }
    }
    :listed(head, depth) => {
      @role(head) is :head(_)
        and @stack(head).get(depth) == word
        and words.get(word) == (@stack(head).get(depth - 1) else 0)
    }
    :other | :held(_) => true
  }
}

// Whether the same words are nodes and heads in both.
pub spec fn Ledger.has_same_nodes(self, other: Ledger) -> Bool {
  @roles.size == other.roles.size and every word in 0..@roles.size {
    if other.is_node(word) { @is_node(word) } else { @role(word) == other.role(word) }
  }
}

pub spec fn Ledger.popped(self, head: Int, node: Int, hand: Hand) -> Ledger {
  stack = @stack(head)
  if not 0 <= head < @stacks.size or not 0 <= node < @roles.size or stack.size == 0 { return self }
  Ledger {
    roles: @roles.with_item_at(node, :held(hand)),
    stacks: @stacks.with_item_at(head, stack[..stack.size - 1]),
  }
}

pub spec fn Ledger.pushed(self, head: Int, node: Int) -> Ledger {
  stack = @stack(head)
  if not 0 <= head < @stacks.size or not 0 <= node < @roles.size { return self }
  Ledger {
    roles: @roles.with_item_at(node, :listed(head, stack.size)),
    stacks: @stacks.with_item_at(head, stack + [node]),
  }
}

// Whether the word is a node on one of the lists whose heads are in this range.
pub spec fn Ledger.is_listed(self, node: Int, first: Int, end: Int) -> Bool {
  @role(node) is :listed(head, _) and first <= head < end
}

// Whether the words from `first` on are the heads of the cores' lists.
pub spec fn Ledger.has_list(self, first: Int, cores: Int) -> Bool {
  every head in first..first + cores { @role(head) == :head(head - first) }
}

// A node only moves when a pop or a push commits or it's taken, and it's the one in that thread's
// register.
pub spec fn Ledger.after(self, before: World, move: Move) -> Ledger {
  if move is :taking(id) and before.taking(move) is some(taking) {
    if @role(taking.word()) is not :head(_) { return self }
    thief = before.after(move).threads[id]
    hand = Hand { id, is_in_handler: thief.interrupted is not none, register: taking.to }
    return @popped(taking.word(), thief.value(taking.to), hand)
  }

  :act(id, _) = move else return self
  thread = before.executor(move) else return self
  head = thread.written_word() else return self
  if @role(head) is not :head(_) { return self }
  if pop_in(thread, done: 4) is some(pop) {
    hand = Hand { id, is_in_handler: thread.interrupted is not none, register: pop.node }
    return @popped(head, thread.value(pop.node), hand)
  }

  push = push_in(thread, done: 3) else return self
  @pushed(head, thread.value(push.node))
}

pub spec fn Ledger.after_all(self, start: World, moves: [Move]) -> Ledger {
  last = moves.last() else return self
  earlier = moves[..moves.size - 1]
  @after_all(start, earlier).after(start.after_all(earlier), last)
}

// All that's asked of the programs: a head is only written by its own core's pops and pushes, and
// by takings of a node from that core. A thread only pushes or writes a node that it holds.
pub spec fn Ledger.allows(self, before: World, move: Move) -> Bool {
  if before.taking(move) is some(taking) {
    role = @role(taking.word())
    return role is :other or (role == :head(taking.core) and taking.is_of_node)
  }

  :act(id, _) = move else return true
  thread = before.executor(move) else return true
  word = thread.written_word() else return true
  match @role(word) {
    :other => true
    :head(core) => thread.is_on(core)
      and (pop_in(thread, done: 4) is not none
        or (push_in(thread, done: 3) is some(push) and @is_held_by(thread.value(push.node), id)))
    :listed(_, _) | :held(_) => @is_held_by(word, id)
  }
}

pub spec fn Ledger.allows_all(self, start: World, moves: [Move]) -> Bool {
  last = moves.last() else return true
  earlier = moves[..moves.size - 1]
  @allows_all(start, earlier) and @after_all(start, earlier).allows(start.after_all(earlier), last)
}

// Whether what a thread has read or linked, in a pop or a push on its core's list, is still true.
pub spec fn Ledger.is_current(self, id: Int, thread: Thread, words: [Int]) -> Bool {
  @is_popping_first(thread, words, 2)
    and @is_popping_first(thread, words, 3)
    and @is_popping_first(thread, words, 4)
    and @is_pushing_first(id, thread, words, 2)
    and @is_pushing_first(id, thread, words, 3)
}

spec fn Ledger.is_popping_first(self, thread: Thread, words: [Int], done: Int) -> Bool {
  :running(core) = thread.status else return true
  pop = pop_in(thread, done) else return true
  node = thread.value(pop.node)
  if @role(pop.first + core) == :head(core) {
    words.get(pop.first + core) == node
      and (done < 3 or node != 0)
      and (done < 4 or words.get(node) == thread.value(:r6))
  }
}

spec fn Ledger.is_pushing_first(self, id: Int, thread: Thread, words: [Int], done: Int) -> Bool {
  :running(core) = thread.status else return true
  push = push_in(thread, done) else return true
  node = thread.value(push.node)
  if @role(push.first + core) == :head(core) {
    words.get(push.first + core) == thread.value(:r6)
      and if done == 3 and @is_held_by(node, id) { words.get(node) == thread.value(:r6) }
  }
}

pub spec fn Ledger.agrees_with(self, now: World) -> Bool {
  @describes(now.words) and every id, thread in now.threads { @is_current(id, thread, now.words) }
}

// No node is lost: each is still on exactly one list, or held by the one thread that popped it.
pub proof fn loses_nothing(ledger: Ledger, start: World, moves: [Move]) {
  require start.threads.size == 0, ledger.describes(start.words), ledger.allows_all(start, moves)

  claim ledger.after_all(start, moves).agrees_with(start.after_all(moves))
  claim ledger.after_all(start, moves).has_same_nodes(ledger)

  if moves.last() is some(last) {
    earlier = moves[..moves.size - 1]
    loses_nothing(ledger, start, earlier)
    world.is_always_sound(start, earlier)
    still_describes(ledger.after_all(start, earlier), start.after_all(earlier), last)
    stays_current(ledger.after_all(start, earlier), start.after_all(earlier), last)
  }
}

// No node is handed out twice: the one that a pop commits, or that's taken, was first on its list,
// so nobody held it.
pub proof fn pops_a_free_node(ledger: Ledger, before: World, move: Move) {
  require before.is_sound(), ledger.agrees_with(before), ledger.allows(before, move)

  claim if before.executor(move) is some(thread)
      and pop_in(thread, done: 4) is some(pop)
      and thread.written_word() is some(head)
      and ledger.role(head) is :head(_) {
    ledger.role(thread.value(pop.node)) == :listed(head, ledger.stack(head).size - 1)
  }

  claim if move is :taking(id)
      and before.taking(move) is some(taking)
      and ledger.role(taking.word()) is :head(_) {
    ledger.role(before.after(move).threads[id].value(taking.to))
      == :listed(taking.word(), ledger.stack(taking.word()).size - 1)
  }

  if before.executor(move) is some(thread) and thread.written_word() is some(head) {
    ready_made.knows_its_core(thread, before.cores)
  }
}

pub proof fn still_describes(ledger: Ledger, before: World, move: Move) {
  require before.is_sound(), ledger.agrees_with(before), ledger.allows(before, move)

  claim ledger.after(before, move).describes(before.after(move).words)
  claim ledger.after(before, move).has_same_nodes(ledger)

  world.writes_one_word(before, move)
  if move is :act(id, _)
      and before.executor(move) is some(thread)
      and thread.written_word() is some(word) {
    ready_made.knows_its_core(thread, before.cores)
    prove ledger.is_current(id, thread, before.words)
    if ledger.role(word) is not :head(_) {
      // It's nobody's link, so no list changes.
      ignores_write(ledger, before.words, word, thread.written_value())
    } else if pop_in(thread, done: 4) is some(pop) {
      hand = Hand { id, is_in_handler: thread.interrupted is not none, register: pop.node }
      follows_pop(ledger, before.words, word, thread.value(pop.node), hand)
    } else if push_in(thread, done: 3) is some(push) {
      follows_push(ledger, before.words, word, thread.value(push.node))
    }
  }

  if move is :taking(id) and before.taking(move) is some(taking) {
    word = taking.word()
    if ledger.role(word) is :head(_) {
      is_in_handler = before.threads[id].interrupted is not none
      hand = Hand { id, is_in_handler, register: taking.to }
      follows_pop(ledger, before.words, word, before.words[word], hand)
    } else {
      ignores_write(ledger, before.words, word, before.after(move).words[word])
    }
  }
}

proof fn ignores_write(ledger: Ledger, words: [Int], word: Int, value: Int) {
  require ledger.describes(words), 0 <= word < words.size, ledger.role(word) is :other | :held(_)

  claim ledger.describes(words.with_item_at(word, value))
}

proof fn follows_pop(ledger: Ledger, words: [Int], head: Int, node: Int, hand: Hand) {
  require ledger.describes(words), ledger.role(head) is :head(_), words[head] == node, node != 0

  claim 0 <= node < words.size
  claim ledger.popped(head, node, hand).describes(words.with_item_at(head, words.get(node) else 0))
  claim ledger.popped(head, node, hand).has_same_nodes(ledger)
}

proof fn follows_push(ledger: Ledger, words: [Int], head: Int, node: Int) {
  require ledger.describes(words), ledger.role(head) is :head(_), ledger.role(node) is :held(_)
  require words[node] == words[head]

  claim ledger.pushed(head, node).describes(words.with_item_at(head, node))
  claim ledger.pushed(head, node).has_same_nodes(ledger)
}

proof fn stays_current(ledger: Ledger, before: World, move: Move) {
  require before.is_sound(), ledger.agrees_with(before), ledger.allows(before, move)

  after = before.after(move)

  claim every id, thread in after.threads {
    ledger.after(before, move).is_current(id, thread, after.words)
  } by {
    stays_first(ledger, before, move, id, 2)
    stays_first(ledger, before, move, id, 3)
    stays_first(ledger, before, move, id, 4)
  }
}

proof fn stays_first(ledger: Ledger, before: World, move: Move, id: Int, done: Int) {
  require before.is_sound(), ledger.agrees_with(before), ledger.allows(before, move)
  require 0 <= id < before.after(move).threads.size, 2 <= done <= 4

  after = before.after(move)
  thread = after.threads[id]

  claim ledger.after(before, move).is_popping_first(thread, after.words, done)
  claim done == 4 or ledger.after(before, move).is_pushing_first(id, thread, after.words, done)

  world.describe(before, move, id)
  world.writes_one_word(before, move)
  still_describes(ledger, before, move)
  pops_a_free_node(ledger, before, move)
}
