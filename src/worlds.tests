// Runs generated programs on generated machines, and compares the whole kernel with a plain run's.
import random

import ./assembler { Assembler }
import ./budget { Policy }
import ./fixtures { any_policy, emit_counting_loop, guards }
import ./instruction { Instruction, Register, Ticks }
import ./kernel { Config, CoreCount, Kernel, TaskId }
import ./memory { Costs }
import ./noise { Noise }
import ./per_core { Counter, FreeList }
import ./plain { any_noise, below_any, run_plainly }
import ./program { Program }
import ./section { Section }
import ./task { Fault }

// Each core has a counter, a list and a lock, and the nodes come after those.
const max_cores = 6
const first_node = 3 * max_cores
const memory_size = first_node + 8

fn any_register(edit rng: random.Rng) -> Register { Register.all[rng.below(8)] }

// Mostly a word's number, but at times one that's negative, or at the edge of 32 or 64 bits.
fn any_number(edit rng: random.Rng) -> Int {
  edges = [
    -1,
    -1,
    (1 << 31) - 1,
    1 << 31,
    1 << 32,
    -(1 << 31) - 1,
    Int.max_value(),
    Int.min_value(),
  ]
  if rng.chance(0.1) { edges[rng.below(edges.size)] } else { below_any(edit rng, [2, 12]) }
}

fn any_reach(edit rng: random.Rng) -> Instruction {
  (a, b, number) = (any_register(edit rng), any_register(edit rng), any_number(edit rng))
  match rng.below(4) {
    0 => :fence(a)
    1 => :absorb(a, b, number)
    2 => :take_count(a, b, number)
    else => :take_node(a, b, number)
  }
}

fn any_instruction(edit rng: random.Rng, size: Size) -> Instruction {
  (a, b) = (any_register(edit rng), any_register(edit rng))
  (number, target) = (any_number(edit rng), rng.below(size))
  match rng.below(16) {
    0 => :set(a, number)
    1 | 2 => :add(a, b, number)
    3 => :read_core(a)
    4 | 5 => :load(a, b, number)
    6..=8 => :store(a, b, number)
    9 => :exchange(a, b, number)
    10 => :jump_if_zero(a, target)
    11 => :jump_unless_zero(a, target)
    12 => [Instruction.jump(target), :yield, :resume, :halt][rng.below(4)]
    else => :work(if rng.chance(0.03) { 1 << (30 + rng.below(5)) } else { 1 + rng.below(20) })
  }
}

fn emit_work(edit code: Assembler, edit rng: random.Rng) {
  while rng.chance(0.5) {
    code.emit(:work(1 + below_any(edit rng, [3, 20, 20, 20, 20, 300])))
  }
}

// Counters and free lists with work between them. A few have a lock around them, push without
// looking at what they popped, or use each other's words. `reach` is the chance that each reaches
// for another core.
fn desk_program(edit rng: random.Rng, cores: CoreCount, reach: F64) -> Frozen<Program> {
  has_locks = rng.chance(0.3)
  oddity = if rng.chance(0.3) { 0.15 } else { 0.0 }
  var code = Assembler()
  code.repeat(:r0, (edit body) => {
    for _ in 0..1 + rng.below(16) {
      guard = guards(locks: 2 * max_cores)[if has_locks { rng.below(3) } else { 0 }]
      counter = Counter {
        first: if rng.chance(oddity) { rng.below(memory_size) } else { 0 },
        guard,
      }

      list = FreeList { first: if rng.chance(oddity) { 0 } else { max_cores }, guard }
      node: Register = if rng.chance(oddity) { :r2 } else { :r1 }
      emit_work(edit body, edit rng)
      if rng.chance(reach) {
        body.emit(:set(:r4, rng.below(cores)))
        body.emit(:fence(:r4))
      }

      if rng.chance(reach) { counter.drain(edit body, :r3, cores) }
      if rng.chance(0.5) {
        counter.increment(edit body)
        continue
      }

      empty = body.label()
      if rng.chance(2.0 * reach) {
        list.pop_or_steal(edit body, node, cores)
      } else if not rng.chance(oddity) {
        list.pop(edit body, node)
      }

      emit_work(edit body, edit rng)
      if not rng.chance(oddity) { body.jump_if_zero(node, empty) }
      if rng.chance(0.2) { counter.increment(edit body) }
      emit_work(edit body, edit rng)
      list.push(edit body, node)
      body.place(empty)
    }
  })

  code.emit(:halt)
  if rng.chance(0.5) {
    code.on_signal((edit body) => Counter { first: 0 }.increment(edit body))
  }

  code.finish()
}

// The same instruction, but with one operand drawn again.
fn altered(instruction: Instruction, edit rng: random.Rng, size: Size) -> Instruction {
  (r, n, pick) = (any_register(edit rng), any_number(edit rng), rng.below(3))
  match instruction {
    :read_core(_) => :read_core(r)
    :add(a, b, k) => [Instruction.add(r, b, k), :add(a, r, k), :add(a, b, n)][pick]
    :load(a, b, k) => [Instruction.load(r, b, k), :load(a, r, k), :load(a, b, n)][pick]
    :store(a, b, k) => [Instruction.store(r, b, k), :store(a, r, k), :store(a, b, n)][pick]
    :jump_if_zero(a, to) => if pick == 0 {
      :jump_if_zero(r, to)
    } else {
      :jump_if_zero(a, rng.below(size))
    }
    else => any_instruction(edit rng, size)
  }
}

fn any_section(edit rng: random.Rng, size: Size) -> Section {
  start = rng.below(size)
  Section { start, commit: start + rng.below(6), retry: rng.below(size) }
}

// A desk's program, one that's nearly so, or any code at all.
fn any_program(edit rng: random.Rng, cores: CoreCount, reach: F64) -> Frozen<Program> {
  desk = desk_program(edit rng, cores, reach)
  kind = rng.below(4)
  if kind < 2 { return desk }

  var code = copy desk.code
  for at in 0..code.size - 1 {
    if rng.chance(reach / 4.0) {
      code[at] = any_reach(edit rng)
    } else if kind == 2 {
      code[at] = any_instruction(edit rng, code.size)
    } else if rng.chance(0.1) {
      code[at] = altered(code[at], edit rng, code.size)
    }
  }

  var program = Program(code, desk.handler)
  for section in desk.sections {
    if rng.chance(0.8) {
      program.register(section) catch _ {}
    }
  }

  for _ in 0..30 {
    program.register(any_section(edit rng, code.size)) catch _ {}
  }

  Frozen.of(program)
}

fn any_slice(edit rng: random.Rng) -> Ticks { 1 + below_any(edit rng, [8, 60, 1000]) }

fn any_kernel(edit rng: random.Rng, reach: F64) -> Kernel {
  policy = any_policy(edit rng, any_slice(edit rng))
  costs = Costs {
    cache_miss: below_any(edit rng, [2, 50]),
    atomic: below_any(edit rng, [2, 30]),
    signal: below_any(edit rng, [2, 60]),
    switch: below_any(edit rng, [2, 120]),
    fence: below_any(edit rng, [2, 300]),
  }

  cores = 1 + rng.below(max_cores)
  var words = List.filled(memory_size, 0)
  for node in first_node..memory_size {
    FreeList { first: max_cores }.stock(edit words, rng.below(cores), node)
  }

  if rng.chance(0.2) { words[rng.below(memory_size)] = any_number(edit rng) }
  if rng.chance(0.1) { words[0] = Int.max_value() - 5 }

  var kernel = Kernel(Config { cores, policy, costs }, words)
  var program = any_program(edit rng, cores, reach)
  for _ in 0..1 + rng.below(12) {
    if rng.chance(0.1) { program = any_program(edit rng, cores, reach) }
    kernel.spawn(program, rng.below(cores), argument: below_any(edit rng, [4, 100]))
  }

  kernel
}

// Does one of the things that a caller can do between runs.
fn meddle(edit kernel: Kernel, seed: Int) {
  var rng = random.new(seed)
  id = TaskId.at(kernel.tasks, rng.below(kernel.tasks.size))
  core = rng.below(kernel.config.cores)
  match rng.below(6) {
    0 => kernel.preempt(id)
    1 => kernel.migrate(id, core)
    2 => kernel.signal(id)
    3 => kernel.spawn(kernel.task(id).program, core, argument: 3)
    4 => kernel.fence(core)
    else => for _ in 0..10 {
      kernel.register(id, any_section(edit rng, kernel.task(id).program.code.size)) catch _ {}
    }
  }
}

// Offers about half of the tasks a policy each.
fn give_policies(edit kernel: Kernel, seed: Int) {
  var rng = random.new(seed)
  for at in 0..kernel.tasks.size {
    if rng.chance(0.5) { continue }
    kernel.set_policy(
      TaskId.at(kernel.tasks, at),
      any_policy(edit rng, any_slice(edit rng)),
    ) catch _ {}
  }
}

fn check_world(seed: Int, reach: F64 = 0.0, has_policies: Bool = false) {
  var rng = random.new(seed), fast = any_kernel(edit rng, reach), plain = copy fast
  for _ in 0..5 {
    if has_policies {
      policy_seed = rng.below(1_000_000)
      give_policies(edit fast, policy_seed)
      give_policies(edit plain, policy_seed)
    }

    ticks = below_any(edit rng, [10, 300, 3000, 3000])
    if rng.chance(0.25) {
      fast.advance(ticks)
      run_plainly(Noise {}, edit plain, ticks)
    } else {
      noise = any_noise(edit rng)
      noise.run(edit fast, ticks) catch _ {}
      run_plainly(noise, edit plain, ticks)
    }

    expect fast == plain
    choice = rng.below(1_000_000)
    meddle(edit fast, choice)
    meddle(edit plain, choice)
  }
}

test "any run leaves the kernel just as a plain one does" (seed: u32) { check_world(seed) }

test "a thousand fixed worlds run just as they do plainly" {
  set_time_limit(120s)
  for seed in 0..1000 { check_world(seed) }
}

test "a thousand worlds whose tasks reach other cores, seldom or often, run as they do plainly" {
  set_time_limit(120s)
  for seed in 0..1000 { check_world(seed, reach: [0.02, 0.1, 0.5][seed % 3]) }
}

test "a thousand worlds whose tasks keep changing policies run as they do plainly" {
  set_time_limit(120s)
  for seed in 0..1000 {
    check_world(seed, reach: [0.0, 0.0, 0.1][seed % 3], has_policies: true)
  }
}

// An instruction whose operands, in r1 and r2, may be a mistake of any kind. A missing core or an
// overflow often comes with a word that's real.
fn emit_mistake(edit code: Assembler, edit rng: random.Rng, words: Size) {
  (number, word) = (rng.below(8) - 2, rng.below(words + 2) - 1)
  code.emit(:set(:r1, [1, Int.max_value(), Int.min_value()][rng.below(3)]))
  code.emit(:set(:r2, number))
  choices: List<Instruction> = [
    :add(:r1, :r1, number),
    :load(:r1, :r2, word - number),
    :store(:r1, :r2, word - number),
    :exchange(:r1, :r2, word - number),
    :absorb(:r1, :r2, word - number),
    :take_count(:r1, :r2, word - number),
    :take_node(:r1, :r2, word - number),
    :fence(:r2),
    :resume,
  ]

  code.emit(choices[rng.below(choices.size)])
}

// Its few steps are far enough apart that the cores can often run ahead without a clash.
fn careless_program(edit rng: random.Rng, words: Size) -> Frozen<Program> {
  var code = Assembler()
  for _ in 0..1 + rng.below(3) {
    emit_work(edit code, edit rng)
    word = rng.below(words)
    match rng.below(8) {
      0 | 1 => code.emit(:load(:r1, :r0, word))
      2 => code.emit(:store(:r1, :r0, word))
      3 => Counter { first: word }.increment(edit code)
      4 => FreeList { first: word }.pop(edit code, :r1)
      5 => FreeList { first: word }.push(edit code, :r1)
      else => emit_mistake(edit code, edit rng, words)
    }
  }

  code.emit(:halt)
  code.finish()
}

// Returns the kernel as it ends.
fn check_careless_world(seed: Int) -> Kernel {
  var rng = random.new(seed)
  words =
    List.filled_by(1 + rng.below(4), _ => if rng.chance(0.7) { 0 } else { any_number(edit rng) })
  var fast = Kernel(Config { cores: 1 + rng.below(3) }, words)
  for _ in 0..2 + rng.below(5) {
    fast.spawn(careless_program(edit rng, words.size), rng.below(fast.config.cores))
  }

  var plain = copy fast
  noise = if rng.chance(0.7) { Noise {} } else { any_noise(edit rng) }
  noise.run(edit fast, 3000) catch _ {}
  run_plainly(noise, edit plain, 3000)
  expect fast == plain
  fast
}

test "whatever mistakes its tasks make, a run goes as a plain one does" (seed: u32) {
  _ = check_careless_world(seed)
}

test "ten thousand fixed worlds, with faults of every kind, run as they do plainly" {
  set_time_limit(120s)
  var faults = Set<Fault>()
  for seed in 0..10_000 {
    for task in check_careless_world(seed).tasks {
      if task.state is :faulted(fault, _) { faults.add(fault) }
    }
  }

  expect faults.size == Fault.all.size
}

// Works, and then goes round a loop many times, at its own pace. Then it may set the last word, or
// spin until that's set.
fn looping_program(edit rng: random.Rng) -> Frozen<Program> {
  var code = Assembler()
  code.emit(:work(1 + rng.below(30_000)))
  code.emit(:set(:r1, rng.below(10_000)))
  code.repeat(:r1, (edit body) => {
    if rng.chance(0.5) { Counter { first: 0 }.increment(edit body) }
    if rng.chance(0.3) { body.emit(:work(1 + rng.below(5))) }
    if rng.chance(0.1) { body.emit(:yield) }
  })

  again = code.here()
  if rng.chance(0.5) {
    code.emit(:load(:r1, :r0, max_cores))
    code.jump_if_zero(:r1, again)
  } else if rng.chance(0.5) {
    code.emit(:set(:r1, 1))
    code.emit(:store(:r1, :r0, max_cores))
  }

  code.emit(:halt)
  code.finish()
}

test "cores that go round loops for long enough to wait for each other run as they do plainly" (
  seed: u32,
) {
  set_time_limit(120s)
  var rng = random.new(seed)
  (cores, slice) = (2 + rng.below(3), [200, 1000, 100_000][rng.below(3)])
  config = Config { cores, policy: Policy { slice }, costs: Costs { switch: rng.below(3) } }
  var fast = Kernel(config, List.filled(max_cores + 1, 0))
  for _ in 0..2 + rng.below(4) { fast.spawn(looping_program(edit rng), rng.below(cores)) }

  var plain = copy fast
  noise = if rng.chance(0.3) { Noise {} } else { Noise { seed, migrate_every: 15_000 } }
  noise.run(edit fast, 100_000) catch _ {}
  run_plainly(noise, edit plain, 100_000)
  expect fast == plain
}

test "a row of sections that's too long for one passage runs just as it does plainly" {
  list = FreeList { first: 1 }
  var code = Assembler()
  for _ in 0..300 {
    list.pop(edit code, :r1)
    code.emit(:work(255))
    Counter { first: 0 }.increment(edit code)
    list.push(edit code, :r1)
  }

  code.emit(:halt)
  var fast = Kernel(Config { cores: 1, policy: Policy { slice: each(1000, 100_000) } }, [0, 2, 0])
  for _ in 0..2 { fast.spawn(code.finish(), 0) }

  var plain = copy fast
  fast.advance(150_000)
  plain.advance_by_ticks(150_000)
  expect fast == plain
}

test "more tasks than the log likes to hold run just as they do plainly, up to a late clash" {
  var code = Assembler()
  emit_counting_loop(Counter { first: 0 }, edit code)
  code.emit(:store(:r6, :r0, 4))  // All the cores share this word.
  code.emit(:halt)
  program = code.finish()
  policy = Policy { slice: 10, extension_cap: 3 }
  var fast = Kernel(Config { policy, costs: Costs { switch: 1 } }, List.filled(5, 0))
  for task in 0..1500 { fast.spawn(program, task % 4, argument: 8) }

  var plain = copy fast
  noise = Noise { preempt_every: 50, migrate_every: 50, signal_every: 50 }
  for ticks in [5000, 100_000] {
    noise.run(edit fast, ticks) catch _ {}
    run_plainly(noise, edit plain, ticks)
    expect fast == plain
  }
}

// Word 0 is the counter, and word 1 is the list, which may be empty or have itself as a node.
test "a passage runs as it does plainly, whenever another core looks at its words" {
  list = FreeList { first: 1 }
  var code = Assembler()
  code.repeat(:r0, (edit body) => {
    for _ in 0..3 {
      list.pop(edit body, :r1)
      list.push(edit body, :r1)
      Counter { first: 0 }.increment(edit body)
    }
  })

  code.emit(:halt)
  reader = Program([:work(each(1..80)), :load(:r1, :r0, each(0..3)), :halt])
  var fast = Kernel(Config { cores: 2 }, [0, each(0..3), 0])
  fast.spawn(code.finish(), 0, argument: 3)
  fast.spawn(Frozen.of(reader), 1)

  var plain = copy fast
  fast.advance(200)
  plain.advance_by_ticks(200)
  expect fast == plain
}
