// Which sections commit once the noise stops, and which can starve. See rule 9 in NOTES.md.
import random

import ./assembler { Assembler, Label }
import ./budget { Policy }
import ./fixtures { any_policy, eager, free, sections_of, store, store_loop, with_rival, worker }
import ./instruction { Instruction, Ticks }
import ./kernel { Config, Kernel, TaskId }
import ./memory { Costs }
import ./noise { Noise }
import ./plain { any_noise }
import ./program { Program }
import ./section { Section }

fn any_short_policy(edit rng: random.Rng) -> Policy {
  any_policy(edit rng, slice: 2 + rng.below(20), max_losses: 3)
}

test "a section that's shorter than a slice gets through once the noise stops" (seed: u32) {
  var rng = random.new(seed)
  policy = any_short_policy(edit rng)
  var kernel = Kernel(Config { cores: 1, policy, costs: Costs { signal: 3, switch: 1 } }, [0])
  length = if rng.chance(0.5) { policy.slice - 1 } else { 1 + rng.below(policy.slice - 1) }
  id = kernel.spawn(store_loop(1 + rng.below(30), length), 0, argument: 20)
  kernel.spawn(worker(), 0)
  Noise { seed, preempt_every: 20, signal_every: 20 }.run(edit kernel, rng.below(500)) catch _ {}
  kernel.advance(20_000)
  expect kernel.task(id).state is :halted
}

// Has a loop whose section takes this many ticks from its retry address through its commit. Some of
// those may be work before the section, and a signal can be delivered between any two instructions.
fn any_section_taking(ticks: Ticks, edit rng: random.Rng) -> Frozen<Program> {
  lead = if rng.chance(0.5) { 1 } else { 1 + rng.below(ticks - 1) }
  var code = Assembler(), left = ticks - lead - 1
  code.repeat(:r0, (edit round) => {
    round.emit(:work(1 + rng.below(30)))
    retry = round.here()
    round.emit(:work(lead))
    round.restartable((edit section) => {
      while left > 0 {
        work = 1 + rng.below(left)
        section.emit(:work(work))
        left -= work
      }

      section.emit(:store(:r1, :r1, 0))
    }, retry)
  })

  code.emit(:halt)
  if rng.chance(0.5) { code.on_signal((edit handler) => handler.emit(:work(2))) }
  code.finish()
}

fn Kernel.expect_commit(edit self, id: TaskId, turns_allowed: Int) {
  before = copy @task(id)
  while @task(id).stats.commits == before.stats.commits {
    expect @task(id).budget.turns <= before.budget.turns + turns_allowed
    @advance(before.budget.policy.slice)
  }
}

test "a section that fits in a slice and the cap gets through once the noise stops" (seed: u32) {
  var rng = random.new(seed)
  policy = any_short_policy(edit rng)
  longest = policy.slice + policy.extension_cap
  ticks = if rng.chance(0.5) { longest } else { 2 + rng.below(longest - 1) }
  costs = Costs { cache_miss: rng.below(4), signal: rng.below(4), switch: rng.below(3) }
  cores = 1 + rng.below(3)
  var kernel = Kernel(Config { cores, policy, costs }, [0])
  id = kernel.spawn(any_section_taking(ticks, edit rng), 0, argument: 1_000_000)
  for rival in 0..2 * cores { kernel.spawn(worker(), rival % cores) }

  // It has to finish what it was doing, become a repeated loser, and get past a failed extension.
  turns_allowed = (30 + 10) / policy.slice + policy.losses_to_qualify + 6
  for _ in 0..10 {
    any_noise(edit rng).run(edit kernel, rng.below(300)) catch _ {}
    if rng.chance(0.5) { kernel.fence(kernel.task(id).core) }
    kernel.expect_commit(id, turns_allowed)
  }
}

test "a section that fits in its task's last policy gets through, whatever came before" (
  seed: u32,
) {
  var rng = random.new(seed)
  policy = any_short_policy(edit rng)
  var kernel = Kernel(Config { cores: 1, policy: any_short_policy(edit rng), costs: free }, [0])
  program = any_section_taking(policy.slice + policy.extension_cap, edit rng)
  id = kernel.spawn(program, 0, argument: 1_000_000)
  kernel.spawn(worker(), 0)
  turns_allowed = (30 + 10) / policy.slice + policy.losses_to_qualify + 6
  for _ in 0..10 {
    kernel.set_policy(id, any_short_policy(edit rng)) catch _ {}
    any_noise(edit rng).run(edit kernel, rng.below(300)) catch _ {}
    kernel.set_policy(id, policy) catch _ { continue }
    kernel.expect_commit(id, turns_allowed)
  }
}

test "a section that needs its extension commits, even once an extension has failed" {
  policy = Policy { slice: 10, extension_cap: 5 }
  var kernel = Kernel(Config { cores: 1, policy, costs: free }, [0])
  id = kernel.spawn(store_loop(lead: 1, length: 12), 0, argument: 1)
  kernel.spawn(worker(), 0)
  kernel.advance(45)  // It's halfway through its third turn, the first that can be extended.
  if each(false, true) { kernel.signal(id) }
  kernel.advance(10_000)
  expect kernel.task(id).stats.commits == 1
}

test "a section that takes one tick more than a slice and the cap never commits" {
  var (kernel, id) = with_rival(sections_of([1100]))
  kernel.advance(1_000_000)
  expect kernel.task(id).stats.commits == 0
}

// Rule 9 in NOTES.md promises nothing of a retry that passes through another section. Without the
// gap, each extension ends at the jump, and the timer then restarts the task.
test "a retry that has to jump out of another section can starve" {
  has_gap = each(false, true)
  jump = Instruction.jump(if has_gap { 3 } else { 4 })
  var program = Program([:work(10), jump, store, :work(1), store, :halt, :jump(0)])
  program.register(Section { start: 0, commit: 2, retry: 6 })
  program.register(Section { start: 4, commit: 4, retry: 6 })
  var (kernel, id) = with_rival(Frozen.of(program), eager)
  kernel.advance(10_000)
  expect kernel.task(id).stats.commits == Int(has_gap)
}

// Has sections at 0 and 3, with a tick of work between. The first one's retry backs off, and the
// second one's jumps straight to the given address.
fn two_sections(second_retries_from: Size) -> Frozen<Program> {
  main: List<Instruction> = [:work(919), store, :work(1), :work(169), store, :halt]
  var program = Program(main + [:work(50), :jump(0), :jump(second_retries_from)])
  program.register(Section { start: 0, commit: 1, retry: 6 })
  program.register(Section { start: 3, commit: 4, retry: 8 })
  Frozen.of(program)
}

test "a retry that does an earlier section again can starve after one preemption" {
  var (kernel, id) = with_rival(two_sections(second_retries_from: 0))
  kernel.advance(5000)
  is_preempted = each(false, true)
  if is_preempted { kernel.preempt(id) }
  kernel.advance(300_000)
  expect kernel.task(id).has_ended() != is_preempted
}

test "left alone, a task whose sections retry from their own starts halts in its second turn" {
  var (kernel, id) = with_rival(two_sections(second_retries_from: 3))
  kernel.advance(10_000)
  task = kernel.task(id)
  expect task.state is :halted and task.budget.turns == 2
  expect task.stats.commits == 2 and task.stats.retries.total() == 1
}

test "a task whose sections retry from their own starts halts wherever one preemption falls" {
  var (undisturbed, id) = with_rival(two_sections(second_retries_from: 3))
  while not undisturbed.task(id).has_ended() {
    var kernel = copy undisturbed
    kernel.preempt(id)
    kernel.advance(10_000 - kernel.now)
    expect kernel.task(id).state is :halted
    undisturbed.advance(1)
  }
}

// Has a row of sections, some of them back to back. Each one's retry may back off or yield, and
// then goes to its own start, which takes at most this many ticks through its commit.
fn any_row(sections: Size, longest: Ticks, edit rng: random.Rng) -> Frozen<Program> {
  var code = Assembler()
  retries = List.filled_by(sections, _ => code.label())
  var back_offs = List<(Label, Size)>()
  for retry in retries {
    ticks = if rng.chance(0.5) { longest } else { 2 + rng.below(longest - 1) }
    back_off = rng.below(ticks - 1)
    if rng.chance(0.5) { code.emit(:work(1 + rng.below(30))) }
    back_offs.push((code.here(), back_off))
    code.restartable((edit section) => {
      for _ in 0..ticks - back_off - 1 { section.emit(:store(:r0, :r0, 0)) }
    }, retry)
  }

  code.emit(:halt)
  for at, (start, back_off) in back_offs {
    code.place(retries[at])
    for _ in 0..back_off {
      code.emit(if rng.chance(0.05) { :yield } else { :work(1) })
    }

    code.jump(start)
  }

  code.finish(max_length: longest)
}

test "sections that each fit and retry from their own start all commit once the noise stops" (
  seed: u32,
) {
  var rng = random.new(seed)
  (policy, sections) = (any_short_policy(edit rng), 2 + rng.below(6))
  program = any_row(sections, longest: policy.slice + policy.extension_cap, edit rng)
  costs = Costs { signal: rng.below(4), switch: rng.below(3) }
  var (kernel, id) = with_rival(program, Config { cores: 1, policy, costs })
  any_noise(edit rng).run(edit kernel, rng.below(500)) catch _ {}
  if rng.chance(0.5) { kernel.fence(0) }
  kernel.advance(10_000)
  expect kernel.task(id).state is :halted and kernel.task(id).stats.commits == sections
}
