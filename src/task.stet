// One task, and where it is in its code. The scheduler decides when things happen to it, but only
// this module can move a task or restart it. Its parts are:
// - processor.stet, which runs it a tick at a time, and sprint.stet, which runs many ticks at once
// - interruptions.stet, which restarts it
// - turns.stet, which has its turns, extensions and policies
// Each file ends with the spec functions on its subject.
part interruptions, processor, sprint, turns

import ./budget { Budget, Policy }
import ./instruction { Address, Register }
import ./memory { Costs, Memory, Tick }
import ./model { Frame, Status, Thread, View }
import ./program { Program }
import ./progress { Progress }
import ./ready_made
import ./section { BadSection, Section }
import ./shapes { run_increment, run_pop, run_push }
import ./stats { Cause, Retries, Stats }

pub type Fault = outside_memory | overflow | not_in_handler | no_such_core
pub type State = waiting | running | halted | faulted(fault: Fault, at: Address)

data Context { pc: Address, registers: [Int; 8] }

pub type Task {
  pub readonly program: Frozen<Program>,
  pub readonly state: State = :waiting,
  pub readonly core: Size,  // Where it's running or waiting, or where it ended.
  pub readonly budget: Budget,
  pub readonly stats: Stats = Stats {},
  pub readonly attempt_ticks: Int = 0,  // The time since it entered the section that it's in.
  context: Context,
  interrupted: Box<Context>? = none,  // What the signal handler will return to, if it's running.
  is_signal_pending: Bool = false,
  // An instruction takes effect in its first tick. These are the ticks that it still has to pay.
  stall: Int where it >= 0 = 0,
}
  // However often it's extended, it gets no more than a slice for each turn, and what it owes.
  claim every pub method except [set_policy] { @surplus() <= (old self).surplus() }
  claim @attempt_ticks >= 0
  claim if @budget.turns == 0 {
    @state is :waiting
      and identical(@budget, Budget(@budget.policy))
      and @stats == Stats {}
      and @attempt_ticks == 0
      and @context == first_context(@context.registers[0])
      and @interrupted is none
      and @stall == 0
  }
  // It never leaves its code.
  claim @context.pc < @program.code.size
  claim if @interrupted is some(saved) { saved.pc < @program.code.size }
  claim if @state is :halted { @program.code.get(@context.pc) is some(:halt) }
  // It never comes back to a half-done section, whether from a queue or from its handler.
  claim if @state is :waiting { not is_midway(@program, @context.pc) }
  claim if @interrupted is some(saved) { not is_midway(@program, saved.pc) }
  // Its budget hears of every commit and restart, which decide whether it's a repeated loser.
  claim every pub method except [dispatch, renew] { @has_noted_since(old self) }
  claim every pub method { @has_followed_extension_since(old self) }
  claim every pub method except [register, set_policy] { @has_same_program_and_policy(old self) }
  claim every pub method except [set_policy] { @budget.has_followed_policy(old @budget) }

// The task starts with the argument in r0, and 0 in its other registers.
internal fn Task.new(
  take program: Frozen<Program>,
  core: Size,
  argument: Int,
  policy: Policy,
) -> Task {
  Task { program, core, budget: Budget(policy), context: first_context(argument) }
}

fn first_context(argument: Int) -> Context {
  Context { pc: 0, registers: [argument, 0, 0, 0, 0, 0, 0, 0] }
}

// The address of the instruction that it will run next.
pub fn Task.pc(self) -> Address { @context.pc }

pub fn Task.value(self, register: Register) -> Int { @context.registers[Int(register)] }

// Whether it's just as `new` would make it.
internal fn Task.is_new(self) -> Bool {
  claim if result {
    identical(self, Task(@program, @core, @value(:r0), @budget.policy))
  }

  @budget.turns == 0 and not @is_signal_pending
}

pub fn Task.is_in_handler(self) -> Bool { @interrupted is not none }

pub fn Task.has_ended(self) -> Bool { @state is :halted | :faulted(_, _) }

// The section whose commit it has yet to run, if it's in one. A task that's still paying for the
// instruction before a section hasn't reached it.
pub fn Task.section(self) -> Section? {
  section = try @program.section_at(@context.pc)
  if @context.pc == section.start and @stall > 0 { none } else { section }
}

internal fn Task.register(edit self, section: Section, max_length: Size) fails BadSection {
  claim succeeds == (old self).allows(section, max_length)
  claim if fails { identical(self, old self) }
  claim if succeeds { @program.sections == old @program.sections + [section] }

  // What the task has read so far wasn't protected, so it mustn't go on to commit it.
  if section.is_midway(@context.pc) { fail :entered_midway(@context.pc) }
  if @interrupted is some(saved) and section.is_midway(saved.pc) { fail :entered_midway(saved.pc) }

  // Editing a shared program copies it, so a refusal has to come first.
  @program.check(section, max_length)
  @program.edit_value(program => program.register(section, max_length))
}

// Whether it has reached a section, and hasn't run the commit.
spec fn Task.is_inside(self) -> Bool {
  is_midway(@program, @context.pc)
    or (@stall == 0 and any section in @program.sections { section.start == @context.pc })
}

// Whether it's in the section that it was in then.
spec fn Task.is_in_section_of(self, earlier: Task) -> Bool {
  any section in @program.sections {
    section.contains(earlier.context.pc) and section.contains(@context.pc)
  }
}

spec fn is_midway(program: Program, address: Address) -> Bool {
  any section in program.sections { section.start < address <= section.commit }
}

// Whether its program allows the section, and it isn't partway through, even under its handler.
pub spec fn Task.allows(self, section: Section, max_length: Int) -> Bool {
  @program.allows(section, max_length)
    and not section.start < @context.pc <= section.commit
    and not (@interrupted is some(saved) and section.start < saved.pc <= section.commit)
}

internal spec fn Task.has_same_program_and_policy(self, other: Task) -> Bool {
  identical(@program, other.program) and @budget.policy == other.budget.policy
}

// The task as model.stet sees it.
internal spec fn Task.thread(self) -> Thread {
  Thread {
    program: @program.value,
    status: match @state {
      :waiting => Status.waiting
      :running => Status.running(@core)
      :halted | :faulted(_, _) => Status.ended
    },
    frame: @context.frame(),
    interrupted: if @interrupted is some(saved) { saved.value.frame() } else { none },
    commits: @stats.commits,
  }
}

spec fn Context.frame(self) -> Frame { Frame { pc: @pc, registers: @registers } }

internal spec fn Task.view(self, words: [Int]) -> View { View { thread: @thread(), words } }
