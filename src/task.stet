// One task, the processor that runs it a tick at a time, and what an interruption does to it. The
// scheduler decides when these things happen, but only this module can move a task or restart it.
part interruptions, processor, sprint

import ./budget { Budget, Policy }
import ./instruction { Address, Register }
import ./memory { Costs, Memory, Tick }
import ./model { Frame, Status, Thread, View }
import ./per_core { scratch, slot }
import ./program { Program }
import ./ready_made
import ./section { BadSection, Section }
import ./stats { Cause, Retries, Stats }
import ./step { Step }

pub type Fault = outside_memory | overflow | not_in_handler | no_such_core
pub type State = waiting | running | halted | faulted(fault: Fault, at: Address)

// Why a task can't be given a policy.
pub type PolicyRefusal =
  | task_ended
  | cannot_repay(ticks: Size)  // What it owes, or may by the end of the extension that it's in.

PolicyRefusal is Shown {
  fn text(self) -> Text {
    match self {
      :task_ended => "the task has ended"
      :cannot_repay(ticks) => "the slice has to be more than {ticks}, to repay the task's extension"
    }
  }
}

data Context { pc: Address, registers: [Int; 8] }

pub type Task {
  pub readonly program: Frozen<Program>,
  pub readonly state: State = :waiting,
  pub readonly core: Size,  // Where it's running or waiting, or where it ended.
  pub readonly budget: Budget,
  pub readonly stats: Stats = Stats {},
  pub readonly attempt_ticks: Int = 0,  // The time since it entered the section that it's in.
  context: Context,
  interrupted: Box<Context>? = none,  // What the signal handler will return to, if it's running.
  is_signal_pending: Bool = false,
  // An instruction takes effect in its first tick. These are the ticks that it still has to pay.
  stall: Int where it >= 0 = 0,
}
  // However often it's extended, it gets no more than a slice for each turn, and what it owes.
  claim every pub method except [set_policy] { @surplus() <= (old self).surplus() }
  claim @attempt_ticks >= 0
  claim if @budget.turns == 0 {
    @state is :waiting
      and identical(@budget, Budget(@budget.policy))
      and @stats == Stats {}
      and @attempt_ticks == 0
      and @context == first_context(@context.registers[0])
      and @interrupted is none
      and @stall == 0
  }
  // It never leaves its code.
  claim @context.pc < @program.code.size
  claim if @interrupted is some(saved) { saved.pc < @program.code.size }
  claim if @state is :halted { @program.code.get(@context.pc) is some(:halt) }
  // It never comes back to a half-done section, whether from a queue or from its handler.
  claim if @state is :waiting { not is_midway(@program, @context.pc) }
  claim if @interrupted is some(saved) { not is_midway(@program, saved.pc) }
  // Its budget hears of every commit and restart, which decide whether it's a repeated loser.
  claim every pub method except [dispatch, renew] { @has_noted_since(old self) }
  claim every pub method { @has_followed_extension_since(old self) }
  claim every pub method except [register, set_policy] { @is_like(old self) }
  claim every pub method except [set_policy] { @budget.has_followed_policy(old @budget) }

// The task starts with the argument in r0, and 0 in its other registers.
internal fn Task.new(
  take program: Frozen<Program>,
  core: Size,
  argument: Int,
  policy: Policy,
) -> Task {
  Task { program, core, budget: Budget(policy), context: first_context(argument) }
}

fn first_context(argument: Int) -> Context {
  Context { pc: 0, registers: [argument, 0, 0, 0, 0, 0, 0, 0] }
}

// The address of the instruction that it will run next.
pub fn Task.pc(self) -> Address { @context.pc }

pub fn Task.value(self, register: Register) -> Int { @context.registers[Int(register)] }

// Whether it's just as `new` would make it.
internal fn Task.is_new(self) -> Bool {
  claim if result {
    identical(self, Task(@program, @core, @value(:r0), @budget.policy))
  }

  @budget.turns == 0 and not @is_signal_pending
}

pub fn Task.is_in_handler(self) -> Bool { @interrupted is not none }

pub fn Task.has_ended(self) -> Bool { @state is :halted | :faulted(_, _) }

// The section whose commit it has yet to run, if it's in one. A task that's still paying for the
// instruction before a section hasn't reached it.
pub fn Task.section(self) -> Section? {
  section = try @program.section_at(@context.pc)
  if @context.pc == section.start and @stall > 0 { none } else { section }
}

internal fn Task.register(edit self, section: Section, max_length: Size) fails BadSection {
  claim succeeds == (old self).allows(section, max_length)
  claim if fails { identical(self, old self) }
  claim if succeeds { @program.sections == old @program.sections + [section] }

  // What the task has read so far wasn't protected, so it mustn't go on to commit it.
  if section.is_midway(@context.pc) { fail :entered_midway(@context.pc) }
  if @interrupted is some(saved) and section.is_midway(saved.pc) { fail :entered_midway(saved.pc) }

  // Editing a shared program copies it, so a refusal has to come first.
  @program.check(section, max_length)
  @program.edit_value(program => program.register(section, max_length))
}

// It has a rival if any task is waiting for its core. Only then does the timer extend it.
internal fn Task.set_policy(edit self, policy: Policy, has_rival: Bool) fails PolicyRefusal {
  claim succeeds == (old self).can_follow(policy, has_rival)
  claim if succeeds { @is_given(policy, old self) } else { identical(self, old self) }

  if @has_ended() { fail :task_ended }

  // Cutting an extension short would restart the task, so the new slice has to cover all of it.
  is_extended = has_rival and @state is :running and @budget.left == 0 and @may_extend()
  owed = if is_extended { @budget.max_debt() } else { @budget.debt }
  if owed >= policy.slice { fail :cannot_repay(owed) }
  @budget.set_policy(policy)
}

internal fn Task.dispatch(edit self, core: Size) {
  require @state is :waiting and @core == core

  claim @budget.left == @budget.policy.slice - old @budget.debt

  @state = :running
  @budget.begin_turn()
}

// Begins another turn without leaving the core.
internal fn Task.renew(edit self) {
  claim @budget.left == @budget.policy.slice - old @budget.debt

  @budget.begin_turn()
}

// Whether it may run past the end of its slice. An extension only serves the attempt in which it
// began, so the task can't use it to go on into another section.
pub fn Task.may_extend(self) -> Bool {
  claim if @budget.debt == 0 { result == @deserves_extension() }

  @budget.may_borrow() and @section() is not none and @attempt_ticks >= @budget.debt
}

spec fn is_midway(program: Program, address: Address) -> Bool {
  any section in program.sections { section.start < address <= section.commit }
}

// Whether its program allows the section, and it isn't partway through, even under its handler.
pub spec fn Task.allows(self, section: Section, max_length: Int) -> Bool {
  @program.allows(section, max_length)
    and not section.start < @context.pc <= section.commit
    and not (@interrupted is some(saved) and section.start < saved.pc <= section.commit)
}

// Whether it hasn't ended, and the slice is more than it owes, and than any extension that it's in
// could reach.
pub spec fn Task.can_follow(self, policy: Policy, has_rival: Bool) -> Bool {
  not @has_ended()
    and policy.slice > @budget.debt
    and if has_rival and @is_extended() {
      policy.slice > @budget.turn_policy.extension_cap or policy.slice >= @budget.policy.slice
    }
}

// Whether its slice has run out, and the timer would leave it running though others wait.
pub spec fn Task.is_extended(self) -> Bool {
  @state is :running and @budget.left == 0 and @may_extend()
}

// Whether it has been given this policy, and nothing else has happened to it.
pub spec fn Task.is_given(self, policy: Policy, earlier: Task) -> Bool {
  @budget.is_given(policy, earlier.budget) and identical(self, Task { ..earlier, budget: @budget })
}

// The task as model.stet sees it.
internal spec fn Task.thread(self) -> Thread {
  Thread {
    program: @program.value,
    status: match @state {
      :waiting => Status.waiting
      :running => Status.running(@core)
      :halted | :faulted(_, _) => Status.ended
    },
    frame: @context.frame(),
    interrupted: if @interrupted is some(saved) { saved.value.frame() } else { none },
    commits: @stats.commits,
  }
}

spec fn Context.frame(self) -> Frame { Frame { pc: @pc, registers: @registers } }

internal spec fn Task.view(self, words: [Int]) -> View { View { thread: @thread(), words } }

spec fn Task.has_noted_since(self, earlier: Task) -> Bool {
  restarts = Cause.all.sum(cause => @stats.retries.of(cause) - earlier.stats.retries.of(cause))
  @budget.has_noted(earlier.budget, @stats.commits - earlier.stats.commits, restarts)
}

// Whether a turn has been barred exactly if an attempt that had borrowed was restarted, and an
// attempt's borrowing is remembered until that attempt ends.
spec fn Task.has_followed_extension_since(self, earlier: Task) -> Bool {
  lent_in: Int? = if @budget.borrowed > earlier.budget.borrowed {
    @budget.turns
  } else {
    earlier.budget.lent_in
  }

  is_restarted = @stats.retries != earlier.stats.retries
  (if is_restarted and lent_in is some(turn) {
    @budget.barred_turn == turn + 1
  } else {
    @budget.barred_turn == earlier.budget.barred_turn
  })
    and if is_restarted or @stats.commits > earlier.stats.commits {
      @budget.lent_in is none
    } else {
      @budget.lent_in == lent_in or (@budget.lent_in is none and not @is_in_section_of(earlier))
    }
}

// Whether it's in the section that it was in then.
spec fn Task.is_in_section_of(self, earlier: Task) -> Bool {
  any section in @program.sections {
    section.contains(earlier.context.pc) and section.contains(@context.pc)
  }
}

// The ticks that it has had or has left, less what it owes and its policy's slice for each turn.
spec fn Task.surplus(self) -> Int {
  @stats.ticks + @budget.left - @budget.debt - @budget.turns * @budget.policy.slice
}

// Whether it has the same program and policy as the other.
internal spec fn Task.is_like(self, other: Task) -> Bool {
  identical(@program, other.program) and @budget.policy == other.budget.policy
}

// Whether it has reached a section, and hasn't run the commit.
spec fn Task.is_inside(self) -> Bool {
  is_midway(@program, @context.pc)
    or (@stall == 0 and any section in @program.sections { section.start == @context.pc })
}

// Whether it's a repeated loser in a section, in a turn whose policy has extensions and that isn't
// repaying a failed one, and its next turn has a tick to spare.
pub spec fn Task.deserves_extension(self) -> Bool {
  @is_inside()
    and @budget.losses >= @budget.turn_policy.losses_to_qualify
    and @budget.turn_policy.extension_cap > 0
    and @budget.policy.slice > 1
    and @budget.barred_turn != @budget.turns
}
