// What a preemption, a migration, a fence or a signal does to a task. Each restarts it if it's
// inside a section.
part of task

// Takes the task off its core, to wait for the given one, which may be the same.
internal fn Task.interrupt(edit self, cause: Cause, next_core: Size) {
  require @state is :running

  claim (old self).is_redirected(cause, @context.pc, @stats.retries)
  claim every words: List<Int> { (old self).view(words).leads_to(@view(words)) }

  @restart_if_inside(cause)
  spec restarted = self
  @state = :waiting
  @core = next_core
  prove every words: List<Int> { (old self).view(words).leads_to(@view(words)) } by {
    model.acts((old self).view(words), restarted.view(words), :wait)
  }
}

// A waiting task has no section under way, so moving it interrupts nothing.
internal fn Task.reassign(edit self, core: Size) {
  require @state is :waiting

  @core = core
}

// Restarts the task if it's inside a section, and leaves it on its core.
internal fn Task.fence(edit self) {
  require @state is :running

  claim @is_fenced_from(old self) and not @thread().is_midway()
  claim every words: List<Int> { (old self).view(words).leads_to(@view(words)) }

  @restart_if_inside(:fence)
}

// The signal is delivered before the task's next instruction, or when its handler has returned.
internal fn Task.send_signal(edit self) { @is_signal_pending = true }

fn Task.has_signal_due(self) -> Bool { @is_signal_pending and @interrupted is none }

// The restart comes first, so that the handler returns to the retry address.
fn Task.deliver_signal(edit self, costs: Costs) {
  proved require @state is :running
  proved require @interrupted is none

  claim every words: List<Int> { (old self).view(words).leads_to(@view(words)) }

  @restart_if_inside(:signal)
  spec restarted = self
  @is_signal_pending = false
  @stats.signals += 1
  @stall = costs.signal
  if @program.handler is some(handler) {
    @interrupted = Box.of(@context)
    @context.pc = handler
  }

  prove every words: List<Int> { (old self).view(words).leads_to(@view(words)) } by {
    model.acts((old self).view(words), restarted.view(words), :enter_handler)
  }
}

fn Task.restart_if_inside(edit self, cause: Cause) {
  proved require @state is :running

  claim every words: List<Int> { (old self).view(words).leads_to(@view(words)) } by {
    model.stays((old self).view(words))
    model.acts((old self).view(words), (old self).view(words), :restart)
  }

  section = @section() else return
  @context.pc = section.retry
  @stall = 0  // The instruction that it was paying for is abandoned with the rest.
  @stats.retries.record(cause)
  @stats.wasted_ticks += replace(edit @attempt_ticks, 0)
  @budget.note_restart()
}

// The rule for interrupting this task, given where it goes on from and its retries afterward. If it
// has reached a section and not run the commit, that's the retry address, with one more retry of
// that cause. Otherwise nothing changes.
pub spec fn Task.is_redirected(self, cause: Cause, next_pc: Address, retries: Retries) -> Bool {
  pc = @context.pc
  is_inside = @is_inside()
  retries.preemption == @stats.retries.preemption + Int(is_inside and cause is :preemption)
    and retries.migration == @stats.retries.migration + Int(is_inside and cause is :migration)
    and retries.signal == @stats.retries.signal + Int(is_inside and cause is :signal)
    and retries.fence == @stats.retries.fence + Int(is_inside and cause is :fence)
    and if is_inside {
      every section in @program.sections {
        if section.start <= pc <= section.commit { next_pc == section.retry }
      }
    } else {
      next_pc == pc
    }
}

// The rule for a fence. A task that's inside a section restarts, and keeps its core and the rest of
// its turn. Nothing happens to any other.
pub spec fn Task.is_fenced_from(self, earlier: Task) -> Bool {
  earlier.is_redirected(:fence, @context.pc, @stats.retries)
    and (earlier.is_inside() or identical(self, earlier))
    and @state == earlier.state
    and @core == earlier.core
    and @budget.turns == earlier.budget.turns
    and @budget.left == earlier.budget.left
}

// Whether it has kept its place, and nothing has been counted against it.
internal spec fn Task.is_undisturbed(self, earlier: Task) -> Bool {
  @state == earlier.state and @context == earlier.context and @stats == earlier.stats
}

internal spec fn Task.is_signaled(self) -> Bool { @is_signal_pending }
