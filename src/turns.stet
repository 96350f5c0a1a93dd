// A task's turns, their extensions, and changes of its policy. budget.stet keeps the accounts.
//
// There are four questions about an extension. Each of the first three adds to the one before.
// - `Budget.may_borrow`: do the accounts allow one more borrowed tick, wherever the task is?
// - `Task.may_extend`: is it also in an attempt that the tick could be lent for?
// - `Task.is_extended`: is it also running with no slice left, so that its next tick is borrowed?
// - `Task.deserves_extension`: may an extension begin? This is the rule that `may_extend` is proved
//   against, so it's written out separately.
part of task

// Why a task can't be given a policy.
pub type PolicyRefusal =
  | task_ended
  | cannot_repay(ticks: Size)  // What it owes, or may by the end of the extension that it's in.

PolicyRefusal is Shown {
  fn text(self) -> Text {
    match self {
      :task_ended => "the task has ended"
      :cannot_repay(ticks) => "the slice has to be more than {ticks}, to repay the task's extension"
    }
  }
}

internal fn Task.dispatch(edit self, core: Size) {
  require @state is :waiting and @core == core

  claim @budget.left == @budget.policy.slice - old @budget.debt

  @state = :running
  @budget.begin_turn()
}

// Begins another turn without leaving the core.
internal fn Task.renew(edit self) {
  claim @budget.left == @budget.policy.slice - old @budget.debt

  @budget.begin_turn()
}

// Whether it may run past the end of its slice. An extension only serves the attempt in which it
// began, so the task can't use it to go on into another section.
pub fn Task.may_extend(self) -> Bool {
  claim if @budget.debt == 0 { result == @deserves_extension() }

  @budget.may_borrow() and @section() is not none and @attempt_ticks >= @budget.debt
}

// The most that its next turn may have to repay. Cutting an extension short would restart the task,
// so all that's left of one counts. The timer only extends a task that has a rival, which is any
// other that's waiting for its core.
fn Task.ticks_to_repay(self, has_rival: Bool) -> Size {
  if has_rival and @state is :running and @budget.left == 0 and @may_extend() {
    @budget.extension_limit()
  } else {
    @budget.debt
  }
}

internal fn Task.set_policy(edit self, policy: Policy, has_rival: Bool) fails PolicyRefusal {
  claim succeeds == (old self).can_follow(policy, has_rival)
  claim if succeeds { @is_given(policy, old self) } else { identical(self, old self) }

  if @has_ended() { fail :task_ended }
  owed = @ticks_to_repay(has_rival)
  if owed >= policy.slice { fail :cannot_repay(owed) }
  @budget.set_policy(policy)
}

// Whether it's a repeated loser in a section, in a turn whose policy has extensions and that isn't
// repaying a failed one, and its next turn has a tick to spare.
pub spec fn Task.deserves_extension(self) -> Bool {
  @is_inside()
    and @budget.losses >= @budget.turn_policy.losses_to_qualify
    and @budget.turn_policy.extension_cap > 0
    and @budget.policy.slice > 1
    and @budget.barred_turn != @budget.turns
}

// Whether its slice has run out, and the timer would leave it running though others wait.
pub spec fn Task.is_extended(self) -> Bool {
  @state is :running and @budget.left == 0 and @may_extend()
}

// Whether a turn has been barred exactly if an attempt that had borrowed was restarted, and an
// attempt's borrowing is remembered until that attempt ends.
spec fn Task.has_followed_extension_since(self, earlier: Task) -> Bool {
  lent_in: Int? = if @budget.borrowed > earlier.budget.borrowed {
    @budget.turns
  } else {
    earlier.budget.lent_in
  }

  is_restarted = @stats.retries != earlier.stats.retries
  (if is_restarted and lent_in is some(turn) {
    @budget.barred_turn == turn + 1
  } else {
    @budget.barred_turn == earlier.budget.barred_turn
  })
    and if is_restarted or @stats.commits > earlier.stats.commits {
      @budget.lent_in is none
    } else {
      @budget.lent_in == lent_in or (@budget.lent_in is none and not @is_in_section_of(earlier))
    }
}

// Whether its budget has heard of each commit and restart since then.
spec fn Task.has_noted_since(self, earlier: Task) -> Bool {
  restarts = Cause.all.sum(cause => @stats.retries.of(cause) - earlier.stats.retries.of(cause))
  @budget.has_noted(earlier.budget, @stats.commits - earlier.stats.commits, restarts)
}

// The ticks that it has had or has left, less what it owes and its policy's slice for each turn.
spec fn Task.surplus(self) -> Int {
  @stats.ticks + @budget.left - @budget.debt - @budget.turns * @budget.policy.slice
}

// Whether it hasn't ended, and the slice is more than it owes, and than any extension that it's in
// could reach.
pub spec fn Task.can_follow(self, policy: Policy, has_rival: Bool) -> Bool {
  not @has_ended()
    and policy.slice > @budget.debt
    and if has_rival and @is_extended() {
      policy.slice > @budget.turn_policy.extension_cap or policy.slice >= @budget.policy.slice
    }
}

// Whether it has been given this policy, and nothing else has happened to it.
pub spec fn Task.is_given(self, policy: Policy, earlier: Task) -> Bool {
  @budget.is_given(policy, earlier.budget) and identical(self, Task { ..earlier, budget: @budget })
}
