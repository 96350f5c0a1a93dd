// A task's time slice, and the extension that it can borrow from its next turn.
//
// An extension *fails* if the attempt that it was lent for is restarted. The turn that repays it
// isn't extended, so the one after is a full slice. Otherwise each extension might only make up
// for the last, and the task would never again have more than a slice.
import ./instruction { Ticks }

pub data Policy {
  slice: Ticks = 1000,
  extension_cap: Size = 100,    // The most ticks by which a turn can be extended. 0 allows none.
  losses_to_qualify: Size = 2,  // The restarts, since its last clean turn, that earn a task one.
} where extension_cap < slice, "the extension's cap has to leave the next turn at least one tick"

pub type Budget {
  pub readonly policy: Policy,       // For the turns that have yet to begin.
  pub readonly turn_policy: Policy,  // What its latest turn began with, or its first will.
  pub readonly turns: Int = 0,
  pub readonly left: Size = 0,   // Of this turn, without any extension.
  pub readonly debt: Size = 0,   // The extension so far, which the next turn will repay.
  pub readonly losses: Int = 0,  // Restarts since the last turn with a commit and no restart.
  pub readonly extensions: Int = 0,
  pub readonly borrowed: Int = 0,  // The ticks of all its extensions.
  pub readonly repaid: Int = 0,
  internal readonly lent_in: Int? = none,      // The last turn in which this attempt has borrowed.
  internal readonly barred_turn: Int? = none,  // The one that repays the last failed extension.
  has_committed: Bool = false,
  has_restarted: Bool = false,
}
  claim @debt <= @turn_policy.extension_cap
  claim @debt < @policy.slice  // The next turn can repay it all, and still have a tick.
  claim @debt == 0 or @left == 0
  claim @turns >= 0
  claim @borrowed == @repaid + @debt
  claim if @lent_in is some(turn) { turn <= @turns and (turn == @turns) == (@debt > 0) }
  // A barred turn borrows nothing, so the next is a full slice, and that one isn't barred.
  claim if @barred_turn == @turns { @debt == 0 }
  claim if @barred_turn is some(turn) { turn <= @turns + Int(@debt > 0) }

internal fn Budget.new(policy: Policy) -> Budget { Budget { policy, turn_policy: policy } }

internal fn Budget.set_policy(edit self, policy: Policy) {
  proved require @debt < policy.slice and (@turns > 0 or @debt == 0)

  @policy = policy
  if @turns == 0 { @turn_policy = policy }
}

internal fn Budget.begin_turn(edit self) {
  claim @left == @policy.slice - old @debt and @left >= 1 and @debt == 0
  claim @losses == if old @has_committed and not old @has_restarted { 0 } else { old @losses }
  claim not @has_committed and not @has_restarted

  @turns += 1
  @turn_policy = @policy
  @left = @policy.slice - @debt
  @repaid += @debt
  @debt = 0
  if @has_committed and not @has_restarted { @losses = 0 }
  @has_committed = false
  @has_restarted = false
}

// The most that this turn can borrow. That's its cap, unless the task has since been given a slice
// that couldn't repay so much.
internal fn Budget.extension_limit(self) -> Size {
  min(@turn_policy.extension_cap, @policy.slice - 1)
}

// Whether it's a repeated loser that has room to borrow, and isn't repaying a failed extension.
pub fn Budget.may_borrow(self) -> Bool {
  @losses >= @turn_policy.losses_to_qualify
    and @debt < @extension_limit()
    and @barred_turn != @turns
}

// Pays for one tick. An extension is borrowed a tick at a time, so only what's used is owed.
internal fn Budget.spend(edit self) {
  require @left > 0 or @may_borrow()

  if @left > 0 {
    @left -= 1
  } else {
    if @debt == 0 { @extensions += 1 }
    @debt += 1
    @borrowed += 1
    @lent_in = @turns
  }
}

internal fn Budget.spend_in_turn(edit self, ticks: Size) {
  require ticks <= @left

  @left -= ticks
}

internal fn Budget.note_commit(edit self) {
  @has_committed = true
  @note_exit()
}

// The attempt has ended without a restart, so any extension that it had can no longer fail.
internal fn Budget.note_exit(edit self) { @lent_in = none }

internal fn Budget.note_restart(edit self) {
  @has_restarted = true
  @losses += 1
  if @lent_in.take() is some(turn) { @barred_turn = turn + 1 }
}

// Whether its turn is on the same terms as then, or is a new one under the policy that it had then.
pub spec fn Budget.has_followed_policy(self, earlier: Budget) -> Bool {
  @turn_policy == if @turns == earlier.turns { earlier.turn_policy } else { earlier.policy }
}

// Whether it has been given this policy, and any turn that it has begun is as it was.
pub spec fn Budget.is_given(self, policy: Policy, earlier: Budget) -> Bool {
  turn_policy = if earlier.turns == 0 { policy } else { earlier.turn_policy }
  earlier.debt < policy.slice and identical(self, Budget { ..earlier, policy, turn_policy })
}

// Whether it has counted just this many commits and restarts since then.
pub spec fn Budget.has_noted(self, earlier: Budget, commits: Int, restarts: Int) -> Bool {
  @losses == earlier.losses + restarts
    and @has_committed == (earlier.has_committed or commits > 0)
    and @has_restarted == (earlier.has_restarted or restarts > 0)
}
