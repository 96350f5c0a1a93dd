// A task's time slice, and the extension that it can borrow from its next turn.
import ./instruction { Ticks }

pub data Policy {
  slice: Ticks = 1000,
  extension_cap: Size = 100,    // The most ticks by which a turn can be extended. 0 allows none.
  losses_to_qualify: Size = 2,  // The restarts, since its last clean turn, that earn a task one.
} where extension_cap < slice, "the extension's cap has to leave the next turn at least one tick"

pub type Budget {
  pub readonly policy: Policy,
  pub readonly turns: Int = 0,
  pub readonly left: Size = 0,   // Of this turn, without any extension.
  pub readonly debt: Size = 0,   // The extension so far, which the next turn will repay.
  pub readonly losses: Int = 0,  // Restarts since the last turn with a commit and no restart.
  pub readonly extensions: Int = 0,
  pub readonly borrowed: Int = 0,  // The ticks of all its extensions.
  pub readonly repaid: Int = 0,
  has_committed: Bool = false,
  has_restarted: Bool = false,
}
  claim @debt <= @policy.extension_cap
  claim @debt == 0 or @left == 0
  claim @turns >= 0
  claim @borrowed == @repaid + @debt

internal fn Budget.new(policy: Policy) -> Budget { Budget { policy } }

internal fn Budget.begin_turn(edit self) {
  claim @left == @policy.slice - old @debt and @left >= 1 and @debt == 0
  claim @losses == if old @has_committed and not old @has_restarted { 0 } else { old @losses }
  claim not @has_committed and not @has_restarted

  @turns += 1
  @left = @policy.slice - @debt
  @repaid += @debt
  @debt = 0
  if @has_committed and not @has_restarted { @losses = 0 }
  @has_committed = false
  @has_restarted = false
}

// Whether it's a repeated loser that hasn't reached the cap.
pub fn Budget.may_borrow(self) -> Bool {
  @losses >= @policy.losses_to_qualify and @debt < @policy.extension_cap
}

// Pays for one tick. An extension is borrowed a tick at a time, so only what's used is owed.
internal fn Budget.spend(edit self) {
  require @left > 0 or @may_borrow()

  if @left > 0 {
    @left -= 1
  } else {
    if @debt == 0 { @extensions += 1 }
    @debt += 1
    @borrowed += 1
  }
}

internal fn Budget.spend_in_turn(edit self, ticks: Size) {
  require ticks <= @left

  @left -= ticks
}

internal fn Budget.note_commit(edit self) { @has_committed = true }

internal fn Budget.note_restart(edit self) {
  @has_restarted = true
  @losses += 1
}

// Whether it has counted just this many commits and restarts since then.
pub spec fn Budget.has_noted(self, earlier: Budget, commits: Int, restarts: Int) -> Bool {
  @losses == earlier.losses + restarts
    and @has_committed == (earlier.has_committed or commits > 0)
    and @has_restarted == (earlier.has_restarted or restarts > 0)
}
