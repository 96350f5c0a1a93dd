fn Budget.turn(edit self, commits: Bool, restarts: Bool) {
  if commits { @note_commit() }
  if restarts { @note_restart() }
  @begin_turn()
}

test "losses add up until a turn with a commit and no restart" {
  var budget = Budget(Policy { losses_to_qualify: 2 })
  budget.turn(commits: true, restarts: true)
  budget.turn(commits: false, restarts: false)
  expect not budget.may_borrow()
  budget.turn(commits: each(false, true), restarts: true)
  expect budget.may_borrow()
  budget.turn(commits: true, restarts: false)
  expect budget.losses == 0
}
