test "code that could leave the program is refused" {
  expect Program.new([]) fails :runs_off_the_end
  expect Program.new([:set(:r0, 1)]) fails :runs_off_the_end
  expect Program.new([:jump_if_zero(:r0, 0)]) fails :runs_off_the_end
  expect Program.new([:jump_unless_zero(:r0, 2), :halt]) fails :jump_outside(0)
  expect Program.new([:halt], handler: 1) fails :handler_outside
  expect Program.new([:jump(1), :halt, :resume], handler: 2).code.size == 3
}
