import random

import ./fixtures { store }

test "code that could leave the program is refused" {
  expect Program.new([]) fails :runs_off_the_end
  expect Program.new([:set(:r0, 1)]) fails :runs_off_the_end
  expect Program.new([:jump_if_zero(:r0, 0)]) fails :runs_off_the_end
  expect Program.new([:jump_unless_zero(:r0, 2), :halt]) fails :jump_outside(0)
  expect Program.new([:halt], handler: 1) fails :handler_outside
  expect Program.new([:jump(1), :halt, :resume], handler: 2).code.size == 3
}

fn span(start: Address, commit: Address, retry: Address) -> Section {
  Section { start, commit, retry }
}

// Registers the first three instructions, of which the second is given.
fn register_around(middle: Instruction) {
  var program = Program.new([:work(1), middle, store, :halt])
  program.register(span(0, 2, 3))
}

test "a section is found from its first instruction to its store, and not after it" {
  var program = Program.new([:work(1), :work(1), store, store, :halt])
  program.register(span(1, 2, 0))
  program.register(span(3, 3, 0))
  found = List.filled_by(6, at => program.section_at(at)?.start)
  expect found == [none, 1, 1, 3, none, none]
}

test "a section has to be a short range of the code that ends with a store" {
  var program = Program.new([:work(1), :work(1), store, :halt])
  expect program.register(span(2, 1, 3)) fails :backward
  expect program.register(span(0, 4, 3)) fails :outside_code
  expect program.register(span(0, 2, 4)) fails :outside_code
  expect program.register(span(0, 1, 3)) fails :commit_is_not_a_store
  expect program.register(span(0, 2, 3), max_length: 2) fails :too_long(2)
  expect program.register(span(0, 2, 3), max_length: 3) succeeds
}

test "a section may store early, skip ahead or leave, but not loop or call the kernel" {
  expect register_around(each(store, :jump(2), :jump_if_zero(:r0, 3))) succeeds
  expect register_around(:jump_if_zero(:r0, each(0, 1))) fails :loops(1)
  expect register_around(
    each(:exchange(:r0, :r1, 0), :yield, :resume, :halt, :fence(:r0))
  ) fails :cannot_restart(1)
  expect register_around(
    each(:absorb(:r0, :r1, 0), :take_count(:r0, :r1, 0), :take_node(:r0, :r1, 0))
  ) fails :cannot_restart(1)
}

test "a section can only be entered at its start" {
  var program = each(
    Program.new([:jump(2), :work(1), store, :halt]),
    Program.new([:work(1), :jump(2), store, :jump(2)]),
    Program.new([:work(1), :work(1), store, :halt], handler: 2),
  )

  expect program.register(span(1, 2, 3)) fails :entered_midway(2)
}

test "sections can't overlap or hold a retry address, whichever came first" {
  var program = Program.new([store, store, store, store, :halt])
  expect program.register(span(1, 2, each(1, 2))) fails :retry_inside(_)
  program.register(span(1, 2, 0))
  expect program.register(span(2, 3, 4)) fails :overlaps(span(1, 2, 0))
  expect program.register(span(3, 3, 1)) fails :retry_inside(1)
  expect program.register(span(0, 0, 4)) fails :retry_inside(0)
}

// The plain version of the rules, which searches the whole program for each of them.
fn is_allowed(code: [Instruction], handler: Address?, before: [Section], new: Section) -> Bool {
  if new.start > new.commit or max(new.commit, new.retry) >= code.size { return false }
  if code[new.commit] != store { return false }
  if handler is some(entry) and new.start < entry <= new.commit { return false }
  for at, instruction in code {
    is_inside = new.start <= at <= new.commit
    if is_inside and instruction is :yield | :halt { return false }
    :jump_if_zero(_, target) = instruction else continue
    if is_inside and new.start <= target <= at { return false }
    if not is_inside and new.start < target <= new.commit { return false }
  }

  all = before + [new]
  before.all(other => other.commit < new.start or new.commit < other.start)
    and all.all(a => all.all(b => a.retry < b.start or a.retry > b.commit))
}

test "registering and finding agree with a search of the whole program" (seed: u32) {
  var rng = random.new(seed), code = List<Instruction>(), accepted = List<Section>()
  for _ in 0..11 {
    code.push(match rng.below(8) {
      0 => :yield
      1 | 2 => :jump_if_zero(:r0, rng.below(12))
      3 => :work(1)
      else => store
    })
  }

  code.push(:halt)
  handler: Address? = if rng.chance(0.5) { rng.below(12) } else { none }
  var program = Program.new(code, handler)
  for _ in 0..40 {
    start = rng.below(13)
    section = span(start, max(start + rng.below(6) - 1, 0), rng.below(13))
    if is_allowed(code, handler, accepted, section) {
      program.register(section)
      accepted.push(section)
    } else {
      before = copy program
      expect program.register(section) fails _
      expect program == before
    }

    for at in 0..13 {
      expect program.section_at(at) == accepted.first_where(each => each.start <= at <= each.commit)
    }
  }
}
