// Writes a program with labels in place of addresses.
import ./instruction { Address, Instruction, Register }
import ./program { BadProgram, Program, check_code }
import ./ready_made { has_section }
import ./section { BadSection, Section, default_max_length }

// Use one only with the assembler that it came from.
pub type Label = index of Assembler.labels

pub data UnplacedLabel {}

UnplacedLabel is Shown {
  fn text(self) -> Text { "a label was used, but never placed" }
}

data Range { start: Address, end: Address, retry: Label? }

pub type Assembler {
  code: List<Instruction> = [],
  labels: List<Address?> = [],
  jumps: List<(Address, Label)> = [],
  ranges: List<Range> = [],
  handler: Address? = none,
}
  claim every jump in @jumps { jump.0 < @code.size }
  claim every later in 0..@jumps.size {
    every earlier in 0..later { @jumps[earlier].0 < @jumps[later].0 }
  }
  // Nothing that has been written is changed later. The exceptions only call these and their body.
  claim every pub method except [repeat, restartable, on_signal] { @extends(old self) }

pub fn Assembler.new() -> Assembler { Assembler {} }

pub fn Assembler.emit(edit self, instruction: Instruction) { @code.push(instruction) }

// Makes a label to be placed later.
pub fn Assembler.label(edit self) -> Label {
  @labels.push(none)
  Label.at(@labels, @labels.size - 1)
}

pub fn Assembler.place(edit self, label: Label) {
  require @labels[label] is none, "a label can only be placed once"

  @labels[label] = @code.size
}

// Makes a label for the next instruction.
pub fn Assembler.here(edit self) -> Label {
  label = @label()
  @place(label)
  label
}

pub fn Assembler.jump(edit self, to: Label) { @emit_jump(:jump(0), to) }

pub fn Assembler.jump_if_zero(edit self, test: Register, to: Label) {
  @emit_jump(:jump_if_zero(test, 0), to)
}

pub fn Assembler.jump_unless_zero(edit self, test: Register, to: Label) {
  @emit_jump(:jump_unless_zero(test, 0), to)
}

fn Assembler.emit_jump(edit self, jump: Instruction, to: Label) {
  @jumps.push((@code.size, to))
  @code.push(jump)
}

// Runs the body as many times as the register says, and counts that register down to 0.
pub fn Assembler.repeat(edit self, count: Register, body: fn(edit Assembler)) {
  done = @label()
  @jump_if_zero(count, done)
  again = @here()
  body(edit self)
  @emit(:add(count, count, -1))
  @jump_unless_zero(count, again)
  @place(done)
}

// Makes a section of what the body emits, which has to end with the committing store. Unless a
// retry label is given, an interrupted task just starts the body again.
pub fn Assembler.restartable(edit self, body: fn(edit Assembler), retry: Label? = none) {
  start = @code.size
  body(edit self)
  @ranges.push(Range { start, end: @code.size, retry })
}

// Makes the signal handler of what the body emits. It goes after the task's `halt`, or a jump
// that's always taken.
pub fn Assembler.on_signal(edit self, body: fn(edit Assembler)) {
  require @handler is none, "a program has only one signal handler"

  @handler = @code.size
  body(edit self)
  @emit(:resume)
}

// Returns the program with its sections registered, ready for any number of tasks to share.
pub fn Assembler.finish(self, max_length: Size = default_max_length) -> Frozen<Program>
    fails UnplacedLabel | BadProgram | BadSection {
  claim if succeeds { @describes(result.value) }

  // No task starts in its handler, or comes to it just by going on to the next address.
  claim if succeeds and result.handler is some(entry) {
    result.code.get(entry - 1) is some(:jump(_) | :resume | :halt)
  }

  // The code is checked as it was written, since it mustn't run on into the jumps that are added.
  var code = @aimed_code()
  check_code(code, @handler)
  sections = @add_retries(edit code)
  var program = Program.new(code, @handler)
  register_all(edit program, sections, max_length)

  // This comes last, so that a program that has another mistake too is refused for that one.
  check_handler(program)
  Frozen.of(program)
}

// The code, with each jump aimed at its label.
fn Assembler.aimed_code(self) -> List<Instruction> fails UnplacedLabel {
  claim if succeeds {
    result.size == @code.size and every at, instruction in result { @will_have(at, instruction) }
  }

  var code = copy @code
  for done, (at, label) in @jumps {
    invariant every other in 0..code.size {
      if any jump in @jumps[..done] { jump.0 == other } {
        @is_aimed(other, code[other])
      } else {
        code[other] == @code[other]
      }
    }

    code[at] = aimed(code[at], @address(label))
  }

  code
}

// Returns the sections. A retry address has to be outside its section, so each that has no retry
// label gets a jump back to its start, at the end of the code.
fn Assembler.add_retries(self, edit code: List<Instruction>) -> List<Section>
    fails UnplacedLabel | BadSection {
  var sections = List<Section>()
  for done, Range { start, end, retry } in @ranges {
    // Only jumps are added to the code.
    invariant (old code).is_prefix_of(code)
      and every at in (old code).size..code.size { code[at] is :jump(_) }
    invariant sections.size == done and every at in 0..done {
      sections[at].start == @ranges[at].start and sections[at].commit == @ranges[at].end - 1
    }

    if end == start { fail BadSection.commit_is_not_a_store }
    retry_at = if retry is some(label) { @address(label) } else { code.size }
    if retry is none {
      code.push(:jump(start))
    } else if retry_at >= @code.size {
      fail BadSection.outside_code
    }

    sections.push(Section { start, commit: end - 1, retry: retry_at })
  }

  sections
}

fn register_all(edit program: Program, sections: [Section], max_length: Size) fails BadSection {
  for done, section in sections {
    invariant program.code == old program.code
      and program.sections == old program.sections + sections[..done]

    program.register(section, max_length)
  }
}

fn check_handler(program: Program) fails BadProgram {
  entry = program.handler else return
  if entry == 0 or program.code[entry - 1].falls_through() { fail :runs_into_handler }
}

fn Assembler.address(self, label: Label) -> Address fails UnplacedLabel {
  @labels[label] else fail UnplacedLabel {}
}

fn aimed(jump: Instruction, target: Address) -> Instruction {
  match jump {
    :jump(_) => :jump(target)
    :jump_if_zero(test, _) => :jump_if_zero(test, target)
    :jump_unless_zero(test, _) => :jump_unless_zero(test, target)
    else => panic("only jumps are listed as jumps")
  }
}

pub spec fn Assembler.size(self) -> Int { @code.size }

// The code so far, whose jumps to labels haven't been aimed.
pub spec fn Assembler.draft(self) -> [Instruction] { @code }

// Whether `finish` will put this instruction at this address, whatever is written next.
pub spec fn Assembler.will_have(self, at: Int, instruction: Instruction) -> Bool {
  if any jump in @jumps { jump.0 == at } {
    @is_aimed(at, instruction)
  } else {
    @code.get(at) == instruction
  }
}

spec fn Assembler.is_aimed(self, at: Int, instruction: Instruction) -> Bool {
  written = @code.get(at) else return false
  target = instruction.target() else return false
  is_same_kind = match written {
    :jump(_) => instruction is :jump(_)
    :jump_if_zero(test, _) => instruction is :jump_if_zero(found, _) and found == test
    :jump_unless_zero(test, _) => instruction is :jump_unless_zero(found, _) and found == test
    else => false
  }

  is_same_kind and any jump in @jumps {
    jump.0 == at and @labels.get(Int(jump.1)) is some(some(placed)) and placed == target
  }
}

pub spec fn Assembler.has_range(self, start: Int, length: Int) -> Bool {
  any range in @ranges { range.start == start and range.end == start + length }
}

// Whether these instructions are all that it has written since then, and are one section.
pub spec fn Assembler.has_added(self, earlier: Assembler, section: [Instruction]) -> Bool {
  @extends(earlier) and @ends_with_section(earlier.size(), section)
}

// Whether these instructions are all that it has from this address on, and are one section.
pub spec fn Assembler.ends_with_section(self, start: Int, section: [Instruction]) -> Bool {
  @size() == start + section.size
    and @has_range(start, section.size)
    and every at, instruction in section { @will_have(start + at, instruction) }
}

pub spec fn Assembler.extends(self, earlier: Assembler) -> Bool {
  earlier.code.is_prefix_of(@code)
    and earlier.ranges.is_prefix_of(@ranges)
    and earlier.jumps.is_prefix_of(@jumps)
    and (every at in earlier.jumps.size..@jumps.size { @jumps[at].0 >= earlier.code.size })
    and earlier.labels.size <= @labels.size
    and every at, label in earlier.labels { label is none or @labels[at] == label }
}

// Whether the program has this code and these sections, and then only jumps.
pub spec fn Assembler.describes(self, program: Program) -> Bool {
  @code.size <= program.code.size
    and (every at, instruction in program.code {
      if at < @code.size { @will_have(at, instruction) } else { instruction is :jump(_) }
    })
    and every range in @ranges {
      has_section(program.sections, range.start, range.end - range.start)
    }
}
