// Writes a program with labels in place of addresses.
import ./instruction { Address, Instruction, Register }
import ./program { BadProgram, Program, check_code }
import ./section { BadSection, Section, default_max_length }

// Use one only with the assembler that it came from.
pub type Label = index of Assembler.labels

pub data UnplacedLabel {}

UnplacedLabel is Shown {
  fn text(self) -> Text { "a label was used, but never placed" }
}

data Range { start: Address, end: Address, retry: Label? }

pub type Assembler {
  code: List<Instruction> = [],
  labels: List<Address?> = [],
  jumps: List<(Address, Label)> = [],
  ranges: List<Range> = [],
  handler: Address? = none,
}

pub fn Assembler.new() -> Assembler { Assembler {} }

pub fn Assembler.emit(edit self, instruction: Instruction) { @code.push(instruction) }

// Makes a label to be placed later.
pub fn Assembler.label(edit self) -> Label {
  @labels.push(none)
  Label.at(@labels, @labels.size - 1)
}

pub fn Assembler.place(edit self, label: Label) {
  require @labels[label] is none, "a label can only be placed once"

  @labels[label] = @code.size
}

// Makes a label for the next instruction.
pub fn Assembler.here(edit self) -> Label {
  label = @label()
  @place(label)
  label
}

pub fn Assembler.jump(edit self, to: Label) { @emit_jump(:jump(0), to) }

pub fn Assembler.jump_if_zero(edit self, test: Register, to: Label) {
  @emit_jump(:jump_if_zero(test, 0), to)
}

pub fn Assembler.jump_unless_zero(edit self, test: Register, to: Label) {
  @emit_jump(:jump_unless_zero(test, 0), to)
}

fn Assembler.emit_jump(edit self, jump: Instruction, to: Label) {
  @jumps.push((@code.size, to))
  @emit(jump)
}

// Runs the body as many times as the register says, and counts that register down to 0.
pub fn Assembler.repeat(edit self, count: Register, body: fn(edit Assembler)) {
  done = @label()
  @jump_if_zero(count, done)
  again = @here()
  body(edit self)
  @emit(:add(count, count, -1))
  @jump_unless_zero(count, again)
  @place(done)
}

// Makes a section of what the body emits, which has to end with the committing store. Unless a
// retry label is given, an interrupted task just starts the body again.
pub fn Assembler.restartable(edit self, body: fn(edit Assembler), retry: Label? = none) {
  start = @code.size
  body(edit self)
  @ranges.push(Range { start, end: @code.size, retry })
}

// Makes the signal handler of what the body emits. It goes after the task's `halt`.
pub fn Assembler.on_signal(edit self, body: fn(edit Assembler)) {
  require @handler is none, "a program has only one signal handler"

  @handler = @code.size
  body(edit self)
  @emit(:resume)
}

// Returns the program with its sections registered, ready for any number of tasks to share.
pub fn Assembler.finish(self, max_length: Size = default_max_length) -> Frozen<Program>
    fails UnplacedLabel | BadProgram | BadSection {
  var code = copy @code, sections = List<Section>()
  for (at, label) in @jumps { code[at] = aimed(code[at], @address(label)) }

  // The code is checked as it was written, since it mustn't run on into the jumps that are added.
  check_code(code, @handler)
  for Range { start, end, retry } in @ranges {
    if end == start { fail BadSection.commit_is_not_a_store }
    retry_at = if retry is some(label) { @address(label) } else { code.size }
    if retry is none {
      code.push(:jump(start))  // A retry address has to be outside its section.
    } else if retry_at >= @code.size {
      fail BadSection.outside_code
    }

    sections.push(Section { start, commit: end - 1, retry: retry_at })
  }

  var program = Program.new(code, @handler)
  for section in sections { program.register(section, max_length) }
  Frozen.of(program)
}

fn Assembler.address(self, label: Label) -> Address fails UnplacedLabel {
  @labels[label] else fail UnplacedLabel {}
}

fn aimed(jump: Instruction, target: Address) -> Instruction {
  match jump {
    :jump(_) => :jump(target)
    :jump_if_zero(test, _) => :jump_if_zero(test, target)
    :jump_unless_zero(test, _) => :jump_unless_zero(test, target)
    else => panic("only jumps are listed as jumps")
  }
}
