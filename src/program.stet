// A task's code, checked so that it can never leave the program.
import ./instruction { Address, Instruction }

pub type BadProgram = runs_off_the_end | jump_outside(at: Address) | handler_outside

BadProgram is Shown {
  fn text(self) -> Text {
    match self {
      :runs_off_the_end => "the code has to end with a jump, a resume or a halt"
      :jump_outside(at) => "the jump at {at} goes outside the code"
      :handler_outside => "the signal handler is outside the code"
    }
  }
}

// A task starts at address 0. A signal sends it to the handler, if there is one.
pub type Program { pub readonly code: List<Instruction>, pub readonly handler: Address? }

pub fn Program.new(take code: List<Instruction>, handler: Address? = none) -> Program
    fails BadProgram {
  if code.last() is not some(last) or last.falls_through() { fail BadProgram.runs_off_the_end }
  if handler is some(entry) and entry >= code.size { fail BadProgram.handler_outside }
  for at, instruction in code {
    target = instruction.target() else continue
    if target >= code.size { fail BadProgram.jump_outside(at) }
  }

  Program { code, handler }
}
