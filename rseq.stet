// Restartable sequences in a simulated kernel: short per-core critical sections that take no lock,
// and start over if they're preempted, migrated or signaled before their last store.

pub module

import ./src/instruction
import ./src/program
import ./src/section

pub type Address = instruction.Address
pub type Instruction = instruction.Instruction
pub type Register = instruction.Register
pub type Ticks = instruction.Ticks

pub type BadProgram = program.BadProgram
pub type Program = program.Program
pub type BadSection = section.BadSection
pub type Section = section.Section
