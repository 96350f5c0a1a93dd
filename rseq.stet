// Restartable sequences in a simulated kernel: short per-core critical sections that take no lock,
// and start over if they're preempted, migrated, signaled or fenced before their last store.

pub module

import ./src/assembler
import ./src/budget
import ./src/comparison
import ./src/instruction
import ./src/kernel
import ./src/memory
import ./src/noise
import ./src/per_core
import ./src/program
import ./src/report
import ./src/section
import ./src/stats
import ./src/task

// Writing a program.
pub type Assembler = assembler.Assembler
pub type Label = assembler.Label
pub type UnplacedLabel = assembler.UnplacedLabel
pub type Address = instruction.Address
pub type Instruction = instruction.Instruction
pub type Register = instruction.Register
pub type Program = program.Program
pub type BadProgram = program.BadProgram
pub type Section = section.Section
pub type BadSection = section.BadSection

// Ready-made code for it.
pub type Counter = per_core.Counter
pub type FreeList = per_core.FreeList
pub type BrokenList = per_core.BrokenList
pub type Guard = per_core.Guard
pub type CallerRegister = per_core.CallerRegister

// Running it.
pub type Kernel = kernel.Kernel
pub type Config = kernel.Config
pub type CoreCount = kernel.CoreCount
pub type Policy = budget.Policy
pub type PolicyRefusal = task.PolicyRefusal
pub type Costs = memory.Costs
pub type Ticks = instruction.Ticks
pub type TaskId = kernel.TaskId
pub type Noise = noise.Noise
pub type StillRunning = kernel.StillRunning

// Seeing what happened.
pub type Report = report.Report
pub type Task = task.Task
pub type State = task.State
pub type Fault = task.Fault
pub type Budget = budget.Budget
pub type Stats = stats.Stats
pub type Retries = stats.Retries
pub type Cause = stats.Cause

// Comparing its cost with locking.
pub type Comparison = comparison.Comparison
pub type Measurement = comparison.Measurement
pub type Strategy = comparison.Strategy
pub type Workload = comparison.Workload
pub type Job = comparison.Job
pub type Count = comparison.Count
