// A task's code and its registered sections, checked so that the kernel can always restart them.
import ./instruction { Address, Instruction }
import ./section { BadSection, Section, default_max_length }
import ./step { Steps }

pub type BadProgram =
  | runs_off_the_end
  | jump_outside(at: Address)
  | handler_outside
  | runs_into_handler

BadProgram is Shown {
  fn text(self) -> Text {
    match self {
      :runs_off_the_end => "the code has to end with a jump, a resume or a halt"
      :jump_outside(at) => "the jump at {at} goes outside the code"
      :handler_outside => "the signal handler is outside the code"
      :runs_into_handler =>
        "the signal handler needs a halt, a resume or a jump that's always taken just before it"
    }
  }
}

type SectionId = index of Program.sections

// The lowest and highest addresses of the jumps that lead to one instruction.
data Sources { first: Address, last: Address }

// A task starts at address 0. A signal sends it to the handler, if there is one.
//
// The private tables are looked up by address. They make finding a section two loads, and let
// registering one look at nothing but its own instructions, however large the program is.
pub type Program {
  pub readonly code: List<Instruction>,
  pub readonly handler: Address?,
  pub readonly sections: List<Section>,
  internal readonly steps: Steps,
  internal readonly may_fence: Bool,
  covering: List<SectionId?>,
  sources: Map<Address, Sources>,
  is_retry: List<Bool>,
}
  claim @code.last() is some(last) and not last.falls_through()
  claim if @handler is some(entry) { entry < @code.size }
  claim @covering.size == @code.size and @is_retry.size == @code.size
  claim every instruction in @code {
    if instruction.target() is some(target) { target < @code.size }
  }
  claim @steps.are_for(@code, @sections)
  claim are_sources(@code, @sources)
  claim every at, is_retry in @is_retry {
    if is_retry {
      any section in @sections { section.retry == at }
    }
  }
  claim every at, found in @covering {
    if found is some(id) {
      Int(id) < @sections.size and @sections[id].contains(at) and not @is_retry[at]
    }
  }
  claim every section in @sections {
    is_safe(@code, @handler, section)
      and @is_retry[section.retry]
      and every at in section.start..section.commit + 1 {
        @covering[at] is some(id) and @sections[id] == section
      }
  }

pub fn Program.new(take code: List<Instruction>, handler: Address? = none) -> Program
    fails BadProgram {
  claim if succeeds {
    result.code == code and result.handler == handler and result.sections.is_empty()
  }

  check_code(code, handler)
  sources = jump_sources(code)
  covering = List<SectionId?>.filled(code.size, none)
  is_retry = List.filled(code.size, false)
  steps = Steps(code)
  may_fence = code.any(instruction => instruction.may_fence())
  Program { code, handler, sections: [], steps, may_fence, covering, sources, is_retry }
}

internal fn check_code(code: [Instruction], handler: Address?) fails BadProgram {
  if code.last() is not some(last) or last.falls_through() { fail BadProgram.runs_off_the_end }
  if handler is some(entry) and entry >= code.size { fail BadProgram.handler_outside }
  stray =
    code.find_where(instruction => instruction.target() is some(target) and target >= code.size)
  if stray is some(at) { fail BadProgram.jump_outside(at) }
}

fn jump_sources(code: [Instruction]) -> Map<Address, Sources> {
  claim are_sources(code, result)

  var sources = Map<Address, Sources>()
  for at, instruction in code {
    target = instruction.target() else continue
    sources[target] = Sources { first: sources.get(target)?.first else at, last: at }
  }

  sources
}

// The section in which a task is if its next instruction is at this address. It takes constant
// time.
pub fn Program.section_at(self, address: Address) -> Section? {
  claim if result is some(found) {
    @sections.has(found) and found.start <= address <= found.commit
  }

  claim every section in @sections {
    if section.start <= address <= section.commit { result == section }
  }

  found = try @covering.get(address)
  @sections[try found]
}

// Adds a section, or fails and changes nothing.
pub fn Program.register(edit self, section: Section, max_length: Size = default_max_length)
    fails BadSection {
  claim succeeds == (old self).allows(section, max_length)
  claim if fails { identical(self, old self) }
  claim if succeeds { @sections == old @sections + [section] }
  claim @code == old @code and @handler == old @handler

  @check(section, max_length)
  @sections.push(section)
  id = SectionId.at(@sections, @sections.size - 1)
  @covering[section.start..section.commit + 1].fill(id)
  @is_retry[section.retry] = true
  @steps.add_section(@code, section)
}

internal fn Program.check(self, section: Section, max_length: Size) fails BadSection {
  claim succeeds == @allows(section, max_length)
  claim if succeeds {
    is_safe(@code, @handler, section)
      and section.commit - section.start < max_length
      and not section.contains(section.retry)
      and @covering[section.retry] is none
      and every at in section.start..section.commit + 1 {
        @covering[at] is none and not @is_retry[at]
      }
  }

  Section { start, commit, retry } = section
  if commit < start { fail :backward }
  if commit >= @code.size or retry >= @code.size { fail :outside_code }
  if commit - start >= max_length { fail :too_long(max_length) }
  if @code[commit] is not :store(_, _, _) { fail :commit_is_not_a_store }

  // A restart has to take the task out of every section, or it would wait in the middle of one.
  if section.contains(retry) or @covering[retry] is not none { fail :retry_inside(retry) }

  for at in start..commit + 1 {
    invariant every from, instruction in @code {
      if instruction.target() is some(target) and start < target < at { section.contains(from) }
    }

    if @covering[at] is some(other) { fail :overlaps(@sections[other]) }
    if @is_retry[at] { fail :retry_inside(at) }
    if not @code[at].can_restart() { fail :cannot_restart(at) }
    if @code[at].target() is some(target) and start <= target <= at { fail :loops(at) }
    if at > start and @is_entered_from_outside(at, section) { fail :entered_midway(at) }
  }
}

// A task that came in midway could commit values that it had read before an interruption.
fn Program.is_entered_from_outside(self, at: Address, section: Section) -> Bool {
  claim result
    != (@handler != at and every from, instruction in @code {
      if instruction.target() == at { section.contains(from) }
    })

  if @handler == at { return true }
  sources = @sources.get(at) else return false
  sources.first < section.start or sources.last > section.commit
}

// NOTES.md's list of what's asked of a new section.
pub spec fn Program.allows(self, section: Section, max_length: Int) -> Bool {
  Section { start, commit, retry } = section
  is_safe(@code, @handler, section)
    and commit - start < max_length
    and not start <= retry <= commit
    and every other in @sections {
      (other.commit < start or commit < other.start)
        and not start <= other.retry <= commit
        and not other.start <= retry <= other.commit
    }
}

// What the kernel needs of a section. It ends with a store and makes no call to the kernel, and a
// task can only come in at its start and go forward.
pub spec fn is_safe(code: [Instruction], handler: Address?, section: Section) -> Bool {
  Section { start, commit, retry } = section
  start <= commit < code.size
    and retry < code.size
    and code[commit] is :store(_, _, _)
    and not (handler is some(entry) and start < entry <= commit)
    and (every at in start..commit + 1 {
      code[at] is not (:exchange(_, _, _) | :yield | :resume | :halt)
        and code[at] is not (:fence(_)
          | :absorb(_, _, _)
          | :take_count(_, _, _)
          | :take_node(_, _, _))
    })
    and every at, instruction in code {
      if instruction.target() is some(target) and start <= target <= commit {
        if start <= at <= commit { target > at } else { target == start }
      }
    }
}

spec fn are_sources(code: [Instruction], sources: Map<Address, Sources>) -> Bool {
  are_jumps(code, sources) and every from in 0..code.size { is_listed(code, sources, from) }
}

spec fn are_jumps(code: [Instruction], sources: Map<Address, Sources>) -> Bool {
  every target, known in sources {
    code.get(known.first)?.target() == target and code.get(known.last)?.target() == target
  }
}

spec fn is_listed(code: [Instruction], sources: Map<Address, Sources>, from: Int) -> Bool {
  if code.get(from)?.target() is some(target) {
    sources.get(target) is some(known) and known.first <= from <= known.last
  } else {
    true
  }
}
