// A restartable range of instructions, and the reasons for which one is refused.
import ./instruction { Address }

// The instructions from `start` to `commit`, inclusive. The last is the store that commits the
// change. A task that's interrupted before that store has run is sent to `retry`.
pub data Section { start: Address, commit: Address, retry: Address }

pub fn Section.contains(self, address: Address) -> Bool { @start <= address <= @commit }

// Whether a task at this address has run some of the section, but not its commit.
pub fn Section.is_midway(self, address: Address) -> Bool { @start < address <= @commit }

// How many instructions count as short, unless the caller says otherwise.
pub const default_max_length = 32

pub type BadSection =
  | backward
  | outside_code
  | too_long(max_length: Size)
  | commit_is_not_a_store
  | cannot_restart(at: Address)
  | loops(at: Address)
  | entered_midway(at: Address)
  | overlaps(other: Section)
  | retry_inside(retry: Address)

BadSection is Shown {
  fn text(self) -> Text {
    match self {
      :backward => "the section's commit comes before its start"
      :outside_code => "the section or its retry address is outside the code"
      :too_long(max_length) => "the section has more instructions than max_length, {max_length}"
      :commit_is_not_a_store => "the section's last instruction isn't a store"
      :cannot_restart(at) => "the instruction at {at} can't be in a section"
      :loops(at) => "the jump at {at} goes back into the section"
      :entered_midway(at) => "the section can be entered at {at}, which isn't its start"
      :overlaps(other) => "the section overlaps the one from {other.start} to {other.commit}"
      :retry_inside(retry) => "the retry address {retry} would be inside a section"
    }
  }
}
