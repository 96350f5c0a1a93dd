import random

type Change = one(core: u8, time: u8) | all(seed: u8)

// Times are few, so that cores often tie.
test "an agenda's first event is the earliest, on the lowest core that has it" (
  last_core: u8,
  changes: List<Change>,
) {
  cores = 1 + Int(last_core) % 20
  var agenda = Agenda(cores), times = List.filled(cores, Int.max_value())
  for change in changes {
    match change {
      :one(number, time) => {
        core = Int(number) % cores
        times[core] = time % 5
        agenda.set(core, times[core])
      }
      :all(seed) => {
        var rng = random.new(seed)
        times = List.filled_by(cores, _ => rng.below(5))
        agenda.set_all(core => times[core])
      }
    }

    first = agenda.first()
    expect times.min() == first.time and times.find(first.time) == first.core
  }
}
