// The interruptions that a Noise makes, one after another. Each is known before its time comes, so
// that only the core that it strikes has to stop for it.
import random

import ./instruction { Ticks }
import ./kernel { CoreCount }
import ./noise { Noise }
import ./stats { Cause }

// A time that no clock reaches.
pub const end_of_time = Int.max_value()

pub type Strikes {
  // The next one comes just before this tick. Those that are due together go in Cause's order.
  pub readonly at: Int = end_of_time,
  pub readonly cause: Cause = :preemption,
  pub readonly core: Size = 0,
  rng: random.Rng,
  cores: CoreCount,
  means: [Ticks; 3] = [1; 3],
  due: [Int; 3] = [end_of_time; 3],
}

pub fn Strikes.new(noise: Noise, cores: CoreCount, now: Int) -> Strikes {
  var strikes = Strikes { rng: random.new(noise.seed), cores }
  for cause in Cause.all {
    strikes.means[Int(cause)] = noise.mean(cause) else continue
    strikes.due[Int(cause)] = now + strikes.gap(cause)
  }

  strikes.choose()
  strikes
}

// Where the migration that's due sends its task. Ask once, and only if it found a task running,
// since this draws a number.
pub fn Strikes.destination(edit self) -> Size? {
  if @cores == 1 { return none }
  core = @core + 1 + @rng.below(@cores - 1)
  core - @cores * Int(core >= @cores)
}

pub fn Strikes.next(edit self) {
  gap = @gap(@cause)
  @due[Int(@cause)] = @at + gap
  @choose()
}

fn Strikes.gap(edit self, cause: Cause) -> Int { 1 + @rng.below(2 * @means[Int(cause)] - 1) }

fn Strikes.choose(edit self) {
  @at = min(@due[0], min(@due[1], @due[2]))
  @cause = Cause.all[Int(@due[0] != @at) * (1 + Int(@due[1] != @at))]  // It's random, so no branch.
  @core = @rng.below(@cores)
}
