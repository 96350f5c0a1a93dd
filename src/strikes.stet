// The interruptions that a Noise makes, one after another. Each is known before its time comes, so
// that only the core that it strikes has to stop for it.
import random

import ./instruction { Ticks }
import ./kernel { CoreCount }
import ./noise { Noise }

// The causes of a retry that noise can be. It makes no fences.
pub type Strike = preemption | migration | signal

// A time that no clock reaches.
pub const end_of_time = Int.max_value()

pub type Strikes {
  // The next one comes just before this tick. Those that are due together go in Strike's order.
  pub readonly at: Int = end_of_time,
  pub readonly cause: Strike = :preemption,
  pub readonly core: Size = 0,
  rng: random.Rng,
  cores: CoreCount,
  means: [Ticks; 3] = [1; 3],
  due: [Int; 3] = [end_of_time; 3],
}

// A run that starts later draws other numbers, and joins each kind's gap partway. So the means hold
// even if a kernel is run a few ticks at a time.
pub fn Strikes.new(noise: Noise, cores: CoreCount, now: Int) -> Strikes {
  var strikes = Strikes { rng: generator(noise.seed, now), cores }
  for cause in Strike.all {
    strikes.means[Int(cause)] = noise.mean(cause) else continue
    wait = if now == 0 { strikes.gap(cause) } else { strikes.rest_of_gap(cause) }
    strikes.due[Int(cause)] = now + wait
  }

  strikes.choose()
  strikes
}

// The multiplier is any large odd number, so that nearby seeds and times don't share a generator.
pub fn generator(seed: Int, now: Int) -> random.Rng {
  random.new(seed +% now *% 0x2545_f491_4f6c_dd1d)
}

// Where the migration that's due sends its task. Ask once, and only if it found a task running,
// since this draws a number.
pub fn Strikes.destination(edit self) -> Size? {
  if @cores == 1 { return none }
  core = @core + 1 + @rng.below(@cores - 1)
  core - @cores * Int(core >= @cores)
}

pub fn Strikes.next(edit self) {
  gap = @gap(@cause)
  @due[Int(@cause)] = @at + gap
  @choose()
}

fn Strikes.gap(edit self, cause: Strike) -> Int { 1 + @rng.below(2 * @means[Int(cause)] - 1) }

// What's left of a gap at a random time. Each length is as likely as it is that a gap reaches it.
fn Strikes.rest_of_gap(edit self, cause: Strike) -> Int {
  min(@gap(cause), 1 + @rng.below(2 * @means[Int(cause)]))
}

fn Strikes.choose(edit self) {
  @at = min(@due[0], min(@due[1], @due[2]))

  // It's random, so no branch.
  @cause = Strike.all[Int(@due[0] != @at) * (1 + Int(@due[1] != @at))]
  @core = @rng.below(@cores)
}
