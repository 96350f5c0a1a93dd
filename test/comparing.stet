// A comparison mustn't take much longer than running its three guards' code on ordinary kernels.
import rseq { Comparison, Config, Noise, Workload }

import ./timing

fn main() -> u8 {
  var figures = List<Int>()
  workload = Workload { job: :counters, tasks: 2000, rounds: 5, work: 1_000_000 }
  time = timing.time(() => {
    found = Comparison.of(workload, Config { cores: 1000 }, Noise {}, Size.largest()).measurements
    shared = found[2].report.stats
    figures = found.map(measured => measured.report.elapsed) + [shared.atomics, shared.cache_misses]
  })

  // With more cores than ticks in a slice, every guard is run on a kernel.
  larger = Workload { ..workload, tasks: 2002 }
  on_kernels = timing.time(() => {
    _ = Comparison.of(larger, Config { cores: 1001 }, Noise {}, Size.largest())
  })

  Console.print("{time} on 1,000 cores, and {on_kernels} on 1,001")
  is_right = figures == [11_000_164, 11_000_414, 11_511_323, 3_422_294, 3_438_594]
  if is_right and timing.is_about_as_fast(time, on_kernels) { 0 } else { 1 }
}
