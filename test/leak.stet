// The game sees a leak only through /proc, so its growth has to keep showing there. This takes a
// real leak through several restarts with no pauses, which leaves the heap no time to catch up.
import error
import unix { Process }
import /src/leak { Leak }
import /src/procfs
import /src/survey

// The fewest rounds that a watch can see.
const steps_per_watch = 3

// One watch may catch a restart, and the next may catch the heap giving back other pages.
const max_unlucky_watches = 2

fn memory_kib() -> Int { procfs.snapshot(Process.pid()).memory_kib }

fn main() {
  var leak = Leak.new(), restarts = 0, unlucky = 0
  at_start = memory_kib()
  while restarts < 4 {
    (held, before) = (leak.size(), memory_kib())
    for _ in 0..steps_per_watch { leak.grow() }
    after = memory_kib()

    if leak.size() < held { restarts += 1 }
    unlucky = if after - before < survey.min_growth_kib { unlucky + 1 } else { 0 }
    if unlucky > max_unlucky_watches { fail error.other("the leak is stuck at {after} KiB") }
    if after - at_start > 3 << 10 {
      fail error.other("the leak has taken {after - at_start} KiB")
    }
  }
}
