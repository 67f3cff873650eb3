import system { FakeDisk, FakeStdout }
import ./mystery { Question }

// Time passes while the helper sleeps, and it computes for 1 ms at each look at its CPU time.
shared type FakeProcessor {
  rivals: Int = 0,  // Other processes, each of which gets as much time as the helper does.
  used: Duration = 0s,
}

fn FakeProcessor.busy_time(self) -> Duration { @used * (1 + @rivals) }

FakeProcessor is Process {
  forward user, group, identity, groups, is_alive, resource_limit, priority, host_name
  forward program_name, program_path, system, uname, cpu_count, cpus, resource_usage

  fn pid(self) -> Int { 70 }

  fn read_clock(edit self, which: unix.SystemClock) -> Int {
    if which != :thread { return (Clock.now() + @busy_time()).ms() * 1_000_000 }
    @used += 1ms
    @used.ms() * 1_000_000
  }
}

fn case_folder() -> FakeDisk {
  var disk = FakeDisk.new()
  disk.files["inbox"] = block()
  disk.files["results"] = []
  disk
}

with Fs, Disk, FileInfo, FileControl = case_folder(), Stdout = FakeStdout.new()
with Process = FakeProcessor {}

test "a leak grows in every round, and starts over at 2 MiB" {
  role = Role { signs: [:memory] }
  var kept = Belongings.gather(role)
  for _ in 0..3 {
    for kib in 8..=2048 by 8 {
      _ = kept.work(role)
      expect kept.leak.size() == kib << 10
    }
  }
}

test "a deleted file grows in every round, and starts over at 1 MiB" {
  role = Role { signs: [:files, :writes] }
  var kept = Belongings.gather(role)
  for _ in 0..3 {
    for kib in 8..=1024 by 8 {
      _ = kept.work(role)
      expect kept.deleted_trace is some(file) and file.size() == kib << 10
    }
  }
}

test "an innocent writer's file doesn't grow" {
  role = Role { signs: [:writes] }
  var kept = Belongings.gather(role)
  for _ in 0..10 { _ = kept.work(role) }
  expect Fs.files.get("results")?.size == 8 << 10
}

// Plays a role for ten minutes, and returns the percentage of a core that it used.
fn cpu_percent(signs: [Question]) -> Int {
  started = read_clock(:since_boot)
  tasks.limit_waits(10m, () => play_suspect(Role { signs: copy signs }))
  100 * Process.used.ms() / (read_clock(:since_boot) - started).ms()
}

test "a busy helper uses a seventh of a core" { expect cpu_percent([:cpu, :reads]) == 14 }

test "no other helper spins" { expect cpu_percent([:memory, :reads]) == 0 }

test "in a crowd a busy helper keeps to its round" {
  Process.rivals = 24
  role = Role { signs: [:cpu] }
  var kept = Belongings.gather(role)
  expect kept.work(role) == 0s
  expect Process.used == 10ms
}
