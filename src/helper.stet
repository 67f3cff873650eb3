// A helper process. It's another copy of this program, running in the case's private folder.
//
// It reads its job from standard input, so that ps gives nothing away, says when it's ready, and
// then carries on until it's killed. All that it uses is bounded.
import error
import exec
import io
import json { Json }
import net
import system
import tasks
import unix { Process }
import ./casting { Role }
import ./leak { Leak }

pub const ready_line = "ready"

// A helper does a little work in each round, and sleeps for the rest of it. Waking more often would
// make an idle helper look busy, and less often would let a watch fall between two rounds.
const round = 250ms
const spin_per_round = 35ms
pub const block_bytes = 8192

// A deleted file is emptied and begun again at this size.
const max_trace_bytes = 1 << 20

const hoard_bytes = 24 << 20

// The report and the payroll are the victims in their complaints.
pub type Job = suspect(Role) | report | payroll

pub Job is Json

// Starts a helper that has yet to be given its job. ps shows it under this name.
pub fn start(name: Setting, take options: exec.Start) -> exec.Child {
  named = exec.Start { ..options, argv0: name, input_permit: exec.any_input() }
  match exec.start("/proc/self/exe --helper", named) {
    :started(child) => child
    :not_runnable => fail error.other("this program can't start a copy of itself")
    :failed(cause) => fail error.other("a helper didn't start: {cause}")
  }
}

pub fn open_pipe(path: Path, way: exec.Direction) -> net.Conn {
  match Exec.open_stream(path, way) {
    :ok(pipe) => pipe
    :failed(cause) => fail io.error(path, cause)
  }
}

fn open_locked(path: Path, shared: Bool) -> io.File {
  file = io.open_to_write(path, create: false)
  file.lock(0s, shared)
  file
}

fn open_deleted() -> io.File {
  path: Path = "trace-{Process.pid()}.log"
  file = io.create_new(path, none)
  io.remove(path, durable: false)
  file
}

fn block() -> List<u8> { List.filled(block_bytes, u8('.')) }

// What a suspect keeps for others to find.
type Belongings {
  inbox: io.File? = none,
  report_pipe: net.Conn? = none,
  deleted_trace: io.File? = none,
  results: io.File? = none,
  files: List<io.File> = [],
  pipes: List<net.Conn> = [],
  children: List<exec.Child> = [],
  hoard: List<u8> = [],
  leak: Leak = Leak.new(),
}
  claim @hoard.size <= 24 << 20

fn Belongings.gather(role: Role) -> Belongings {
  var kept = Belongings {}
  for sign in role.signs {
    match sign {
      :pipes => kept.report_pipe = open_pipe("report.pipe", :writes)
      :locks => kept.files.push(open_locked("ledger", shared: true))
      :files => kept.deleted_trace = open_deleted()
      :reads => kept.inbox = io.open("inbox")

      // With no job to read, this child exits at once. Nobody waits for it.
      :children => kept.children.push(start("worker", exec.Start {}))

      // The game does the stopping, and `work` does the rest.
      :state | :cpu | :memory | :writes => {}
    }
  }

  if role.signs.has(:writes) and kept.report_pipe is none and kept.deleted_trace is none {
    kept.results = io.open_to_write("results", create: false)
  }

  for quirk in role.quirks {
    match quirk {
      :taps_report_pipe => kept.pipes.push(open_pipe("report.pipe", :reads))
      :holds_spool_pipe => kept.pipes.push(open_pipe("spool.pipe", :both))
      :locks_diary => kept.files.push(open_locked("diary", shared: false))
      :opens_ledger => kept.files.push(io.open("ledger"))
      :opens_diary => kept.files.push(io.open("diary"))
      :hoards_memory => kept.hoard = List.filled(hoard_bytes, u8('.'))

      // This child waits forever for a job.
      :has_living_child => kept.children.push(start("worker", exec.Start { input: :socket_pair }))
    }
  }

  kept
}

fn read_clock(which: unix.SystemClock) -> Duration {
  Duration.from_ms(Process.read_clock(which) / 1_000_000)
}

// On a crowded machine this stops at the end of the round, so that the other work still gets done.
fn spin(round_end: Duration) {
  enough = read_clock(:thread) + spin_per_round
  while read_clock(:thread) < enough and read_clock(:since_boot) < round_end {}
}

fn Belongings.write_block(edit self) {
  if @report_pipe is some(pipe) { pipe.add(block()) }
  if @results is some(file) { file.write_at(0, block()) }
  if @deleted_trace is some(file) {
    var end = file.size()
    if end + block_bytes > max_trace_bytes {
      file.resize(0)
      end = 0
    }

    file.write_at(end, block())
  }
}

// Does one round's work, and returns how much of the round is left.
fn Belongings.work(edit self, role: Role) -> Duration {
  round_end = read_clock(:since_boot) + round
  if role.signs.has(:memory) { @leak.grow() }
  if role.signs.has(:writes) { @write_block() }
  if @inbox is some(inbox) { _ = inbox.read_exact(0, block_bytes) }
  if role.signs.has(:cpu) { spin(round_end) }
  max(round_end - read_clock(:since_boot), 0s)
}

fn say_ready() { io.write_stdout("{ready_line}\n") }

fn play_suspect(role: Role) {
  var kept = Belongings.gather(role)

  // The first round touches new pages, which shouldn't be mistaken for growth.
  var rest = kept.work(role)
  say_ready()
  while tasks.sleep(rest) is :woke { rest = kept.work(role) }
}

// Finishes once the last writer has closed the pipe.
fn play_report() {
  pipe = open_pipe("report.pipe", :reads)
  say_ready()

  var received = List<u8>()
  while Net.read(pipe, edit received, block_bytes) is :ok(_) { received.clear() }
}

// Finishes once it has the ledger to itself.
fn play_payroll() {
  ledger = io.open_to_write("ledger", create: false)
  say_ready()
  while tasks.sleep(round) is :woke {
    ledger.lock(0s) catch io.Error { reason: :busy, .. } { continue }
    return
  }
}

pub fn run() {
  // Nothing that a helper does takes a file past 1 MiB.
  claim before io.File.write_at(_, at, bytes) { at + bytes.size <= 1 << 20 }
  claim before io.File.resize(_, size) { size == 0 }
  claim never uses files except [
    files.read,
    io.File.write_at,
    io.File.resize,
    io.File.lock,
    io.open_to_write,
    io.create_new,
    io.remove,
    Exec.open_stream,
    exec.start,
  ]

  orders = io.read_stdin_line(system.no_limit) else return
  match json.decode<Job>(orders) {
    :suspect(role) => play_suspect(role)
    :report => play_report()
    :payroll => play_payroll()
  }
}
