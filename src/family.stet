// Starts a case's helpers in a private folder, watches them, and stops them all.
import error
import exec
import file_details
import io
import json
import streams
import system
import tasks
import ./casting { Cast }
import ./helper { Job }
import ./mystery { Fault, Suspect }
import ./procfs
import ./survey { Prop, Reading, Survey }

// Generous, since a whole class may be starting cases on one machine.
const patience = 20s
const max_late_watches = 8

type Member { name: Text, pid: Int, child: exec.Child }

// The members are in the order of a Survey.
pub type Family { folder: Path, members: List<Member> = [] }

table victim_of(fault: Fault) -> Job? {
  :report                                  => :report
  :payroll                                 => :payroll
  :memory or :battery or :disk or :defunct => none
}

fn make_props(folder: Path) {
  io.save("{folder}/inbox", List.filled(helper.block_bytes, u8('.')), durable: false)
  for name in ["diary", "errors.log", "ledger", "results"] {
    io.save("{folder}/{name}", "", durable: false)
  }

  for name in ["report.pipe", "spool.pipe"] { file_details.make_pipe("{folder}/{name}", 0o600) }
}

spec fn started_count() -> Int { helper.start.calls.count(call => call.result is not none) }

// Starts a helper, and waits until it has taken up its job.
fn Family.add(edit self, name: Str, job: Job) {
  // Even one that never gets ready is a member, and so will be stopped.
  claim @members.size == (old self).members.size + started_count()

  options = exec.Start {
    input: :socket_pair,
    output: :socket_pair,
    error: :file("{@folder}/errors.log", :append),
    folder: @folder,
    group: :new_group,  // Its children are killed with it, and Ctrl-C reaches only the game.
  }

  child = helper.start(system.any_setting(name), options)
  orders = Exec.stream(child, :input) else panic("the input is a socket")
  replies = Exec.stream(child, :output) else panic("the output is a socket")
  pid = Exec.pid(child)
  @members.push(Member { name, pid, child })

  is_ready = tasks.limit_waits(patience, () => {
    orders.add("{json.encode(job)}\n")
    var lines = streams.LineReader.new(system.no_limit)
    replies.next_line(edit lines) and lines.line() == helper.ready_line
  })

  if not is_ready {
    fail error.other("the {name} didn't start: {io.read_text("{@folder}/errors.log").trim()}")
  }
}

fn Family.launch(edit self, cast: Cast) {
  claim @members.size == (old self).members.size + started_count()

  make_props(@folder)

  // Until everyone is in place, these keep the victims from finishing, and let a helper open
  // either end of the pipe. They're let go at the end of this function.
  _both_ends = helper.open_pipe("{@folder}/report.pipe", :both)
  _ledger = io.lock("{@folder}/ledger", shared: true)

  for position, role in cast.roles {
    invariant @members.size == (old self).members.size + started_count()

    @add(Suspect.all[position].name, :suspect(role))
    if role.signs.has(:state)
        and Exec.signal(@members[position].child, :stop, false) is :failed(cause) {
      fail error.other("a helper couldn't be suspended: {cause}")
    }
  }

  if victim_of(cast.fault) is some(job) { @add(cast.fault.name, job) }
}

fn list_props(folder: Path) -> List<Prop> {
  var props = List<Prop>()
  for name in io.list_names(folder) {
    details = file_details.metadata("{folder}/{name}", follow: false) else continue
    props.push(Prop { name, inode: details.inode, is_pipe: details.kind == :pipe })
  }

  props
}

pub data Died { name: Text }

fn Member.snapshot(self) -> procfs.Snapshot {
  procfs.snapshot(@pid) catch procfs.Exited(_) { fail Died { name: @name } }
}

// Reads every member's /proc files twice, a moment apart. Returns none if that took too long.
// A member isn't waited for until the case ends, so its process ID can't have passed to a stranger.
fn Family.try_watch(self) -> Survey? {
  started = Clock.monotonic()
  before = @members.map(member => member.snapshot())
  if tasks.sleep(survey.watch_time) is not :woke { fail error.other("interrupted") }

  after = @members.map(member => member.snapshot())
  if Clock.monotonic() - started > survey.max_watch_time { return none }

  props = list_props(@folder)
  var readings = List<Reading>()
  for at, member in @members {
    readings.push(Reading.new(member.name, member.pid, before[at], after[at], props))
  }

  readings
}

// The helpers carry on while the game is held up, as by Ctrl-Z, so a late watch is begun again.
pub fn Family.watch(self) -> Survey {
  for _ in 0..max_late_watches {
    if @try_watch() is some(seen) { return seen }
  }

  fail error.other("this machine is too busy to watch the helpers")
}

// Returns false if this task's time runs out first.
fn wait_for_death(pid: Int) -> Bool {
  claim if result {
    last procfs.has_exited(checked) returned true and checked == pid
  }

  loop {
    if procfs.has_exited(pid) catch _ { return false } { return true }
    if tasks.sleep(50ms) is not :woke { return false }
  }
}

// Returns whether they are all dead. One that a debugger holds can't be collected, so its death
// shows only in /proc.
fn Family.kill_members(self) -> Bool {
  claim every member in @members { exec.stop(member.child, :kill) called }
  claim exec.stop.calls.size == @members.size
  claim wait_for_death.calls.size == exec.stop.calls.count(call => call.result == :timed_out)
  claim result == (wait_for_death never returned false)

  var have_gone = true
  for member in @members {
    if exec.stop(member.child, :kill, 0s) is :timed_out and not wait_for_death(member.pid) {
      have_gone = false
    }
  }

  have_gone
}

// The children that the game has inherited, and didn't start, whether they're running or not. Some
// are the helpers' descendants. The rest are the user's: if the game took a shell's place by
// `exec`, it has that shell's jobs, and whatever they leave behind.
fn list_inherited() -> List<Int> {
  (:ok(running), :ok(exited)) =
    (Exec.adopted(), Exec.unreaped()) else fail error.other("can't wait for the helpers' children")

  running + exited
}

// Collects the descendants that were killed with the members, and returns whether they are all
// dead. An inherited child is one of those only if it's in a member's process group.
fn Family.collect_descendants(self) -> Bool {
  claim before Exec.take_adopted(pid) {
    any procfs.group_of(seen) returned group {
      seen == pid and any member in @members { group == member.pid }
    }
  }

  claim never uses programs except [
    Exec.adopted,
    Exec.unreaped,
    Exec.take_adopted,
    exec.wait_for_end,
    exec.ChildCleanup,
  ]

  var have_gone = true
  for pid in list_inherited() {
    group = procfs.group_of(pid) else continue
    if not @members.any(member => member.pid == group) { continue }

    // One that has just died is listed twice.
    :ok(descendant) = Exec.take_adopted(pid) else continue
    if tasks.limit_waits(1s, () => exec.wait_for_end(descendant)) is :timed_out
        and not wait_for_death(pid) {
      have_gone = false
    }
  }

  have_gone
}

// Kills the members and their descendants, and waits until they're gone, even after Ctrl-C.
fn Family.stop(edit self) {
  claim exec.stop.calls.size == @members.size
  claim if succeeds {
    Family.kill_members returned true and Family.collect_descendants returned true
  }

  tasks.uncanceled(patience, () => {
    have_gone = @kill_members()
    if not @collect_descendants() or not have_gone {
      fail error.other("a helper was killed, but hasn't gone yet")
    }
  })
}

// Runs `investigate` while the cast's helpers are alive. If this program is itself killed, Linux
// kills them too.
pub fn with_helpers<T: Owned, E>(cast: Cast, investigate: fn(Family) -> T fails E) -> T {
  claim after Family.launch returned _ { Family.stop called }
  claim after Family.launch failed _ { Family.stop called }

  // Every helper that was started is killed, and a case only ends well once they have all gone.
  claim exec.stop.calls.size == started_count()
  claim if succeeds { Family.stop returned _ }

  // From now on the game inherits a helper's descendants when it dies, and so can collect them.
  if Exec.adopt_orphans() is :failed(cause) { fail error.other("can't adopt orphans: {cause}") }

  io.with_temp_folder(folder => {
    var family = Family { folder }
    outcome = {
      family.launch(cast)
      investigate(family)
    } catch e {
      family.stop()
      fail e
    }

    family.stop()
    outcome
  })
}
