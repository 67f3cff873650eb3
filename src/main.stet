import cli
import exec
import io
import sockets
import ./command_line { Arguments, Options }
import ./failures
import ./family
import ./game
import ./grading
import ./helper
import ./marks
import ./messages
import ./pages
import ./recorder { Destination, Recorder }
import ./session
import ./survey

// A student only gets a case that was planted in the helpers, and then seen there.
claim before game.investigate(case, _, _, _) {
  last family.Family.watch returned seen and case.evidence == survey.evidence(seen)
}

claim before game.investigate(case, _, _, _) {
  last family.Family.launch(_, cast) returned _
    and case.fault == cast.fault
    and case.culprit == cast.culprit
    and case.evidence == cast.evidence()
}

// So the claims in session.stet cover every case that's played, and every grade that's shown.
claim never uses game.investigate except [session.run_case]
claim never uses grading.grade except [session.run_case, marks.points]

// A process is signaled or waited for only through its Child, and the game has those only for its
// helpers and their descendants. Any other child that it has is one of the user's own jobs.
claim never uses programs except [
  helper.start,
  Exec.pid,
  Exec.stream,
  Exec.open_stream,
  Exec.signal,
  exec.stop,
  exec.ChildCleanup,  // Dropping a Child.
  Exec.adopt_orphans,
  family.Family.collect_descendants,
]

fn play_and_report(options: Options, destination: Destination?) -> u8 {
  // Once the complaint is out, a write that fails never costs the student their record, whatever
  // else goes wrong. One that a signal cut short doesn't count, or Ctrl-C would buy a new attempt.
  claim after pages.briefing returned _ {
    after Recorder.add failed unwritten {
      unwritten.cause.reason is :canceled or io.print_error called
    }
  }

  var recorder = Recorder.new(destination)
  failure = failures.catch_from(options, () => session.play(options, edit recorder))

  // A failed write is named first, and its handout comes last, where it's easy to copy.
  handout = recorder.handout()
  if handout is some(owed) { messages.warn("{owed.why}") }
  if failure?.message is some(message) { messages.warn(message) }
  if handout is some(owed) { io.print_error(owed.text) }

  recorder.wait_out_void()
  failure?.exit_code else if recorder.has_failed() { 1 } else { 0 }
}

pub fn main() -> u8 {
  if Env.args() is ["--helper"] {
    helper.run() catch e { return io.report(1, "helper: {e}") }
    return 0
  }

  arguments = cli.read<Arguments>(messages.program) catch e { return cli.report(e) }
  if arguments.marks is some(folder) { return marks.print(folder.path()) }

  destination = arguments.destination()
  if destination is some(place) {
    place.check() catch e {
      return messages.report(2, "--record needs a folder that can be written: {e}")
    }
  }

  (exit_code, received) = sockets.until_signal(
    [:int, :term, :hup, :quit],
    30s,
    () => play_and_report(arguments.options, destination),
  )
  if received is some(signal) { Signals.exit_with_signal(signal) }
  exit_code
}
