import cli
import exec
import io
import sockets
import tasks
import ./casefile { Unfair }
import ./command_line { Arguments, Options }
import ./family { Died }
import ./game { Disturbed, NotVerified }
import ./grading
import ./helper
import ./marks
import ./messages
import ./pages
import ./procfs { Unreadable }
import ./recorder { Destination, NotRecorded, Recorder }
import ./session
import ./survey

// A student only gets a case that was planted in the helpers, and then seen there.
claim before game.investigate(case, _, _, _) {
  last family.Family.watch returned seen and case.evidence == survey.evidence(seen)
}

claim before game.investigate(case, _, _, _) {
  last family.Family.launch(_, cast) returned _
    and case.fault == cast.fault
    and case.culprit == cast.culprit
    and case.evidence == cast.evidence()
}

// So the claims in session.stet cover every case that's played, and every grade that a student is
// shown.
claim never uses game.investigate except [session.run_case]
claim never uses grading.grade except [session.run_case, marks.points]

// A process is signaled or waited for only through its Child, and the game has those only for its
// helpers and their descendants. Any other child that it has is one of the user's own jobs.
claim never uses programs except [
  helper.start,
  Exec.pid,
  Exec.stream,
  Exec.open_stream,
  Exec.signal,
  exec.stop,
  exec.ChildCleanup,  // Dropping a Child.
  Exec.adopt_orphans,
  family.Family.collect_descendants,
]

fn play_and_report(options: Options, destination: Destination?) -> u8 {
  // Once the complaint is out, a write that fails never costs the student their record, whatever
  // else goes wrong. One that a signal cut short doesn't count, or Ctrl-C would buy a new attempt.
  claim after pages.briefing returned _ {
    after Recorder.add failed unwritten {
      unwritten.cause.reason is :canceled or io.print_error called
    }
  }

  // It's kept out here so that a later failure can't hide a write that failed.
  var recorder = Recorder.new(destination)
  session.play(options, edit recorder) catch e {
    if recorder.failure is some(unwritten) { messages.warn("{unwritten}") }

    exit_code: u8 = match e {
      // After a signal, a failure only says that some wait was cut short.
      _ if tasks.is_canceled() => 1
      NotRecorded(_) if recorder.failure is not none => 1
      Unfair(:too_few_turns(needed)) => messages.report(2, options.lack_of_turns(needed))
      Unfair(:too_few_questions) => messages.report(2, options.lack_of_questions())
      Unfair(:inconclusive) | NotVerified(_) =>
        messages.report(1, "no case was opened, as its evidence didn't show up in /proc")
      Disturbed(disturbed) => messages.report(
        1,
        "the evidence on {disturbed.question.name} has changed, so the case is void",
      )
      Died(died) => messages.report(1, "the {died.name} has died, so the case is void")
      Unreadable(unreadable) => messages.report(
        1,
        "can't understand /proc/{unreadable.pid}/{unreadable.file}. Linux 5.14 or later is needed",
      )
      else => messages.report(1, "{e}")
    }

    recorder.salvage()
    return exit_code
  }

  0
}

pub fn main() -> u8 {
  if Env.args() is ["--helper"] {
    helper.run() catch e { return io.report(1, "helper: {e}") }
    return 0
  }

  arguments = cli.read<Arguments>(messages.program) catch e { return cli.report(e) }
  if arguments.marks is some(folder) { return marks.print(folder.path()) }

  destination = arguments.destination()
  if destination is some(place) {
    place.check() catch e {
      return messages.report(2, "--record needs a folder that can be written: {e}")
    }
  }

  (exit_code, received) = sockets.until_signal(
    [:int, :term, :hup, :quit],
    30s,
    () => play_and_report(arguments.options, destination),
  )
  if received is some(signal) { Signals.exit_with_signal(signal) }
  exit_code
}
