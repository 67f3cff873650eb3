import cli
import exec
import io
import sockets
import tasks
import ./casefile { Unfair }
import ./casting { Cast }
import ./command_line { Arguments, Options }
import ./debrief
import ./family { Died }
import ./game { Disturbed, NotVerified }
import ./grading
import ./helper
import ./marks
import ./messages
import ./mystery { Fault, Question }
import ./pages
import ./procfs { Unreadable }
import ./record
import ./recorder { Destination, NotRecorded, Recorder }
import ./survey

// Short enough to write on a blackboard.
const fresh_seeds = 1_000_000

// A student only gets a case that was planted in the helpers, and then seen there.
claim before game.investigate(case, _, _, _) {
  last family.Family.watch returned seen and case.evidence == survey.evidence(seen)
}

claim before game.investigate(case, _, _, _) {
  last family.Family.launch(_, cast) returned _
    and case.fault == cast.fault
    and case.culprit == cast.culprit
    and case.evidence == cast.evidence()
}

// So the claims below cover every case that's played, and every grade that a student is shown.
claim never uses game.investigate except [run_case]
claim never uses grading.grade except [run_case, marks.points]

// A process is signaled or waited for only through its Child, and the game has those only for its
// helpers and their descendants. Any other child that it has is one of the user's own jobs.
claim never uses programs except [
  helper.start,
  Exec.pid,
  Exec.stream,
  Exec.open_stream,
  Exec.signal,
  exec.stop,
  exec.ChildCleanup,  // Dropping a Child.
  Exec.adopt_orphans,
  family.Family.collect_descendants,
]

fn run_case(
  cast: Cast,
  seed: Size,
  has_chosen_seed: Bool,
  allowance: Size,
  left_out: [Question],
  destination: Destination?,
  edit recorder: Recorder,
) {
  proved require cast == casting.deal(cast.fault, seed)
  claim if fails Unfair(:too_few_turns(_)) { cast.fault.telltales().size > allowance }
  claim if fails Unfair(:too_few_questions) { cast.fault.needs_any(left_out) }

  // What's graded is the student's own accusation, on the case as they left it.
  claim before grading.grade(graded, accusation) {
    any game.investigate(case, _, _, _) returned ending { graded == case and ending == accusation }
  }

  // The seed that's recorded deals the case that's played, so marking can deal it again.
  claim before game.investigate(case, _, _, _) {
    case.culprit == casting.deal(case.fault, seed).culprit
      and case.evidence == casting.deal(case.fault, seed).evidence()
  }

  // The attempt is on record before its complaint is even laid out.
  claim before pages.briefing(case, _) {
    if destination is some(place) {
      any Recorder.add(used, lines) returned _ {
        used.is_on()
          and record.is_heading(lines, place.student, case.fault, case.allowance, has_chosen_seed)
      }
    }
  }

  claim before Recorder.add(used, _) { used.is_on() == (destination is not none) }

  // A seed or a suspect is recorded only after the case, as the ending that the student gave it.
  claim before Recorder.add(_, lines) {
    if any line in lines { line is :seed(_) | :accuse(_) | :quit } {
      any game.investigate(_, _, _, _) returned ending { record.is_ending(lines, ending, seed) }
    }
  }

  // That ending is written before the debrief, unless the write fails.
  claim before io.write_stdout(_) {
    every game.investigate(_, _, _, _) returned ending {
      Recorder.add failed _
        or (last Recorder.add(_, lines) returned _ and record.is_ending(lines, ending, seed))
    }
  }

  // A case that's played to its end gets its debrief, whatever else goes wrong.
  claim after game.investigate(case, _, _, _) returned ending {
    any debrief.page(graded, accusation) returned page {
      graded == case and accusation == ending and io.write_stdout(page.bytes) called
    }
  }

  io.write_stdout("Starting the suspects, and checking the evidence...\n\n")
  family.with_helpers(cast, helpers => {
    (opened, seen) = game.open_case(cast, allowance, left_out, () => helpers.watch())
    var case = copy opened
    recorder = Recorder.begin(destination, opened, has_chosen_seed)
    accusation = game.investigate(
      edit case,
      pages.briefing(opened, seen),
      edit recorder,
      () => helpers.watch(),
    )
    page = debrief.page(case, accusation)
    recorder.finish(accusation, seed) catch e {
      io.write_stdout(page)
      fail e
    }

    io.write_stdout(page)
  })

  io.write_stdout("\nAll the helpers have been stopped.\n")
}

fn play(options: Options, destination: Destination?, edit recorder: Recorder) {
  // A student is short of turns only if no case that they could be given fits, and is told at once.
  claim (fails Unfair(:too_few_turns(_))) == every fault: Fault { not options.admit(fault) }
  claim if fails Unfair(:too_few_turns(_)) {
    helper.start never called and io.write_stdout never called
  }

  // They're short of questions only if each case that does fit needs one that's left out.
  claim (fails Unfair(:too_few_questions))
    == ((any fault: Fault { options.admit(fault) })
      and every fault: Fault { not options.can_deal(fault) })
  claim if fails Unfair(:too_few_questions) {
    helper.start never called and io.write_stdout never called
  }

  claim never uses Console except [io.write_stdout]

  // It isn't made to fit by swapping a case that they named, or by changing their turns.
  claim before game.investigate(case, _, _, _) {
    options.admit(case.fault) and if options.turns is some(turns) { case.allowance == turns }
  }

  // The case leaves out just the questions that the options do.
  claim before game.investigate(case, _, _, _) {
    every question: Question { case.left_out.has(question) == options.leave_out(question) }
  }

  // Before the complaint is out, a record says whether its seed was chosen.
  claim before pages.briefing(_, _) {
    if destination is not none {
      any Recorder.add(_, lines) returned _ {
        lines.has(:chosen_seed) == (options.seed is not none)
      }
    }
  }

  seed = options.seed else Random.below(fresh_seeds)
  cast = casting.deal(options.choose_fault(seed), seed)
  allowance = options.allowance(cast.fault)
  run_case(
    cast,
    seed,
    options.seed is not none,
    allowance,
    options.left_out(),
    destination,
    edit recorder,
  )
  io.write_stdout("To play this case again, use {options.replay(cast.fault, seed)}\n")
}

fn play_and_report(options: Options, destination: Destination?) -> u8 {
  // Once the complaint is out, a write that fails never costs the student their record, whatever
  // else goes wrong. One that a signal cut short doesn't count, or Ctrl-C would buy a new attempt.
  claim after pages.briefing returned _ {
    after Recorder.add failed unwritten {
      unwritten.cause.reason is :canceled or io.print_error called
    }
  }

  // It's kept out here so that a later failure can't hide a write that failed.
  var recorder = Recorder.off()
  play(options, destination, edit recorder) catch e {
    if recorder.failure is some(unwritten) { messages.warn("{unwritten}") }

    exit_code: u8 = match e {
      // After a signal, a failure only says that some wait was cut short.
      _ if tasks.is_canceled() => 1
      NotRecorded(_) if recorder.failure is not none => 1
      Unfair(:too_few_turns(needed)) => messages.report(2, options.lack_of_turns(needed))
      Unfair(:too_few_questions) => messages.report(2, options.lack_of_questions())
      Unfair(:inconclusive) | NotVerified(_) =>
        messages.report(1, "no case was opened, as its evidence didn't show up in /proc")
      Disturbed(disturbed) => messages.report(
        1,
        "the evidence on {disturbed.question.name} has changed, so the case is void",
      )
      Died(died) => messages.report(1, "the {died.name} has died, so the case is void")
      Unreadable(unreadable) => messages.report(
        1,
        "can't understand /proc/{unreadable.pid}/{unreadable.file}. Linux 5.14 or later is needed",
      )
      else => messages.report(1, "{e}")
    }

    recorder.salvage()
    return exit_code
  }

  0
}

pub fn main() -> u8 {
  if Env.args() is ["--helper"] {
    helper.run() catch e { return io.report(1, "helper: {e}") }
    return 0
  }

  arguments = cli.read<Arguments>(messages.program) catch e { return cli.report(e) }
  if arguments.marks is some(folder) { return marks.print(folder.path()) }

  destination = arguments.destination()
  if destination is some(place) {
    place.check() catch e {
      return messages.report(2, "--record needs a folder that can be written: {e}")
    }
  }

  (exit_code, received) = sockets.until_signal(
    [:int, :term, :hup, :quit],
    30s,
    () => play_and_report(arguments.options, destination),
  )
  if received is some(signal) { Signals.exit_with_signal(signal) }
  exit_code
}
