// One game, from dealing its case to the closing line.
import io
import ./casefile { Case, Unfair }
import ./casting
import ./command_line { Options }
import ./debrief
import ./family { Family }
import ./game
import ./grading
import ./helper
import ./mystery { Fault, Question }
import ./pages
import ./record
import ./recorder { Recorder }

// The game that was dealt.
data Deal {
  fault: Fault,
  seed: Size,
  has_chosen_seed: Bool,
  allowance: Size,
  left_out: List<Question>,
}

// Short enough to write on a blackboard.
const fresh_seeds = 1_000_000

// Takes an open case from its briefing to its debrief.
fn play_out(opened: Case, briefing: Str, seed: Size, edit recorder: Recorder, helpers: Family) {
  // The student's ending is recorded before the debrief, unless the write fails.
  claim before io.write_stdout(_) {
    every game.investigate(_, _, _, _) returned outcome {
      Recorder.add failed _
        or (outcome is :ended(ending)
          and last Recorder.add(_, lines) returned _
          and record.is_ending(lines, ending, seed))
    }
  }

  // A case that's played to its end gets its debrief, whatever else goes wrong.
  claim after game.investigate(case, _, _, _) returned :ended(ending) {
    any debrief.page(graded, accusation) returned page {
      graded == case and accusation == ending and io.write_stdout(page.bytes) called
    }
  }

  claim every Recorder.add failed unwritten { recorder.has_kept(unwritten) }

  var case = copy opened
  :ended(accusation) =
    game.investigate(edit case, briefing, edit recorder, () => helpers.watch()) else return

  recorder.finish(accusation, seed)
  io.write_stdout(debrief.page(case, accusation))
}

fn run_case(deal: Deal, edit recorder: Recorder) {
  claim if fails Unfair(:too_few_turns(_)) { deal.fault.telltales().size > deal.allowance }
  claim if fails Unfair(:too_few_questions) { deal.fault.needs_any(deal.left_out) }

  // What's graded is the student's own accusation, on the case as they left it.
  claim before grading.grade(graded, accusation) {
    any game.investigate(case, _, _, _) returned :ended(ending) {
      graded == case and ending == accusation
    }
  }

  // The seed that's recorded deals the case that's played, so marking can deal it again.
  claim before game.investigate(case, _, _, _) {
    case.culprit == casting.deal(case.fault, deal.seed).culprit
      and case.evidence == casting.deal(case.fault, deal.seed).evidence()
  }

  // The attempt is on record before its complaint is even laid out.
  claim before pages.briefing(case, _) {
    if (old recorder).destination is some(place) {
      any Recorder.add(used, lines) returned _ {
        used.is_on()
          and record.is_heading(
            lines, place.student, case.fault, case.allowance, deal.has_chosen_seed,
          )
      }
    }
  }

  claim before Recorder.add(used, _) { used.is_on() == ((old recorder).destination is not none) }

  // A seed or a suspect is recorded only after the case, as the ending that the student gave it.
  claim before Recorder.add(_, lines) {
    if any line in lines { line is :seed(_) | :accuse(_) | :quit } {
      any game.investigate(_, _, _, _) returned :ended(ending) {
        record.is_ending(lines, ending, deal.seed)
      }
    }
  }

  // So the claims on `play_out` cover every case.
  claim never uses game.investigate except [play_out]

  // Once the complaint is out, the recorder keeps a write that fails, whatever else does.
  claim after pages.briefing returned _ {
    every Recorder.add failed unwritten { recorder.has_kept(unwritten) }
  }

  io.write_stdout("Starting the suspects, and checking the evidence...\n\n")
  cast = casting.deal(deal.fault, deal.seed)
  family.with_helpers(cast, helpers => {
    (opened, seen) = game.open_case(cast, deal.allowance, deal.left_out, () => helpers.watch())
    recorder.begin(opened, deal.has_chosen_seed)
    play_out(opened, pages.briefing(opened, seen), deal.seed, edit recorder, helpers)
  })
}

// A game whose recorder has failed stops early, without failing itself.
pub fn play(options: Options, edit recorder: Recorder) {
  // A student is short of turns only if no case that they could be given fits, and is told at once.
  claim (fails Unfair(:too_few_turns(_))) == every fault: Fault { not options.admit(fault) }
  claim if fails Unfair(:too_few_turns(_)) {
    helper.start never called and io.write_stdout never called
  }

  // They're short of questions only if each case that does fit needs one that's left out.
  claim (fails Unfair(:too_few_questions))
    == ((any fault: Fault { options.admit(fault) })
      and every fault: Fault { not options.can_deal(fault) })
  claim if fails Unfair(:too_few_questions) {
    helper.start never called and io.write_stdout never called
  }

  claim never uses Console except [io.write_stdout]

  // It isn't made to fit by swapping a case that they named, or by changing their turns.
  claim before game.investigate(case, _, _, _) {
    options.admit(case.fault) and if options.turns is some(turns) { case.allowance == turns }
  }

  // The case leaves out just the questions that the options do.
  claim before game.investigate(case, _, _, _) {
    every question: Question { case.left_out.has(question) == options.leave_out(question) }
  }

  // Before the complaint is out, a record says whether its seed was chosen.
  claim before pages.briefing(_, _) {
    if (old recorder).destination is not none {
      any Recorder.add(_, lines) returned _ {
        lines.has(:chosen_seed) == (options.seed is not none)
      }
    }
  }

  seed = options.seed else Random.below(fresh_seeds)
  fault = options.choose_fault(seed)
  deal = Deal {
    fault,
    seed,
    has_chosen_seed: options.seed is not none,
    allowance: options.allowance(fault),
    left_out: options.left_out(),
  }

  run_case(deal, edit recorder)
  if recorder.has_failed() { return }

  io.write_stdout("\nAll the helpers have been stopped.\n")
  io.write_stdout("To play this case again, use {options.replay(fault, seed)}\n")
}
