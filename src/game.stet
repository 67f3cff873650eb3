// Runs a case. `watch` surveys the live processes.
import io
import system
import tasks
import ./answers
import ./casefile { Case, Unfair }
import ./casting { Cast }
import ./commands { Mistake }
import ./grading { Accusation }
import ./layout { paragraph }
import ./mystery { Question }
import ./pages
import ./recorder { Recorder }
import ./survey { Survey }

// A watch can be unlucky, as when it catches a leak starting over, so it's tried this often.
const max_watches = 8

// A claim can't name a parameter's calls, so every watch is made through this.
fn look<E>(watch: fn() -> Survey fails E) -> Survey { watch() }

// The helpers never showed the evidence that was planted.
pub data NotVerified {}

// Opens the case once a survey shows each helper's planted signs, and no others.
pub fn open_case<E>(
  cast: Cast,
  allowance: Size,
  left_out: [Question],
  watch: fn() -> Survey fails E,
) -> (Case, Survey) {
  // The evidence is what the latest watch saw, and that's what was planted.
  claim if succeeds {
    last look returned seen
      and result.1 == seen
      and result.0.evidence == survey.evidence(seen)
      and result.0.evidence == cast.evidence()
  }

  claim if succeeds {
    result.0.fault == cast.fault
      and result.0.culprit == cast.culprit
      and result.0.allowance == allowance
      and result.0.left_out == left_out
      and result.0.notebook.is_empty()
  }

  // A case that fits its allowance is never refused for too few turns.
  claim if fails Unfair(:too_few_turns(_)) { cast.fault.telltales().size > allowance }
  claim if fails Unfair(:too_few_questions) { cast.fault.needs_any(left_out) }

  // It gives up on the helpers only after eight watches, none of which saw what was planted.
  claim look.calls.size <= 8
  claim if fails NotVerified(_) {
    look.calls.size == 8 and every look returned seen { survey.evidence(seen) != cast.evidence() }
  }

  for _ in 0..max_watches {
    seen = look(watch)
    evidence = survey.evidence(seen)
    if evidence == cast.evidence() {
      return (Case.open(cast.fault, cast.culprit, evidence, allowance, left_out), seen)
    }
  }

  fail NotVerified {}
}

// An answer that matters is no longer the one that was verified, so the case can't be graded
// fairly.
pub data Disturbed { question: Question }

// Spends a turn on a fresh look at the processes, and returns the answer's page.
fn ask<E>(edit case: Case, question: Question, watch: fn() -> Survey fails E) -> Text {
  claim if succeeds {
    case.turns_left() == (old case).turns_left() - 1
      and case.notebook.last() is some(noted)
      and noted.question == question
  }

  claim case.continues(old case)
  claim if fails { case == old case }
  claim answers.page.calls.size == if succeeds { 1 } else { 0 }

  // What's graded and what's shown both come from the latest watch.
  claim if succeeds {
    last look returned seen
      and case.notebook.last() == survey.observe(seen, question)
      and answers.page(case.notebook.size, question, seen) returned result
  }

  // A left-out question is refused as that, whatever turns are left, and nothing is looked at.
  claim (fails Mistake(:left_out)) == (old case).left_out.has(question)
  claim if (old case).left_out.has(question) { look never called }

  // Any other is refused only when the turns have run out, or eight watches all disagreed.
  claim (fails Mistake(_)) == ((old case).left_out.has(question) or (old case).turns_left() == 0)
  claim look.calls.size <= 8
  claim if fails Disturbed(_) {
    look.calls.size == 8
      and every look returned seen { not case.agrees_with(survey.observe(seen, question)) }
  }

  if case.left_out.has(question) { fail Mistake.left_out }
  if case.turns_left() == 0 { fail Mistake.no_turns_left }

  for _ in 0..max_watches {
    seen = look(watch)
    observation = survey.observe(seen, question)
    if case.agrees_with(observation) {
      case.spend_turn(observation)
      return answers.page(case.notebook.size, question, seen)
    }
  }

  fail Disturbed { question }
}

// Asks a question, and records what came of it before the student can see that. Returns none
// in place of an answer that couldn't be recorded.
fn ask_on_record<E>(
  edit case: Case,
  question: Question,
  edit recorder: Recorder,
  watch: fn() -> Survey fails E,
) -> Text? {
  claim case.continues(old case)
  claim case.notebook.size == (old case).notebook.size + answers.page.calls.size

  // Only an answer is recorded as a question, and only a look that went wrong as void.
  claim before Recorder.add(_, lines) {
    if ask returned _ {
      lines == [:ask(question)]
    } else {
      lines is [:void(some(_))] and look called
    }
  }

  page = ask(edit case, question, watch) catch e {
    // A helper that's dying can spoil a look in many ways, and they all void the case. A signal
    // mustn't, or Ctrl-C would buy another first attempt.
    if e is not Mistake(_) and not tasks.is_canceled() { recorder.void() }

    fail e
  }

  if recorder.ask(question) { page } else { none }
}

fn show(page: Str) { io.write_stdout("{page}\n") }

pub type Outcome =
  | ended(Accusation?)  // There's no accusation if the student quit, or the input ended.
  | unrecorded          // A question couldn't be put on record, so the case can't go on.

// Takes commands until the case is over.
pub fn investigate<E>(
  edit case: Case,
  briefing: Str,
  edit recorder: Recorder,
  watch: fn() -> Survey fails E,
) -> Outcome {
  claim if succeeds and result is :ended(some(accusation)) {
    accusation.cites_only_what_was_seen(case)
  }

  // The accusation is the one that was just typed, with the same name and the same citations.
  claim if succeeds and result is :ended(some(accusation)) {
    last commands.parse returned typed and typed == :accuse(accusation)
  }

  // Whatever is typed, all that changes is that each answer adds one observation.
  claim case.continues(old case)
  claim case.notebook.size == (old case).notebook.size + answers.page.calls.size
  claim answers.page.calls.size <= (old case).allowance - (old case).notebook.size

  // A turn is only spent on the question that was just typed.
  claim before ask(_, question, _) {
    last commands.parse returned typed and typed == :ask(question)
  }

  // Whatever is typed, a left-out question gets no answer, and no line in the record.
  claim before answers.page(_, question, _) { not (old case).left_out.has(question) }
  claim before Recorder.add(_, lines) {
    every question in (old case).left_out { not lines.has(:ask(question)) }
  }

  // Nothing is printed while an answer is missing from the record, and none is recorded twice.
  claim before io.write_stdout(_) {
    Recorder.add.calls.size == answers.page.calls.size and Recorder.add never failed
  }

  // A write that fails stops the game, and is kept for the student to be told of.
  claim if succeeds { (result is :ended(_)) == (Recorder.add never failed) }
  claim every Recorder.add failed unwritten { recorder.has_kept(unwritten) }

  var notes = List<Text>()
  show(briefing)
  show(pages.help(case))
  loop {
    invariant case.notebook.size == (old case).notebook.size + answers.page.calls.size

    io.write_stdout(pages.prompt(case))
    line = io.read_stdin_line(system.no_limit)
    show("")
    entered = line else return :ended(none)

    {
      match commands.parse(entered.utf8_lossy()) {
        :ask(question) => {
          page = ask_on_record(edit case, question, edit recorder, watch) else return :unrecorded
          show(page)
          notes.push(page)
        }
        :accuse(accusation) => {
          if accusation.cites_only_what_was_seen(case) { return :ended(accusation) }
          fail Mistake.not_observed
        }
        :notes => show(pages.notes(notes))
        :briefing => show(briefing)
        :help => show(pages.help(case))
        :quit => return :ended(none)
        :blank => {}
      }
    } catch Mistake(mistake) {
      show(paragraph(mistake.advice))
    }
  }
}
