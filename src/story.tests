import ./casting
import ./mystery { stated }
import ./pages
import ./samples { survey_showing }

// Some words of a complaint, and what they say of the culprit, as the debrief would put it.
data Passage { words: Text, facts: List<Text> }

fn says(words: Str, facts: [Text] = []) -> Passage { Passage { words, facts: copy facts } }

// Each complaint in full, so that rewording any of it means reading it again for its facts.
fn passages(fault: Fault) -> List<Passage> {
  match fault {
    :report => [
      says("The report reads report.pipe, and can't finish until every writer has closed it."),
      says("I don't mind waiting for a writer that's still sending,", ["isn't writing data"]),
      says("or still computing what to send.", ["isn't using the CPU"]),
      says("But somebody has the writing end open", ["is holding report.pipe open for writing"]),
      says("and is doing neither."),
    ]
    :payroll => [
      says("The payroll needs the ledger to itself, so it waits for every lock on it to go."),
      says("A holder that's running, or only asleep, will let go in its own time."),
      says("But somebody was suspended", ["is stopped"]),
      says("with a lock on the ledger, and never will.", ["is holding a lock on the ledger"]),
    ]
    :memory => [
      says("There's less free memory each time I look."),
      says(
        "A big process doesn't worry me, and nor does one that grows because it's loading data."
      ),
      says("But somebody keeps growing", ["is growing in memory"]),
      says("without taking anything in.", ["isn't reading data"]),
    ]
    :battery => [
      says("My laptop is warm all morning."),
      says("Real work is fine, but real work takes data in or puts results out."),
      says("Somebody is keeping the processor busy", ["is using the CPU"]),
      says("and doing neither.", ["isn't reading data", "isn't writing data"]),
    ]
    :disk => [
      says("Free space keeps falling, yet no file that I can list is getting any bigger."),
      says("Somebody must still be adding", ["is writing data"]),
      says("to a file that has lost its name.", ["is holding a deleted file open"]),
    ]
    :defunct => [
      says("ps is littered with <defunct> processes."),
      says("A parent that has been suspended has an excuse,"),
      says("since it can't collect its dead children until it's resumed."),
      says("But somebody has no such excuse,", ["isn't stopped"]),
      says("and leaves them lying there.", ["is the parent of a zombie"]),
    ]
  }
}

test "the student reads just those passages" {
  fault = each(Fault.all)
  cast = casting.deal(fault, 1)
  case = Case.open(fault, cast.culprit, cast.evidence(), 5)
  briefing = pages.briefing(case, survey_showing(cast.evidence())).replace("\n", " ")
  expect briefing.split('"').get(1) == passages(fault).map(passage => passage.words).join(" ")
}

test "those passages give just the facts that are graded" {
  fault = each(Fault.all)
  graded = Question.all.filter_map(question => {
    verb = if try stated(fault, question) { "is" } else { "isn't" }
    "{verb} {question.sign}"
  })

  expect passages(fault).flat_map(passage => passage.facts).sorted() == graded.sorted()
}
