// What the student is told about each fault.
import ./casefile { Case }
import ./mystery { Fault, Observation, Question, Suspect }

pub data Story {
  title: Str,
  complaint: Str,  // story.tests says which of its words give each fact.
  lesson: Str,     // Told once the case is over.
}

pub fn of(fault: Fault) -> Story {
  match fault {
    :report => Story {
      title: "The report never finishes",
      complaint: """
        "The report reads report.pipe, and can't finish until every writer has closed it. I don't
        mind waiting for a writer that's still sending, or still computing what to send. But
        somebody has the writing end open and is doing neither."
        """,
      lesson: """
        A reader sees the end of a pipe only when the last descriptor for its writing end is
        closed, so one forgotten descriptor hangs it forever. Look for those with ls -l
        /proc/PID/fd.
        """,
    }
    :payroll => Story {
      title: "The payroll never starts",
      complaint: """
        "The payroll needs the ledger to itself, so it waits for every lock on it to go. A holder
        that's running, or only asleep, will let go in its own time. But somebody was suspended
        with a lock on the ledger, and never will."
        """,
      lesson: """
        A process that's stopped, as by Ctrl-Z, keeps all of its locks and can't release them.
        Find the holders in /proc/locks, and look for state T in ps.
        """,
    }
    :memory => Story {
      title: "Memory keeps draining away",
      complaint: """
        "There's less free memory each time I look. A big process doesn't worry me, and nor does
        one that grows because it's loading data. But somebody keeps growing without taking
        anything in."
        """,
      lesson: """
        A leak is a trend and not a size, so it takes two measurements to see one. Compare VmRSS
        in /proc/PID/status over time, and ask whether any work explains the growth.
        """,
    }
    :battery => Story {
      title: "The battery is flat by lunchtime",
      complaint: """
        "My laptop is warm all morning. Real work is fine, but real work takes data in or puts
        results out. Somebody is keeping the processor busy and doing neither."
        """,
      lesson: """
        A process that waits by looping burns CPU time and gets nothing done. top shows who is
        busy, and /proc/PID/io shows whether any data is moving.
        """,
    }
    :disk => Story {
      title: "The disk fills up with nothing",
      complaint: """
        "Free space keeps falling, yet no file that I can list is getting any bigger. Somebody
        must still be adding to a file that has lost its name."
        """,
      lesson: """
        Deleting a file removes only its name. Its space stays in use, and can grow, until the
        last descriptor for it is closed. ls -l /proc/PID/fd marks such a file as (deleted).
        """,
    }
    :defunct => Story {
      title: "The dead won't leave the process list",
      complaint: """
        "ps is littered with <defunct> processes. A parent that has been suspended has an excuse,
        since it can't collect its dead children until it's resumed. But somebody has no such
        excuse, and leaves them lying there."
        """,
      lesson: """
        A child that has exited stays a zombie until its parent waits for it. Killing a zombie
        does nothing, so find its parent, with ps -o pid,ppid,stat.
        """,
    }
  }
}

// What each complaint says of its culprit, who shows just these signs. This is written from the
// words above, as a check on the tables in mystery.stet, so it mustn't use them.
spec fn fits_complaint(fault: Fault, signs: [Question]) -> Bool {
  match fault {
    :report => signs.has(:pipes) and not (signs.has(:writes) or signs.has(:cpu))
    :payroll => signs.has(:state) and signs.has(:locks)
    :memory => signs.has(:memory) and not signs.has(:reads)
    :battery => signs.has(:cpu) and not (signs.has(:reads) or signs.has(:writes))
    :disk => signs.has(:writes) and signs.has(:files)
    :defunct => signs.has(:children) and not signs.has(:state)
  }
}

// Beyond the complaint, a student only has to know that a stopped process does no work.
spec fn could_be_culprit(fault: Fault, signs: [Question]) -> Bool {
  is_working = signs.has(:cpu) or signs.has(:memory) or signs.has(:reads) or signs.has(:writes)
  fits_complaint(fault, signs) and not (signs.has(:state) and is_working)
}

// An observation rules a suspect out exactly when no process with that answer could be the culprit.
pub proof fn ruling_out_follows_the_complaint(fault: Fault, noted: Observation, suspect: Suspect) {
  claim noted.rules_out(fault, suspect) == not any signs: List<Question> {
    could_be_culprit(fault, signs) and signs.has(noted.question) == noted.answer[Int(suspect)]
  }

  // If it doesn't, then this process could be.
  least: [Question] = match fault {
    :report => [:pipes]
    :payroll => [:state, :locks]
    :memory => [:memory]
    :battery => [:cpu]
    :disk => [:writes, :files]
    :defunct => [:children]
  }

  example = if noted.answer[Int(suspect)] { least + [noted.question] } else { least }
  prove if not noted.rules_out(fault, suspect) {
    could_be_culprit(fault, example) and example.has(noted.question) == noted.answer[Int(suspect)]
  }
}

// So a student who finds a suspect that fits the complaint is never told that it was someone else.
pub proof fn only_the_culprit_fits_the_complaint(case: Case, suspect: Suspect, signs: [Question]) {
  require every question: Question {
    signs.has(question) == case.evidence[Int(question)][Int(suspect)]
  }

  claim fits_complaint(case.fault, signs) == (suspect == case.culprit)
}
