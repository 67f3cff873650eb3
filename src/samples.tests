// A case that's written out by hand, for the tests to share.
import ./casefile { Case, Evidence }
import ./mystery { Answer, Observation, Question, Suspect }

pub fn shown_by(suspects: [Suspect]) -> Answer {
  var answer = [false; 6]
  for suspect in suspects { answer[Int(suspect)] = true }
  answer
}

// The courier hangs the report. The archiver is still sending, and the backup is still computing.
pub fn report_evidence() -> Evidence {
  var evidence = [shown_by([]); 9]
  evidence[Int(Question.pipes)] = shown_by([:archiver, :backup, :courier])
  evidence[Int(Question.writes)] = shown_by([:archiver, :digest])
  evidence[Int(Question.cpu)] = shown_by([:backup])
  evidence[Int(Question.reads)] = shown_by([:backup, :exporter])
  evidence[Int(Question.memory)] = shown_by([:exporter])
  evidence
}

pub fn seen(question: Question) -> Observation {
  Observation { question, answer: report_evidence()[Int(question)] }
}

// Returns that case, with five turns, after these questions have been asked.
pub fn report_case(asked: [Question]) -> Case {
  var case = Case.open(:report, :courier, report_evidence(), 5) catch _ { panic("it's fair") }
  for question in asked { case.record(seen(question)) }
  case
}
