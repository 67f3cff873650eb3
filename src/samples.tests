// A case that's written out by hand, for the tests to share.
import ./casefile { Case, Evidence }
import ./mystery { Answer, Observation, Question, Suspect }
import ./procfs { Child, Snapshot }
import ./survey { OpenFile, Prop, Reading, Survey }

pub fn shown_by(suspects: [Suspect]) -> Answer {
  var answer = [false; 6]
  for suspect in suspects { answer[Int(suspect)] = true }
  answer
}

// The courier hangs the report. The archiver is still sending, and the backup is still computing.
pub fn report_evidence() -> Evidence {
  var evidence = [shown_by([]); 9]
  evidence[Int(Question.pipes)] = shown_by([:archiver, :backup, :courier])
  evidence[Int(Question.writes)] = shown_by([:archiver, :digest])
  evidence[Int(Question.cpu)] = shown_by([:backup])
  evidence[Int(Question.reads)] = shown_by([:backup, :exporter])
  evidence[Int(Question.memory)] = shown_by([:exporter])
  evidence
}

pub fn seen(question: Question) -> Observation {
  Observation { question, answer: report_evidence()[Int(question)] }
}

// Returns that case, with five turns, after these questions have been asked.
pub fn report_case(asked: [Question], left_out: [Question] = []) -> Case {
  var case = Case.open(:report, :courier, report_evidence(), 5, left_out) catch _ {
    panic("it's fair")
  }

  for question in asked { case.spend_turn(seen(question)) }
  case
}

fn reading_with(suspect: Suspect, signs: [Question]) -> Reading {
  before = Snapshot {
    state: 'S',
    cpu_ms: 100,
    memory_kib: 300,
    read_bytes: 0,
    written_bytes: 0,
    descriptors: [],
    children: [],
  }

  var after = before, files = List<OpenFile>()
  pipe = Prop { name: "report.pipe", inode: 1, is_pipe: true }
  ledger = Prop { name: "ledger", inode: 2 }
  for sign in signs {
    match sign {
      :pipes => files.push(OpenFile { number: 6, prop: pipe, access: :write_only, lock: none })
      :locks => files.push(OpenFile { number: 7, prop: ledger, access: :read_write, lock: :shared })
      :files => files.push(OpenFile { number: 8, prop: none, access: :write_only, lock: none })
      :state => after.state = 'T'
      :cpu => after.cpu_ms += 130
      :memory => after.memory_kib += 40
      :reads => after.read_bytes += 40 << 10
      :writes => after.written_bytes += 40 << 10
      :children => after.children.push(Child { pid: 900, state: 'Z' })
    }
  }

  Reading { name: suspect.name, pid: 700 + Int(suspect), before, after, files }
}

// What a watch would see of processes that show this evidence.
pub fn survey_showing(evidence: Evidence) -> Survey {
  Suspect.all.map(suspect => {
    reading_with(suspect, Question.all.filter(question => evidence[Int(question)][Int(suspect)]))
  })
}
