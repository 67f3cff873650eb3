// Works out which signs each process shows, from two snapshots taken a moment apart.
import ./casefile { Evidence }
import ./mystery { Observation, Question, Suspect, question_count, suspect_count }
import ./procfs { Access, LockKind, Snapshot }

pub const watch_time = 1s

// A crowded machine stretches a watch a little. Much longer, and noise would pass for a sign.
pub const max_watch_time = 2s

// Less than these in one watch is noise. A helper at work does several times as much.
pub const min_cpu_ms = 10
pub const min_growth_kib = 10
pub const min_traffic_kib = 4

// A name in the case's folder.
pub data Prop { name: Text, inode: Int, is_pipe: Bool = false }

pub data OpenFile {
  number: Int,
  prop: Prop?,  // None if the file has been deleted.
  access: Access,
  lock: LockKind?,
}

pub fn OpenFile.is_named(self, name: Str) -> Bool { @prop is some(prop) and prop.name == name }
pub fn OpenFile.is_pipe(self) -> Bool { @prop is some(prop) and prop.is_pipe }

// What one process did during a watch.
pub data Reading { name: Text, pid: Int, before: Snapshot, after: Snapshot, files: List<OpenFile> }

const standard_error = 2

// Finds the case's files among a helper's descriptors. An inode number means something only within
// its mount, and the helper's standard error is in the case's folder, so that says which mount.
fn open_files(snapshot: Snapshot, props: [Prop]) -> List<OpenFile> {
  // Only a helper that's exiting has no standard error.
  log = snapshot.descriptors.first_where(each => each.number == standard_error) else return []
  snapshot.descriptors
    .filter(each => each.mount == log.mount and each.inode != log.inode)
    .map(each => OpenFile {
      number: each.number,
      prop: copy props.first_where(prop => prop.inode == each.inode),
      access: each.access,
      lock: each.lock,
    })
}

pub fn Reading.new(
  name: Str,
  pid: Int,
  before: Snapshot,
  after: Snapshot,
  props: [Prop],
) -> Reading {
  Reading { name, pid, before, after, files: open_files(after, props) }
}

pub fn Reading.cpu_ms(self) -> Int { @after.cpu_ms - @before.cpu_ms }
pub fn Reading.growth_kib(self) -> Int { @after.memory_kib - @before.memory_kib }
pub fn Reading.read_kib(self) -> Int { (@after.read_bytes - @before.read_bytes) / 1024 }
pub fn Reading.written_kib(self) -> Int { (@after.written_bytes - @before.written_bytes) / 1024 }

pub fn Reading.shows(self, question: Question) -> Bool {
  match question {
    :pipes => @files.any(file => file.is_named("report.pipe") and file.access != :read_only)
    :locks => @files.any(file => file.is_named("ledger") and file.lock is not none)
    :files => @files.any(file => file.prop is none)
    :state => @after.state == 'T'
    :cpu => @cpu_ms() >= min_cpu_ms
    :memory => @growth_kib() >= min_growth_kib
    :reads => @read_kib() >= min_traffic_kib
    :writes => @written_kib() >= min_traffic_kib
    :children => @after.children.any(child => child.state == 'Z')
  }
}

// The suspects' readings, in the order of `Suspect.all`, and then the victim's if there is one.
pub type Survey = List<Reading> where it.size >= suspect_count

pub fn observe(survey: Survey, question: Question) -> Observation {
  claim result.question == question
  claim every suspect: Suspect {
    result.answer[Int(suspect)] == survey[Int(suspect)].shows(question)
  }

  var answer = [false; suspect_count]
  for position in 0..suspect_count { answer[position] = survey[position].shows(question) }
  Observation { question, answer }
}

pub fn evidence(survey: Survey) -> Evidence {
  claim every question: Question { result[Int(question)] == observe(survey, question).answer }

  var answers = [[false; suspect_count]; question_count]
  for question in Question.all { answers[Int(question)] = observe(survey, question).answer }
  answers
}
