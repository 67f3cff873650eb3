// Lays out the answer to each question. It gives the raw findings, for the student to interpret.
import unicode { Align }
import ./layout { columns, paragraph }
import ./mystery { Question }
import ./survey { OpenFile, Reading, Survey }

table state_name(state: Char) -> Str {
  'R'  => "running"
  'S'  => "asleep"
  'D'  => "waiting for a disk"
  'T'  => "stopped"
  't'  => "held by a debugger"
  'Z'  => "zombie"
  else => "other"
}

fn state_text(state: Char) -> Text { "{state} ({state_name(state)})" }

fn file_name(file: OpenFile) -> Str { file.prop?.name else "(deleted)" }

fn listed(items: [Text]) -> Text {
  if items.is_empty() { "-" } else { items.join(", ") }
}

fn kib(amount: Int) -> Text { "{amount.with_commas()} KiB" }

fn cells(question: Question, reading: Reading) -> List<Text> {
  match question {
    :pipes => {
      pipes = reading.files.filter(file => file.is_pipe())
      [listed(pipes.map(pipe => "{file_name(pipe)} for {pipe.access.wording}"))]
    }
    :locks => [listed(reading.files.filter_map(file => "{file_name(file)} ({try file.lock})"))]
    :files => {
      files = reading.files.filter(file => not file.is_pipe())
      [listed(files.map(file => "{file.number}: {file_name(file)}"))]
    }
    :state => [state_text(reading.after.state)]
    :cpu => ["{reading.cpu_ms()} ms"]
    :memory => {
      plus = if reading.growth_kib() > 0 { "+" } else { "" }
      [
        kib(reading.before.memory_kib),
        kib(reading.after.memory_kib),
        plus + kib(reading.growth_kib()),
      ]
    }
    :reads => [kib(reading.read_kib())]
    :writes => [kib(reading.written_kib())]
    :children => [
      listed(reading.after.children.map(child => "{child.pid} {state_text(child.state)}")),
    ]
  }
}

data Format { headings: List<Text>, alignment: Align = :left, note: Text }

fn format_of(question: Question) -> Format {
  during = "over {survey.watch_time}"
  traffic_noise = "Less than {survey.min_traffic_kib} KiB is noise."
  match question {
    :pipes => Format { headings: ["PIPES"], note: "From the flags in /proc/PID/fdinfo." }
    :locks => Format { headings: ["LOCKS"], note: "From the lock lines in /proc/PID/fdinfo." }
    :files => Format {
      headings: ["DESCRIPTORS"],
      note: "From /proc/PID/fdinfo, leaving out pipes and the standard streams.",
    }
    :state => Format {
      headings: ["STATE"],
      note: "From /proc/PID/stat. A process that works in bursts is usually caught asleep.",
    }
    :cpu => Format {
      headings: ["CPU TIME"],
      alignment: :right,
      note: "From /proc/PID/task/*/schedstat, {during}. Less than {survey.min_cpu_ms} ms is noise.",
    }
    :memory => Format {
      headings: ["BEFORE", "AFTER", "CHANGE"],
      alignment: :right,
      note: "From /proc/PID/smaps_rollup, {during}. Less than {survey.min_growth_kib} KiB is noise.",
    }
    :reads => Format {
      headings: ["READ"],
      alignment: :right,
      note: "From rchar in /proc/PID/io, {during}. {traffic_noise}",
    }
    :writes => Format {
      headings: ["WRITTEN"],
      alignment: :right,
      note: "From wchar in /proc/PID/io, {during}. {traffic_noise}",
    }
    :children => Format {
      headings: ["CHILDREN"],
      note: "From /proc/PID/task/*/children, and each child's stat.",
    }
  }
}

// `number` is what the student cites it by.
pub fn page(number: Int, question: Question, seen: Survey) -> Text {
  format = format_of(question)
  var rows: List<List<Text>> = [["NAME"]]
  rows[0].append(format.headings)
  for reading in seen { rows.push([reading.name] + cells(question, reading)) }

  alignments = [Align.left] + format.headings.map(_ => format.alignment)
  [
    "Observation {number}: {question.wording}\n",
    columns(rows, alignments),
    paragraph(format.note),
  ].join("\n")
}
