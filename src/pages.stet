// The text that the student reads.
import unicode
import unicode/wrapping
import ./casefile { Case }
import ./mystery { suspect_count }
import ./story
import ./survey { Survey }

const page_width = 78

// Wraps prose to the page, whatever lines it was written in.
fn paragraph(prose: Str) -> Text {
  rows = wrapping.at_spaces(prose.replace("\n", " "), F64(page_width), word => F64(word.size))
  rows.join("\n") + "\n"
}

fn indent(block: Str) -> Text { block.lines().map(line => "  {line}\n").join("") }

fn columns(rows: [List<Text>], alignments: [unicode.Align] = []) -> Text {
  indent(unicode.format_table(rows, alignments))
}

fn lineup(seen: Survey) -> Text {
  var rows: List<List<Text>> = [["NAME", "PID"]]
  for position, reading in seen {
    part = if position < suspect_count { "suspect" } else { "the victim, and not a suspect" }
    rows.push([reading.name, "{reading.pid}", part])
  }

  columns(rows, [:left, :right])
}

pub fn briefing(case: Case, seen: Survey) -> Text {
  told = story.of(case.fault)
  [
    "THE PROCESS DETECTIVE: {told.title}\n",
    paragraph(told.complaint),
    "These are real processes, running on this machine now. One is the culprit.\n",
    lineup(seen),
  ].join("\n")
}
