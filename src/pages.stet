// The text that the student reads.
import ./casefile { Case }
import ./layout { columns, paragraph }
import ./mystery { suspect_count }
import ./story
import ./survey { Survey }

fn lineup(seen: Survey) -> Text {
  var rows: List<List<Text>> = [["NAME", "PID"]]
  for position, reading in seen {
    part = if position < suspect_count { "suspect" } else { "the victim, and not a suspect" }
    rows.push([reading.name, "{reading.pid}", part])
  }

  columns(rows, [:left, :right])
}

pub fn briefing(case: Case, seen: Survey) -> Text {
  told = story.of(case.fault)
  [
    "THE PROCESS DETECTIVE: {told.title}\n",
    paragraph(told.complaint),
    "These are real processes, running on this machine now. One is the culprit.\n",
    lineup(seen),
  ].join("\n")
}
