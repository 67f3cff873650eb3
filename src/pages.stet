// The text that the student reads.
import ./casefile { Case }
import ./layout { columns, paragraph }
import ./mystery { suspect_count }
import ./story
import ./survey { Survey }

fn lineup(seen: Survey) -> Text {
  var rows: List<List<Text>> = [["NAME", "PID"]]
  for position, reading in seen {
    part = if position < suspect_count { "suspect" } else { "the victim, and not a suspect" }
    rows.push([reading.name, "{reading.pid}", part])
  }

  columns(rows, [:left, :right])
}

pub fn briefing(case: Case, seen: Survey) -> Text {
  told = story.of(case.fault)
  [
    "THE PROCESS DETECTIVE: {told.title}\n",
    paragraph(told.complaint),
    "These are real processes, running on this machine now. One is the culprit.\n",
    lineup(seen),
  ].join("\n")
}

pub fn help(case: Case) -> Text {
  questions: List<List<Text>> = case.questions().map(question => [question.name, question.wording])
  free_commands: List<List<Text>> = [
    ["accuse NAME 1 2", "End the case, citing observations by their numbers."],
    ["notes", "Read your observations again."],
    ["case", "Read the complaint again."],
    ["help", "List these commands."],
    ["quit", "Give up."],
  ]

  [
    "Each question costs a turn, so choose the ones that bear on the complaint.\n",
    columns(questions),
    "These are free.\n",
    columns(free_commands),
    "For full credit, the observations that you cite must rule out everyone else.\n",
  ].join("\n")
}

pub fn prompt(case: Case) -> Text { "[{case.turns_left().with_noun("turn", "turns")} left] > " }

pub fn notes(answers: [Text]) -> Text {
  if answers.is_empty() { "You haven't observed anything yet.\n" } else { answers.join("\n") }
}
