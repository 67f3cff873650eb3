// The text that the student reads.
import unicode/wrapping
import ./mystery { Fault }
import ./story

const page_width = 78

// Wraps prose to the page, whatever lines it was written in.
fn paragraph(prose: Str) -> Text {
  rows = wrapping.at_spaces(prose.replace("\n", " "), F64(page_width), word => F64(word.size))
  rows.join("\n") + "\n"
}

pub fn complaint(fault: Fault) -> Text {
  told = story.of(fault)
  "THE PROCESS DETECTIVE: {told.title}\n\n{paragraph(told.complaint)}"
}
