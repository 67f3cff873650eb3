// Paragraphs and tables for an 80-column terminal.
import unicode
import unicode/wrapping

const page_width = 78

// Wraps prose to the page, whatever lines it was written in.
pub fn paragraph(prose: Str, indent: Size = 0) -> Text {
  width = F64(page_width - indent)
  rows = wrapping.at_spaces(prose.replace("\n", " "), width, word => F64(word.size))
  rows.map(row => "{" ".repeat(indent)}{row}\n").join("")
}

pub fn columns(rows: [List<Text>], alignments: [unicode.Align] = []) -> Text {
  unicode.format_table(rows, alignments).lines().map(line => "  {line}\n").join("")
}
