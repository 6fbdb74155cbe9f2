// Reads a report's errors back from the words that are printed.
import ./helpers { sections_for }

// One error. Its handler is given by its position in the file.
pub data Paragraph { text: Text, handler: Size }

// Returns the errors that are printed for a file.
pub fn printed_for(file: Str) -> List<Paragraph> {
  var paragraphs = List<Paragraph>()
  for handler, section in sections_for(file) {
    // The verdict comes before the first error.
    for text in section.split_text("\n\n").list()[1..] {
      paragraphs.push(Paragraph { text: text.trim_end(), handler })
    }
  }

  paragraphs
}

// Returns the line of the call or the decision that the error is about.
pub fn Paragraph.line(self) -> Int {
  @text.split(':').get(1)?.to_int() else panic("no place in:\n{@text}")
}

// Returns what follows each use of a label, such as "fix".
pub fn Paragraph.details(self, label: Str) -> List<Text> {
  @text.lines().filter_map(line => "{(try line.strip_prefix("  {label}:")).trim()}")
}

pub fn Paragraph.detail(self, label: Str) -> Text? { @details(label).first() }

// Returns the first line number that a detail names.
pub fn line_named_in(detail: Str) -> Int {
  word = detail.cut_text(" line ").1?.cut(' ').0
  word?.trim_suffix(",").to_int() else panic("no line in: {detail}")
}
