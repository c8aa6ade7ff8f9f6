// What the list of requests and the rules have in common: one entry on each line.

pub data Line { number: Int, text: Str }

pub data Mistake { line: Int, message: Text }

// Leaves out blank lines and comments, which begin with #.
pub fn entries(text: Str) -> List<Line> {
  var lines = List<Line>()
  for index, line in text.trim_prefix("\u{feff}").lines() {
    trimmed = line.trim()
    if trimmed.is_empty() or trimmed.starts_with("#") { continue }
    lines.push(Line { number: index + 1, text: trimmed })
  }

  lines
}

pub fn Line.mistake(self, message: Str) -> Mistake { Mistake { line: @number, message } }
