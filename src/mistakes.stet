// What's wrong with a chair file.

// The line number is none if the file as a whole lacks something.
pub data Mistake { line: Int?, problem: Text }

pub Mistake is Shown {
  fn text(self) -> Text {
    if @line is some(line) { "line {line}: {@problem}" } else { @problem }
  }
}

// The reader adds the line's number, if it's reading a line.
pub fn bad(take problem: Text) -> Mistake { Mistake { line: none, problem } }
