// Works out a whole page, from the top down.
import ./formula { Mark }
import ./outcome { Outcome }
import ./phrases
import ./tokens

pub data Line { text: Text, marks: List<Mark>, outcome: Outcome }

// What the margin says beside this line.
pub fn Line.margin(self) -> Text {
  match @outcome {
    :prose => ""
    :answer(quantity) => quantity.shown()
    :error(problem) => "error: {problem.message()}"
  }
}

pub type Sheet { pub readonly lines: List<Line> = [] }

pub fn Sheet.of(page: Str) -> Sheet {
  var sheet = Sheet {}
  for text in page.split('\n') { sheet.add_line(text) }
  sheet
}

fn Sheet.add_line(edit self, text: Str) {
  parsed = formula.parse(text, phrases.read(tokens.split(text)))
  @lines.push(Line { text, marks: parsed.marks, outcome: outcome.evaluate(parsed) })
}
