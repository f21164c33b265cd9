// Works out a whole page, from the top down.
import ./formula { Mark }
import ./outcome { Outcome }
import ./outline { outline }
import ./phrases
import ./punctuation
import ./tokens

pub data Line { text: Text, marks: List<Mark>, outcome: Outcome }

// What the margin says beside this line.
pub fn Line.margin(self) -> Text {
  match @outcome {
    :prose => ""
    :answer(quantity) => quantity.shown()
    :error(problem) => "error: {problem.message()}"
  }
}

pub type Sheet { pub readonly lines: List<Line> = [] }

pub fn Sheet.of(page: Str) -> Sheet {
  var sheet = Sheet {}
  for text in page.split('\n') { sheet.add_line(text) }
  sheet
}

fn Sheet.add_line(edit self, text: Str) {
  all_tokens = tokens.split(text)
  :statement(body) =
    outline(all_tokens) else return @lines.push(Line { text, marks: [], outcome: :prose })

  var found = phrases.read(all_tokens[body..])
  punctuation.demote(text, edit found)
  parsed = formula.parse(text, found)
  @lines.push(Line { text, marks: parsed.marks, outcome: outcome.evaluate(parsed) })
}
