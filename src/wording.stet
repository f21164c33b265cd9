// The questions about words that several stages of reading a line ask.
//
// Labels, names and a rounding's step are read from tokens, before it's known which words are
// values. The arithmetic is read from phrases, once that's known. So a question can have a form for
// each, and the second form's comment says how it differs.
import unicode
import ./phrases { Phrase }
import ./tokens { Token }

// Before a name it's always a list marker, as in `-gate = $5`.
pub fn is_bullet(text: Str) -> Bool { text is "-" | "*" | "•" }

// In arithmetic it could be a sign, so it has to begin the line and have a space after it.
// `- 3 posts` is an item in a list, as in Markdown, while `-3` is a negative number.
pub fn starts_list_item(line: Str, phrases: [Phrase]) -> Bool {
  [first, second, ..] = phrases else return false
  is_bullet(first.text(line)) and line[..first.start].is_blank() and first.end < second.start
}

// As in `less $20` and `Minus deposit`, but not `less than $20`.
fn asks_to_deduct(word: Str, next: Str) -> Bool {
  (word.equals_no_case_ascii("less") or word.equals_no_case_ascii("minus"))
    and not next.equals_no_case_ascii("than")
}

// Whether it asks to take something off, and isn't the start of a longer word such as `less-known`.
pub fn is_deduction_token(tokens: [Token], at: Size) -> Bool {
  [word, next, ..] = tokens[at..] else return false
  asks_to_deduct(word.text, next.text) and not is_joiner_token(tokens, at + 1)
}

// The same, except that a name wins, as it does after `less = 5`.
pub fn is_deduction_phrase(line: Str, phrases: [Phrase], at: Size) -> Bool {
  [word, next, ..] = phrases[at..] else return false
  word.meaning is not :operand(_)
    and asks_to_deduct(word.text(line), next.text(line))
    and not is_joined_to_next(line, phrases, at)
}

fn can_join(text: Str) -> Bool { text is "-" | "/" }

// Whether it's a hyphen or a slash that joins a word to what's before it, as in `well-known`,
// `and/or` and `15-minute`.
pub fn is_joiner_token(tokens: [Token], at: Size) -> Bool {
  touches_both_sides(tokens, at) and can_join(tokens[at].text) and tokens[at + 1].kind is :word
}

// In arithmetic it could be a minus or a division, as in `length-gap`, so there has to be an
// everyday word on each side.
pub fn is_joiner_phrase(line: Str, phrases: [Phrase], at: Size) -> Bool {
  if not (0 < at < phrases.size - 1) { return false }
  (before, joiner, after) = (phrases[at - 1], phrases[at], phrases[at + 1])
  can_join(joiner.text(line))
    and before.touches(joiner)
    and joiner.touches(after)
    and is_everyday_word(line, before)
    and is_everyday_word(line, after)
}

// Once the joiners have been made prose, this only has to look for one. It's true of the "off" in
// `off-peak`.
pub fn is_joined_to_next(line: Str, phrases: [Phrase], at: Size) -> Bool {
  phrases.get(at + 1) is some(next) and phrases[at].touches(next) and is_skipped_joiner(line, next)
}

// This is true of the "off" in `write-off`.
pub fn is_joined_to_last(line: Str, phrases: [Phrase], at: Size) -> Bool {
  at > 0 and phrases[at - 1].touches(phrases[at]) and is_skipped_joiner(line, phrases[at - 1])
}

fn is_skipped_joiner(line: Str, phrase: Phrase) -> Bool {
  phrase.meaning is :prose and can_join(phrase.text(line))
}

// A word that's prose, or that's arithmetic only between two values, as "and" is.
pub fn is_everyday_word(line: Str, phrase: Phrase) -> Bool {
  phrase.meaning is :prose | :filler | :connective(_)
    and unicode.is_letter((line.decode_char(phrase.start) else panic("a phrase isn't empty")).0)
}

pub fn touches_both_sides(tokens: [Token], at: Size) -> Bool {
  0 < at < tokens.size - 1
    and tokens[at - 1].end == tokens[at].start
    and tokens[at].end == tokens[at + 1].start
}
