// Decides whether each "less" in the arithmetic is a sign, a subtraction, an error or prose.
part of ambiguity

// This goes from the left: what leads the line, then the first value's own sign, then the rest.
fn read_deductions(line: Str, edit phrases: [Phrase], is_deducted: Bool) {
  // This passes over a bullet, a quotation mark or a date.
  first = phrases.find_where(
    phrase => not phrase.meaning.is_prose() or is_everyday_word(line, phrase)
  ) else return
  if is_deducted or is_deduction_phrase(line, phrases, first) {
    find_signs(line, edit phrases[first..])
  } else {
    read_less_as_minus(line, edit phrases)
  }

  if first_minus(phrases) is some(at) and is_deduction_phrase(line, phrases, at) {
    find_signs(line, edit phrases[at..])
  }

  read_less_after_operators(line, edit phrases)
  demote_after_less(line, edit phrases)
}

// Before any value or sign, "less" has nothing to join. Skipping it would make a charge of
// `Kitchen, less deposit $20`, so it's read as "minus" unless it's plainly prose.
fn read_less_as_minus(line: Str, edit phrases: [Phrase]) {
  value = first_value_or_minus(phrases) else return
  for at in 1..value {
    if may_deduct(line, phrases, at) { phrases[at].meaning = :operator(:subtract) }
  }
}

// Nor has it anything to join between an operator and that operator's value. It's a sign in
// `$500 + (less $100)`, unless a minus takes the value off already. Anywhere else, as in
// `$500 plus VAT, less $100`, there's no telling what it comes off.
fn read_less_after_operators(line: Str, edit phrases: [Phrase]) {
  value = phrases.find_where(phrase => phrase.meaning is :operand(_)) else return
  var waiting: Operator? = none, is_taken_off = false, less: Size? = none
  for at in value + 1..phrases.size {
    match phrases[at].meaning {
      :operand(_) => {
        if less is some(sign) and not is_taken_off { phrases[sign].meaning = :operator(:subtract) }
        (waiting, is_taken_off, less) = (none, false, none)
      }
      :connective(_) if waiting is some(operator) => if may_deduct(line, phrases, at) {
        before = phrases[at - 1].meaning
        is_sign = before is :open or before is :operator(_) and leads_to_value(phrases, at)
        if is_sign and operator is :add | :subtract {
          less = at
        } else {
          phrases[at].meaning = :refused(:nothing_before(phrases[at].text(line)))
        }
      }
      :operator(operator) | :connective(operator) if is_operator(phrases, at) => {
        waiting = waiting else operator
        if operator is :subtract { is_taken_off = not is_taken_off }
      }
      else => {}
    }
  }
}

// In `400 less a deposit of 20`, "of" only describes the deposit, so it mustn't multiply.
fn demote_after_less(line: Str, edit phrases: [Phrase]) {
  value = phrases.find_where(phrase => phrase.meaning is :operand(_)) else return
  var follows_less = false
  for at in value + 1..phrases.size {
    match phrases[at].meaning {
      :prose | :filler | :connective(:add | :divide | :off) => {}
      :connective(:of | :multiply) if follows_less => phrases[at].meaning = :prose
      else => follows_less = may_deduct(line, phrases, at)
    }
  }
}

fn may_deduct(line: Str, phrases: [Phrase], at: Size) -> Bool {
  phrases[at].meaning is :connective(:subtract)
    and is_deduction_phrase(line, phrases, at)
    and not only_describes(line, phrases, at)
}

// As in `a less costly gate`, `more or less`, `frame-less`, `oak costs less at $5` and
// `a gate for less, $5`.
fn only_describes(line: Str, phrases: [Phrase], less: Size) -> Bool {
  (before, after) = (phrases[less - 1], phrases[less + 1])
  before.meaning is :filler and after.meaning is :prose
    or before.text(line).equals_no_case_ascii("or")
    or is_joined_to_last(line, phrases, less)
    or after.meaning is :connective(:multiply)
    or after.text(line) is "," | "." | ";"
}

// The first value's first minus, if no prose comes just before it. As a word it leads a deduction
// too, or `(minus 10% off total)` would put the total up.
fn first_minus(phrases: [Phrase]) -> Size? {
  at = try first_value_or_minus(phrases)
  if at > 0 and not phrases[at - 1].meaning.is_prose() { at } else { none }
}

fn first_value_or_minus(phrases: [Phrase]) -> Size? {
  phrases.find_where(phrase => phrase.meaning is :operand(_) | :operator(:subtract))
}

// A deduction's signs are the words that it begins with, and those just before its first value, as
// in `less deposit minus $100`.
fn find_signs(line: Str, edit phrases: [Phrase]) {
  value = phrases.find_where(phrase => phrase.meaning is :operand(_)) else return
  for at in 0..value {
    if not is_deduction_phrase(line, phrases, at) { break }
    phrases[at].meaning = :sign
  }

  for at in reverse 1..value {
    if is_deduction_phrase(line, phrases, at) and not is_joined_to_last(line, phrases, at) {
      phrases[at].meaning = :sign
    } else if phrases[at].meaning is not :filler | :open | :operator(:subtract) {
      break
    }
  }
}
