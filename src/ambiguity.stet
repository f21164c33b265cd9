// A phrase that would be arithmetic is sometimes just part of the sentence, as what's around it
// shows. This turns those into prose, and finds the "less" that begins a deduction.
part previous

import ./phrases { Operand, Operator, Phrase, leads_to_value }
import ./tokens
import ./wording {
  is_deduction_phrase, is_everyday_word, is_joined_to_last, is_joined_to_next, is_joiner_phrase,
  starts_list_item,
}

// `is_deducted` says that one of the line's labels began with such a word.
pub fn resolve(line: Str, edit phrases: [Phrase], is_deducted: Bool) {
  demote_joiners(line, edit phrases)
  demote_asides(edit phrases)
  demote_dashes(line, edit phrases)
  read_slashes_as_per(line, edit phrases)
  refuse_lost_factors(line, edit phrases)
  demote_unknown_x(line, edit phrases)
  demote_totals(edit phrases)
  demote_dashes(line, edit phrases)  // One may have touched a "total" that's now prose.
  demote_strays(line, edit phrases)
  if starts_list_item(line, phrases) { phrases[0].meaning = :prose }

  // This passes over a bullet, a quotation mark or a date.
  first = phrases.find_where(
    phrase => not phrase.meaning.is_prose() or is_everyday_word(line, phrase)
  ) else return
  if is_deducted or is_deduction_phrase(line, phrases, first) {
    find_signs(line, edit phrases[first..])
  } else {
    read_less_as_minus(line, edit phrases)
  }

  if first_minus(phrases) is some(at) and is_deduction_phrase(line, phrases, at) {
    find_signs(line, edit phrases[at..])
  }

  read_less_after_operators(line, edit phrases)
  demote_after_less(line, edit phrases)
}

// Before any value or sign, "less" has nothing to join. Skipping it would make a charge of
// `Kitchen, less deposit $20`, so it's read as "minus" unless it's plainly prose.
fn read_less_as_minus(line: Str, edit phrases: [Phrase]) {
  value = first_value_or_minus(phrases) else return
  for at in 1..value {
    if may_deduct(line, phrases, at) { phrases[at].meaning = :operator(:subtract) }
  }
}

// Nor has it anything to join between an operator and that operator's value. It's a sign in
// `$500 + (less $100)`, unless a minus takes the value off already. Anywhere else, as in
// `$500 plus VAT, less $100`, there's no telling what it comes off.
fn read_less_after_operators(line: Str, edit phrases: [Phrase]) {
  value = phrases.find_where(phrase => phrase.meaning is :operand(_)) else return
  var waiting: Operator? = none, is_taken_off = false, less: Size? = none
  for at in value + 1..phrases.size {
    match phrases[at].meaning {
      :operand(_) => {
        if less is some(sign) and not is_taken_off { phrases[sign].meaning = :operator(:subtract) }
        (waiting, is_taken_off, less) = (none, false, none)
      }
      :connective(_) if waiting is some(operator) => if may_deduct(line, phrases, at) {
        before = phrases[at - 1].meaning
        is_sign = before is :open or before is :operator(_) and leads_to_value(phrases, at)
        if is_sign and operator is :add | :subtract {
          less = at
        } else {
          phrases[at].meaning = :refused(:nothing_before(phrases[at].text(line)))
        }
      }
      :operator(operator) | :connective(operator) if is_operator(phrases, at) => {
        waiting = waiting else operator
        if operator is :subtract { is_taken_off = not is_taken_off }
      }
      else => {}
    }
  }
}

// In `400 less a deposit of 20`, "of" only describes the deposit, so it mustn't multiply.
fn demote_after_less(line: Str, edit phrases: [Phrase]) {
  value = phrases.find_where(phrase => phrase.meaning is :operand(_)) else return
  var follows_less = false
  for at in value + 1..phrases.size {
    match phrases[at].meaning {
      :prose | :filler | :connective(:add | :divide | :off) => {}
      :connective(:of | :multiply) if follows_less => phrases[at].meaning = :prose
      else => follows_less = may_deduct(line, phrases, at)
    }
  }
}

fn may_deduct(line: Str, phrases: [Phrase], at: Size) -> Bool {
  phrases[at].meaning is :connective(:subtract)
    and is_deduction_phrase(line, phrases, at)
    and not only_describes(line, phrases, at)
}

// As in `a less costly gate`, `more or less`, `frame-less`, `oak costs less at $5` and
// `a gate for less, $5`.
fn only_describes(line: Str, phrases: [Phrase], less: Size) -> Bool {
  (before, after) = (phrases[less - 1], phrases[less + 1])
  before.meaning is :filler and after.meaning is :prose
    or before.text(line).equals_no_case_ascii("or")
    or is_joined_to_last(line, phrases, less)
    or after.meaning is :connective(:multiply)
    or after.text(line) is "," | "." | ";"
}

// The first value's first minus, if no prose comes just before it. As a word it leads a deduction
// too, or `(minus 10% off total)` would put the total up.
fn first_minus(phrases: [Phrase]) -> Size? {
  at = try first_value_or_minus(phrases)
  if at > 0 and not phrases[at - 1].meaning.is_prose() { at } else { none }
}

fn first_value_or_minus(phrases: [Phrase]) -> Size? {
  phrases.find_where(phrase => phrase.meaning is :operand(_) | :operator(:subtract))
}

// A deduction's signs are the words that it begins with, and those just before its first value, as
// in `less deposit minus $100`.
fn find_signs(line: Str, edit phrases: [Phrase]) {
  value = phrases.find_where(phrase => phrase.meaning is :operand(_)) else return
  for at in 0..value {
    if not is_deduction_phrase(line, phrases, at) { break }
    phrases[at].meaning = :sign
  }

  for at in reverse 1..value {
    if is_deduction_phrase(line, phrases, at) and not is_joined_to_last(line, phrases, at) {
      phrases[at].meaning = :sign
    } else if phrases[at].meaning is not :filler | :open | :operator(:subtract) {
      break
    }
  }
}

// As in `well-known` or `and/or`.
fn demote_joiners(line: Str, edit phrases: [Phrase]) {
  for at in 1..phrases.size {
    if is_joiner_phrase(line, phrases, at) { phrases[at].meaning = :prose }
  }
}

// An en dash is a minus in `Refund –$20`, but not in `Gate – $120` or `Latch–$5`.
fn demote_dashes(line: Str, edit phrases: [Phrase]) {
  for at in 0..phrases.size {
    (start, end) = (phrases[at].start, phrases[at].end)
    if line[start..end] != "–" { continue }
    touches_value = phrases.get(at + 1) is some(next)
      and next.start == end
      and next.meaning is :operand(_) | :open
    if not (touches_value and may_come_before_sign(line[..start])) { phrases[at].meaning = :prose }
  }
}

fn may_come_before_sign(text: Str) -> Bool {
  last = text.last_bytes(4).char_list().last() else return true
  last == '(' or tokens.is_space(last)
}

// As in `$80/night` and `20 kg/bag`.
fn read_slashes_as_per(line: Str, edit phrases: [Phrase]) {
  for at in 2..phrases.size {
    (amount, slash, item) = (phrases[at - 2], phrases[at - 1], phrases[at])
    is_per = (amount.is_money or amount.is_measurement)
      and slash.text(line) == "/"
      and slash.end == item.start
      and item.meaning.is_prose()
      and item.is_word(line)
    if is_per { phrases[at - 1].meaning = :connective(:divide) }
  }
}

// In `$80 / night x 3`, the division would skip the "x" and take the 3.
fn refuse_lost_factors(line: Str, edit phrases: [Phrase]) {
  var division: Size? = none
  for at in 0..phrases.size {
    match phrases[at].meaning {
      :operator(:divide) => division = at
      :connective(:multiply) if division is some(slash) and slash + 1 < at => {
        written = phrases[slash].text(line)
        phrases[slash].meaning = :refused(:nothing_after(written))
      }
      :prose | :filler | :connective(_) | :suffix(_) => {}
      else => division = none
    }
  }
}

// With no value before it, "x" is a name that isn't defined, so `x - 3` isn't -3.
fn demote_unknown_x(line: Str, edit phrases: [Phrase]) {
  var has_value = false
  for edit phrase in phrases {
    match phrase.meaning {
      :operand(_) | :close => has_value = true
      :operator(_) | :open => has_value = false
      :connective(_) if not has_value and phrase.text(line) is "x" | "X" => phrase.meaning = :prose
      else => {}
    }
  }
}

// Next to another value, "total" only describes it, as in `$40 in total` or `a total of $40`.
fn demote_totals(edit phrases: [Phrase]) {
  var used = List<Size>(), has_value = false
  for at, phrase in phrases {
    match phrase.meaning {
      :operand(_) | :close => has_value = true
      :operator(_) | :open => has_value = false
      :suffix(_) if not has_value => continue  // It's skipped, as in `in dollars, the total`.
      else => {}
    }

    if not phrase.meaning.is_prose() and phrase.meaning is not :connective(:of) { used.push(at) }
  }

  for place, at in used {
    if phrases[at].meaning is not :operand(:total(_)) { continue }
    follows_value = place > 0
      and phrases[used[place - 1]].meaning is :operand(_) | :suffix(_) | :close
      and not follows_of(phrases, at)
    precedes_value = used.get(place + 1) is some(next)
      and phrases[next].meaning is :operand(:number(_) | :name(_) | :previous(_, _))
    if follows_value or precedes_value { phrases[at].meaning = :prose }
  }
}

// As in `10% of the total`.
fn follows_of(phrases: [Phrase], at: Size) -> Bool {
  phrases[..at].last_where(phrase => phrase.meaning is not :filler)?.meaning
    is some(:connective(:of))
}

// Parentheses with no value in them, as in `(nuts + bolts)`. A suffix in them still counts, as in
// `(rounded up)`.
fn demote_asides(edit phrases: [Phrase]) {
  // The parentheses and operators since the first open parenthesis that has no value after it.
  var held = List<Size>()
  for at in 0..phrases.size {
    match phrases[at].meaning {
      :operand(_) => held.clear()
      :open => held.push(at)
      :operator(_) | :connective(:subtract) if not held.is_empty() => held.push(at)
      :close if not held.is_empty() => {
        phrases[at].meaning = :prose
        while held.pop() is some(inside) {
          if replace(edit phrases[inside].meaning, :prose) is :open { break }
        }
      }
      else => {}
    }
  }
}

// A unit or a power belongs to what's straight before it, so after prose it's prose too, as in
// `$120 (VAT % unknown)`. But an aside may come between a number and its unit.
fn demote_strays(line: Str, edit phrases: [Phrase]) {
  var last_used: Size = 0
  for at in 1..phrases.size {
    is_stray = phrases[at].meaning is :suffix(:attach(_) | :raise(_))
      and phrases[at - 1].meaning is :prose | :filler | :connective(_)
      and not is_number_and_aside(line, phrases[last_used..at])
    if is_stray { phrases[at].meaning = :prose }
    if not phrases[at].meaning.is_prose() { last_used = at }
  }
}

// As in `3 (or so)`.
fn is_number_and_aside(line: Str, phrases: [Phrase]) -> Bool {
  [first, second, ..] = phrases else return false
  is_plain_number = match first.meaning {
    :operand(:number(number)) => number.units.is_plain()
    :operand(:name(_)) => first.has_named_number
    else => false
  }

  is_plain_number and line[second.start] == '(' and line[phrases[phrases.size - 1].start] == ')'
}
