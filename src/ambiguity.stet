// A phrase that would be arithmetic is sometimes just part of the sentence, as what's around it
// shows. This turns those into prose, a pass at a time.
part less, previous

import ./phrases { Operand, Operator, Phrase, leads_to_value }
import ./tokens
import ./wording {
  is_deduction_phrase, is_everyday_word, is_joined_to_last, is_joined_to_next, is_joiner_phrase,
  starts_list_item,
}

// Each pass goes by the neighbors that earlier ones have left, so their order matters.
// `is_deducted` says that one of the line's labels began with "less" or "minus".
pub fn resolve(line: Str, edit phrases: [Phrase], is_deducted: Bool) {
  // Punctuation comes first, since the later passes take any that's left for an operator.
  demote_joiners(line, edit phrases)
  read_punctuation(line, edit phrases)

  // The "x" in `12/box x 3` has no value before it, but has to be refused before it's skipped.
  refuse_lost_factors(line, edit phrases)
  demote_unknown_x(line, edit phrases)

  // Only now can "total" be seen to be next to a value, as in `total – $20`. As prose it can strand
  // a dash before it or a unit after it, as in `$20 total %`.
  demote_totals(edit phrases)
  demote_dashes(line, edit phrases)
  demote_strays(line, edit phrases)

  // What "less" does depends on which value is the first, and on what's prose before that.
  if starts_list_item(line, phrases) { phrases[0].meaning = :prose }
  read_deductions(line, edit phrases, is_deducted)
}

// These all ask whether there's a value beside or inside some marks.
fn read_punctuation(line: Str, edit phrases: [Phrase]) {
  demote_asides(edit phrases)
  demote_dashes(line, edit phrases)
  read_slashes_as_per(line, edit phrases)
}

// As in `well-known` or `and/or`.
fn demote_joiners(line: Str, edit phrases: [Phrase]) {
  for at in 1..phrases.size {
    if is_joiner_phrase(line, phrases, at) { phrases[at].meaning = :prose }
  }
}

// An en dash is a minus in `Refund –$20`, but not in `Gate – $120` or `Latch–$5`.
fn demote_dashes(line: Str, edit phrases: [Phrase]) {
  for at in 0..phrases.size {
    (start, end) = (phrases[at].start, phrases[at].end)
    if line[start..end] != "–" { continue }
    touches_value = phrases.get(at + 1) is some(next)
      and next.start == end
      and next.meaning is :operand(_) | :open
    if not (touches_value and may_come_before_sign(line[..start])) { phrases[at].meaning = :prose }
  }
}

fn may_come_before_sign(text: Str) -> Bool {
  last = text.last_bytes(4).char_list().last() else return true
  last == '(' or tokens.is_space(last)
}

// As in `$80/night` and `20 kg/bag`.
fn read_slashes_as_per(line: Str, edit phrases: [Phrase]) {
  for at in 2..phrases.size {
    (amount, slash, item) = (phrases[at - 2], phrases[at - 1], phrases[at])
    is_per = (amount.has_currency or amount.is_measurement)
      and slash.text(line) == "/"
      and slash.touches(item)
      and item.meaning.is_prose()
      and item.is_word(line)
    if is_per {
      phrases[at - 1] = Phrase {
        ..slash,
        meaning: :connective(:divide),
        begins_priced_item: amount.has_currency,
      }
    }
  }
}

// In `$80 / night x 3`, the division would skip the "x" and take the 3.
fn refuse_lost_factors(line: Str, edit phrases: [Phrase]) {
  var division: Size? = none
  for at in 0..phrases.size {
    match phrases[at].meaning {
      :operator(:divide) => division = at
      :connective(:multiply) if division is some(slash) and slash + 1 < at => {
        written = phrases[slash].text(line)
        phrases[slash].meaning = :refused(:nothing_after(written))
      }
      :prose | :filler | :connective(_) | :suffix(_) => {}
      else => division = none
    }
  }
}

// With no value before it, "x" is a name that isn't defined, so `x - 3` isn't -3.
fn demote_unknown_x(line: Str, edit phrases: [Phrase]) {
  var has_value = false
  for edit phrase in phrases {
    match phrase.meaning {
      :operand(_) | :close => has_value = true
      :operator(_) | :open => has_value = false
      :connective(_) if not has_value and phrase.text(line) is "x" | "X" => phrase.meaning = :prose
      else => {}
    }
  }
}

// Next to another value, "total" only describes it, as in `$40 in total` or `a total of $40`.
fn demote_totals(edit phrases: [Phrase]) {
  var used = List<Size>(), has_value = false
  for at, phrase in phrases {
    match phrase.meaning {
      :operand(_) | :close => has_value = true
      :operator(_) | :open => has_value = false
      :suffix(_) if not has_value => continue  // It's skipped, as in `in dollars, the total`.
      else => {}
    }

    if not phrase.meaning.is_prose() and phrase.meaning is not :connective(:of) { used.push(at) }
  }

  for place, at in used {
    if phrases[at].meaning is not :operand(:total(_)) { continue }
    follows_value = place > 0
      and phrases[used[place - 1]].meaning is :operand(_) | :suffix(_) | :close
      and not follows_of(phrases, at)
    precedes_value = used.get(place + 1) is some(next)
      and phrases[next].meaning is :operand(:number(_) | :name(_) | :previous(_, _))
    if follows_value or precedes_value { phrases[at].meaning = :prose }
  }
}

// As in `10% of the total`.
fn follows_of(phrases: [Phrase], at: Size) -> Bool {
  phrases[..at].last_where(phrase => phrase.meaning is not :filler)?.meaning
    is some(:connective(:of))
}

// Parentheses with no value in them, as in `(nuts + bolts)`. A suffix in them still counts, as in
// `(rounded up)`.
fn demote_asides(edit phrases: [Phrase]) {
  // The parentheses and operators since the first open parenthesis that has no value after it.
  var held = List<Size>()
  for at in 0..phrases.size {
    match phrases[at].meaning {
      :operand(_) => held.clear()
      :open => held.push(at)
      :operator(_) | :connective(:subtract) if not held.is_empty() => held.push(at)
      :close if not held.is_empty() => {
        phrases[at].meaning = :prose
        while held.pop() is some(inside) {
          if replace(edit phrases[inside].meaning, :prose) is :open { break }
        }
      }
      else => {}
    }
  }
}

// A unit or a power belongs to what's straight before it, so after prose it's prose too, as in
// `$120 (VAT % unknown)`. But an aside may come between a number and its unit.
fn demote_strays(line: Str, edit phrases: [Phrase]) {
  var last_used: Size = 0
  for at in 1..phrases.size {
    is_stray = phrases[at].meaning is :suffix(:attach(_) | :raise(_))
      and phrases[at - 1].meaning is :prose | :filler | :connective(_)
      and not is_number_and_aside(line, phrases[last_used..at])
    if is_stray { phrases[at].meaning = :prose }
    if not phrases[at].meaning.is_prose() { last_used = at }
  }
}

// As in `3 (or so)`.
fn is_number_and_aside(line: Str, phrases: [Phrase]) -> Bool {
  [first, second, ..] = phrases else return false
  is_plain_number = match first.meaning {
    :operand(:number(number)) => number.units.is_plain()
    :operand(:name(_)) => first.has_named_number
    else => false
  }

  is_plain_number and line[second.start] == '(' and line[phrases[phrases.size - 1].start] == ')'
}
