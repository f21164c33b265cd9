// Decides where the word "previous" stands for the last answer. It's read as prose, and any other
// use leaves it so, which keeps the rest of the line as it would be with any unknown word there.
part of ambiguity

// `answer` is what the word stands for. `has_money` is whether a total here may count any.
pub data Previous { answer: Operand, may_be_percentage: Bool, has_money: Bool }

pub fn has_previous(line: Str, phrases: [Phrase]) -> Bool {
  phrases.any(phrase => phrase.meaning is :prose and says_previous(line, phrase))
}

fn says_previous(line: Str, phrase: Phrase) -> Bool {
  phrase.text(line).equals_no_case_ascii("previous")
}

pub fn find_previous(line: Str, edit phrases: [Phrase], previous: Previous) {
  // All that it may do is to read some prose as that answer.
  claim phrases.size == old phrases.size and every at, before in old phrases {
    phrases[at] == before
      or before.meaning is :prose and phrases[at].meaning == :operand(previous.answer)
  }

  trial = with_previous_values(line, phrases, previous)
  for at, edit phrase in phrases {
    if phrase.meaning is :prose and trial[at].meaning is :operand(_) {
      phrase.meaning = :operand(previous.answer)
    }
  }
}

// Its neighbors may be prose or not depending on the word itself. So this supposes that it's a
// value, runs those of `resolve`'s passes that could show otherwise, and sees if it still is one.
// That's done on a copy, since what the passes made of the neighbors is wrong if it isn't.
fn with_previous_values(line: Str, phrases: [Phrase], previous: Previous) -> List<Phrase> {
  var trial = copy phrases

  // Unlike in `resolve`, this comes first, so that in `total previous` it's "total" that's the
  // value.
  demote_totals(edit trial)
  for at in reverse 0..trial.size {
    if trial[at].meaning is :prose
        and says_previous(line, trial[at])
        and stands_apart(line, trial, at) {
      trial[at].meaning = :operand(previous.answer)
    }
  }

  // This waits for the values, since the slash in `previous/previous` divides.
  demote_joiners(line, edit trial)

  // One that turns out to be prose may leave an aside or a dash with no value, as in
  // `$55 (previous + tax) previous`, so look once more.
  for _ in 0..2 {
    read_punctuation(line, edit trial)
    demote_strays(line, edit trial)

    // Of two that are side by side, this order keeps the second.
    demote_by_what_follows(line, phrases, edit trial, previous)
    demote_after_value(phrases, edit trial)
  }

  trial
}

// Unlike in `previous owner`, `previous $80`, `previous %`, `previous-year` and `next/previous`.
fn stands_apart(line: Str, phrases: [Phrase], at: Size) -> Bool {
  if at >= 2
      and is_joiner_phrase(line, phrases, at - 1)
      and not says_previous(line, phrases[at - 2]) {
    return false
  }

  next = phrases.get(at + 1) else return true
  match next.meaning {
    :prose | :filler => not tokens.split(next.text(line))
      .any(token => token.kind is :word | :address or token.is_currency_sign())
    :operand(_) | :suffix(:attach(_)) => false
    else => not is_joiner_phrase(line, phrases, at + 1)
  }
}

// As in `previous, $80` and `previous at the yard`. This goes from the right, since the "and" in
// `previous and previous $80` leads to no value either.
fn demote_by_what_follows(line: Str, phrases: [Phrase], edit trial: [Phrase], previous: Previous) {
  first_value = trial.find_where(phrase => phrase.meaning is :operand(_)) else return
  var precedes_value = false
  for at in reverse 0..trial.size {
    match trial[at].meaning {
      :operand(_) => {
        has_price = previous.has_money or first_value < at
        is_described = is_skipped(line, trial, at + 1, previous.may_be_percentage and has_price)
        if phrases[at].meaning is :prose and (precedes_value or is_described) {
          trial[at].meaning = :prose
        } else {
          precedes_value = true
        }
      }
      :open => precedes_value = true
      :suffix(_) | :refused(_) => precedes_value = false
      else => if is_operator(trial, at) { precedes_value = false }
    }
  }
}

// Whether it's a joining word with nothing to join. The "off" of a discount needs nothing.
fn is_skipped(line: Str, phrases: [Phrase], at: Size, may_be_discount: Bool) -> Bool {
  some(:connective(operator)) = phrases.get(at)?.meaning else return false
  is_discount = operator is :off and may_be_discount and not is_joined_to_next(line, phrases, at)
  not (is_discount or leads_to_value(phrases, at))
}

// As in `$80 previous` and `$80 (same as previous)`.
fn demote_after_value(phrases: [Phrase], edit trial: [Phrase]) {
  var follows_value = false
  for at in 0..trial.size {
    if trial[at].meaning is :operand(_) {
      if follows_value and phrases[at].meaning is :prose { trial[at].meaning = :prose }
      follows_value = true
    } else if is_operator(trial, at) {
      follows_value = false
    }
  }
}

fn is_operator(phrases: [Phrase], at: Size) -> Bool {
  phrases[at].meaning is :operator(_)
    or phrases[at].meaning is :connective(_) and leads_to_value(phrases, at)
}
