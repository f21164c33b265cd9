// Works out a whole page, from the top down.
import unicode
import ./adjustment { Adjusted, Adjustment }
import ./ambiguity { Previous }
import ./basis { Treatment }
import ./block { Block }
import ./contribution { Contribution, part_of }
import ./evaluation { Context, Evaluation, Totals, evaluate }
import ./follow_on { FollowOn }
import ./formula { Formula }
import ./grand_total { GrandTotal }
import ./line { Effect, Line, texts }
import ./names { Names, name_of }
import ./origin { Origin, indirect_reach }
import ./outline { outline }
import ./source { Source, as_typed, words_of }
import ./tokens

// Nothing is carried over from one version of the page to the next, so no answer can be stale.
pub fn work_out(page: Str) -> List<Line> {
  claim texts(result) == page.parts('\n')

  var sheet = Sheet {}
  for text in page.split('\n') {
    invariant texts(sheet.lines) + _rest.remaining() == page.parts('\n')

    sheet.add_line(text)
  }

  sheet.lines
}

// The page so far. `latest` is the last line that has an answer or is broken.
type Sheet {
  lines: List<Line> = [],
  names: Names = Names.new(),
  block: Block = Block.new(),
  grand_total: GrandTotal = GrandTotal.new(),
  latest: Size? = none,
}
  claim @block.follows(@lines)
  claim @grand_total.follows(@lines)
  claim @latest == @lines.find_last_where(line => line.outcome is not :prose)

spec fn Sheet.has_one_more_line(self, before: Sheet, text: Str) -> Bool {
  @lines.last() is some(line) and line.text == text and @lines == before.lines + [line]
}

fn Sheet.add_line(edit self, text: Str) {
  // A definition takes its name even if it's broken, so that no later line uses an earlier value.
  claim if outline(tokens.split(text)) is :definition(name, _, _) {
    @names.meanings == (old @names.meanings).with_entry(name_of(words_of(name)), old @lines.size)
  } else {
    @names.meanings == old @names.meanings
  }

  claim @has_one_more_line(old self, text)
  claim @lines.last() is some(line)
    and (line.effect is :heading) == (outline(tokens.split(text)) is :heading)

  line_tokens = tokens.split(text)
  source = Source { text, tokens: line_tokens, names: @names, above: @lines, previous: @previous() }
  match outline(line_tokens) {
    :heading => @push(Line { text, marks: [], outcome: :prose, effect: :heading })
    :statement(starts) => {
      parsed = source.statement(starts)
      if @block.tally.may_have_money() and source.as_adjustment(starts, parsed) is some(found) {
        @add_adjustment(text, found)
      } else {
        @add_parsed(text, parsed)
      }
    }
    :definition(name, equals, start) => {
      parsed = source.definition(name, equals, start)
      @add_parsed(text, parsed, as_typed(text, name))
      @names.define(words_of(name), @lines.size - 1)
    }
  }
}

fn Sheet.totals_for(edit self, parsed: Formula) -> Totals {
  claim result.are_right(parsed, @lines)
  claim @lines == old @lines and identical(@names, old @names)

  var totals = Totals {}
  if parsed.uses(:block) { totals.block = @block.tally.total() }
  if parsed.uses(:cost) { totals.cost = @block.tally.cost() }
  if parsed.uses(:grand) { totals.grand = @grand_total.below(@lines) }
  totals
}

fn Sheet.add_parsed(edit self, text: Str, take parsed: Formula, take name: Text? = none) {
  totals = @totals_for(parsed)
  settled = follow_on.settled(parsed, Context { above: @lines, totals })
  @add_formula(text, settled, totals, name)
}

fn Sheet.add_formula(edit self, text: Str, take parsed: Formula, totals: Totals, take name: Text?) {
  proved require totals.are_right(parsed, @lines)
  claim @has_one_more_line(old self, text) and identical(@names, old @names)

  // The formula is worked out with the lines above it and their totals.
  spec worked = evaluate(old parsed, Context { above: old @lines, totals })
  spec linked = follow_on.link_of(text, old parsed, worked.outcome, worked.treatment, old @lines)
  claim @lines.last() is some(line) and line.outcome == worked.outcome and match line.effect {
    :heading => false
    :blank => unicode.trim(text).is_empty()
    :entry(treatment) => not unicode.trim(text).is_empty()
      and treatment == match (old parsed).steps {
        _ if not (old parsed).is_subtotal() => if linked is :left_out {
          :left_out
        } else {
          worked.treatment
        }
        [:push(:total(:grand) | :previous(_, some(:grand))), ..] => :carried
        else => :left_out
      }
  }

  claim @lines.last() is some(line)
    and line.cost_change is none
    and line.follow_on.link == linked
    and line.name == old name
    and line.origin.uses_block_total == (old parsed).uses_block_total()
    and line.contribution.part
      == part_of(
        old parsed,
        line.outcome,
        line.effect,
        line.is_named() and not follow_on.replaces_cost(linked, old parsed, old @lines),
        Context { above: old @lines, totals },
      )

  context = Context { above: @lines, totals }
  evaluation = evaluate(parsed, context)
  follow = FollowOn.of(text, parsed, evaluation, context)
  Evaluation { outcome, treatment, skipped } = take evaluation
  effect = effect_of(text, parsed, if follow.link is :left_out { :left_out } else { treatment })
  may_wait = name is not none and not follow_on.replaces_cost(follow.link, parsed, @lines)
  part = part_of(parsed, outcome, effect, may_wait, context)
  parsed.marks.retain(mark => not skipped.has(mark.start))
  @push(Line {
    text,
    contribution: Contribution(part, outcome, indirect_reach(parsed, @lines)),
    origin: Origin.of(parsed, outcome, effect, context),
    marks: parsed.marks,
    outcome,
    name,
    effect,
    follow_on: follow,
  })
}

// A grand total that's broken is still carried, or the tax below it would be on one block alone.
fn effect_of(text: Str, parsed: Formula, treatment: Treatment) -> Effect {
  if unicode.trim(text).is_empty() { return :blank }
  if not parsed.is_subtotal() { return :entry(treatment) }
  :entry(if parsed.uses(:grand) { :carried } else { :left_out })
}

fn Sheet.add_adjustment(edit self, text: Str, found: Adjustment) {
  claim @has_one_more_line(old self, text) and identical(@names, old @names)

  // It shows its share of the total cost, and carries that total forward with the share in it.
  spec adjusted = found.apply(old @block.tally.cost())
  claim @lines.last() is some(line)
    and line.outcome == adjusted.share
    and line.cost_change == adjusted.change
    and (if line.cost_change is some(change) { old @block.tally.cost() == :answer(change.before) })
    and line.follow_on.link is :unused
    and line.contribution.part is :whole
    and line.origin.uses_block_total
    and line.effect == :entry(if adjusted.change is none { :added } else { :carried })

  Adjusted { share, change } = found.apply(@block.tally.cost())
  effect: Effect = :entry(if change is none { :added } else { :carried })
  @push(Line {
    text,
    marks: found.marks,
    contribution: Contribution(:whole, share, found.reach),
    outcome: share,
    effect,
    cost_change: change,
    origin: Origin.of_adjustment(),
  })
}

fn Sheet.push(edit self, take line: Line) {
  claim @lines == old @lines + [old line] and identical(@names, old @names)

  @block.push(line, @lines)
  if line.outcome is not :prose { @latest = @lines.size }
  @lines.push(line)
}

fn Sheet.previous(self) -> Previous {
  // It passes over just the lines with nothing to work out, so never over a broken one.
  claim if result.answer is :previous(line, _) {
    line < @lines.size
      and @lines[line].outcome is not :prose
      and every later in line + 1..@lines.size { @lines[later].outcome is :prose }
  } else {
    result.answer == :invalid(:no_previous) and every line in @lines { line.outcome is :prose }
  }

  has_money = @block.tally.may_have_money()
  line = @latest
    else return Previous { answer: :invalid(:no_previous), may_be_percentage: true, has_money }

  earlier = @lines[line]
  Previous {
    answer: follow_on.operand_for(line, @lines),
    may_be_percentage: earlier.outcome is not :answer(answer) or answer.units.is_percent(),
    has_money,
  }
}
