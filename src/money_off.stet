// Decides what the "off" in `$10 off` does. That depends on the signs all around it, and on a
// label's "less", so it's done once the whole formula is known.
import ./basis { Basis }
import ./evaluation { percentage_in }
import ./formula { Formula, Step }
import ./line { Line }
import ./phrases { Operator }

// Each amount ends up taken off exactly once, or else the formula has a problem.
pub fn resolve(edit parsed: Formula, is_named: Bool, above: [Line]) {
  if parsed.money_off.is_empty() or parsed.problem is not none { return }
  parts = subformulas_of(parsed, above)
  ways = ways_of(parsed.steps, parts)
  is_alone = not is_named and parsed.steps.count(step => step is :push(_)) == 1

  var steps = List<Step>()
  for at, step in parsed.steps {
    steps.push(step)

    // A factor can be negative with no sign written, as a name or `(1 - 3)` can.
    if step is :apply(_) | :discount(_) and parts[at].is_money_off and ways[at] is not :either {
      steps.push(:refuse_negative_saving(ways[at] is :taken_off))
    }

    off = parsed.money_off.get(at) else continue
    if ways[at] is not :added { continue }
    if off.next is :prose {
      parsed.problem = parsed.problem else :might_be_price
    } else if is_alone or off.follows_plus {
      steps.push(:negate(off.word.start))
    } else {
      parsed.problem = parsed.problem else :unclear_discount
    }

    parsed.marks.push(off.word)
  }

  parsed.steps = steps
  parsed.marks.sort_by_int(mark => mark.start)
  parsed.marks.dedup()  // In `$10 off the total`, it's marked already.
}

// The part of a formula that ends at some step.
data Subformula {
  start: Size,
  basis: Basis,
  has_minus: Bool,     // An odd number of its factors' signs are minus.
  is_money_off: Bool,  // It has no price in it, as `2 x $5 off + $3 off` hasn't.
}

fn subformulas_of(parsed: Formula, above: [Line]) -> List<Subformula> {
  var parts = List<Subformula>()
  for at, step in parsed.steps {
    var part = match step {
      :push(operand) => Subformula {
        start: at,
        basis: Basis.of(operand),
        has_minus: operand is :number(amount) and amount.base.is_negative(),  // as `$n` may be
        is_money_off: parsed.money_off.has(at),
      }
      :apply(_) | :discount(_) => {
        (left, operator, right) = operation(step, at, parts)
        parts[left].applied(operator, parts[right])
      }
      else => parts[at - 1].changed(step)
    }

    // `total x n off` carries the total forward only if n is a percentage.
    if step is :discount(_) and part.basis is :adjusted {
      share = parts[at - 1]
      is_sale = share.basis is :independent
        and percentage_in(parsed.steps[share.start..at], above) is not none
      if not is_sale { part.basis = :other }
    }

    parts.push(part)
  }

  parts
}

// The operator of a step that has two values, and the steps where they end. `$120 at 25% off` is
// given as `25% off $120`.
fn operation(step: Step, at: Size, parts: [Subformula]) -> (Size, Operator, Size) {
  (first, second) = (parts[at - 1].start - 1, at - 1)
  if step is :apply(operator) { (first, operator, second) } else { (second, :off, first) }
}

fn Subformula.applied(self, operator: Operator, right: Subformula) -> Subformula {
  (has_minus, is_money_off) = match operator {
    :add | :subtract => (false, @is_money_off and right.is_money_off)
    :multiply | :of => (@has_minus != right.has_minus, @is_money_off or right.is_money_off)
    :divide => (@has_minus != right.has_minus, @is_money_off)
    :power => (@has_minus, @is_money_off)
    :off => (right.has_minus, right.is_money_off)
  }

  basis = @basis.applied(operator, right.basis)
  Subformula { start: min(@start, right.start), basis, has_minus, is_money_off }
}

// After a step that has one value.
fn Subformula.changed(self, step: Step) -> Subformula {
  match step {
    :deduct(_, true) if @basis.treatment is :carried => self
    :negate(_) | :deduct(_, _) => Subformula {
      ..self,
      basis: @basis.negated(),
      has_minus: not @has_minus,
    }
    :finish(suffix) => Subformula { ..self, basis: @basis.finished(suffix) }
    else => self
  }
}

// What the signs around a part do to it. In `$90 - ($20 + $5)` and `$90 - ($20 - $5)`, the $5 is
// taken off either the $90 or the $20.
type Way = added | taken_off | either

table Way.turned(self, by_minus: Bool) -> Way {
  :added     | true => :taken_off
  :taken_off | true => :added
  _          | _    => self
}

// Works inward from the whole formula. A value's own way includes its own sign.
fn ways_of(steps: [Step], parts: [Subformula]) -> List<Way> {
  var ways = List.filled(steps.size, Way.added)
  for at, step in reverse steps {
    (way, part) = (ways[at], parts[at])
    match step {
      :push(_) => ways[at] = way.turned(part.has_minus)
      :apply(_) | :discount(_) => {
        (left, operator, right) = operation(step, at, parts)
        in_sum = if way is :taken_off and not part.is_money_off { Way.either } else { way }

        // Nothing outside a divisor or an exponent takes that off.
        (ways[left], ways[right]) = match operator {
          :add | :subtract => (in_sum, in_sum.turned(operator is :subtract))
          :multiply | :of => (way.turned(parts[right].has_minus), way.turned(parts[left].has_minus))
          :divide => (way.turned(parts[right].has_minus), Way.added)
          :power => (way, Way.added)
          :off => (way, way)
        }
      }
      else => ways[at - 1] = way.turned(part.has_minus != parts[at - 1].has_minus)
    }
  }

  ways
}
