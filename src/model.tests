// Compares whole pages with a slow, plain model of the rules in README.md and NOTES.md, for the
// lines that `Row` can write. The model shares no code with the pad.
import big { Integer }
import ./helpers { with_marks_in_brackets, without_brackets }
import ./line { Line }
import ./ratio { Ratio }
import ./sheet { work_out }
import ./units { Dimension }

// Each is top / bottom of its dimension's base unit. The _ is where the number goes.
table Measure | text: Str | dimension: Dimension? | top: Int | bottom: Int {
  plain       | "_"       | none                  | 1        | 1
  metres      | "_ m"     | :length               | 1        | 1
  centimetres | "_cm"     | :length               | 1        | 100
  feet        | "_ feet"  | :length               | 3048     | 10_000
  kilograms   | "_ kg"    | :mass                 | 1000     | 1
  dollars     | "$_"      | :dollars              | 1        | 1
  euros       | "_ euros" | :euros                | 1        | 1
  percent     | "_%"      | :share                | 1        | 100
}

table Name | text: Str {
  wall     | "wall"
  wall_top | "wall top"
}

table Prose | text: Str {
  nothing   | ""
  word      | "roughly "
  words     | "sturdy, well-made "
  aside     | "(if dry) "
}

data Literal { tenths: u8, measure: Measure }

table Total | text: Str {
  block     | "total"
  cost      | "total cost"
  grand     | "grand total"
}

type Atom = literal(Literal) | name(Name) | total(Total) | previous

// The last three have a percentage, in tenths.
type Scaling =
  | same
  | times(Literal)
  | over(Literal)
  | share_of(u8)   // 10% of $5
  | share_off(u8)  // 10% off $5
  | at_off(u8)     // $5 at 10% off

// `then_off` is the percentage in `$5 and another 10% off`. `says_off` only applies to an amount of
// money that isn't scaled, as in `$5 off`.
data Term {
  is_subtracted: Bool,
  prose: Prose,
  atom: Atom,
  scaling: Scaling,
  then_off: u8? = none,
  says_off: Bool = false,
}

type Terms = List<Term> where 1 <= it.size <= 3
type Head = bare | named(Name) | less_label | plus_label

table Way | text: Str {
  up      | "rounded up"
  down    | "rounded down"
  nearest | "rounded"
}

type Stride = whole | hundredth | multiple(Literal)
type Target = Measure where it is not :plain
type Ending = nothing | converted(Target) | rounded(Way, Stride)
type Row = blank | heading | note | unfinished(Head) | arithmetic(Head, Terms, Ending)

// `bottom` is positive.
data Fraction { top: Integer, bottom: Integer }

fn Fraction.new(top: Int, bottom: Int = 1) -> Fraction {
  Fraction { top: Integer.from_int(top), bottom: Integer.from_int(bottom) }
}

fn Fraction.plus(self, other: Fraction) -> Fraction {
  top = @top.mul(other.bottom).add(other.top.mul(@bottom))
  bottom = @bottom.mul(other.bottom)
  common = top.magnitude.gcd(bottom.magnitude).to_integer()
  Fraction { top: quotient(top, common), bottom: quotient(bottom, common) }
}

fn quotient(n: Integer, divisor: Integer) -> Integer {
  (n.div_rem_floor(divisor) else panic("`bottom` is positive")).quotient
}

fn Fraction.times(self, other: Fraction) -> Fraction {
  Fraction { top: @top.mul(other.top), bottom: @bottom.mul(other.bottom) }
}

fn Fraction.inverse(self) -> Fraction? {
  if @top.is_zero() { return none }
  Fraction { top: @bottom.mul_int(@top.sign()), bottom: @top.abs() }
}

fn Fraction.rounded(self, way: Way) -> Fraction {
  if @top.negative {
    mirrored: Way = match way {
      :up => :down
      :down => :up
      :nearest => :nearest
    }

    return @times(Fraction(-1)).rounded(mirrored).times(Fraction(-1))
  }

  division = @top.div_rem_floor(@bottom) else panic("`bottom` is positive")
  goes_up = match way {
    :up => not division.remainder.is_zero()
    :down => false
    :nearest => division.remainder.mul_int(2).compare(@bottom) >= 0
  }

  Fraction {
    top: division.quotient.add_int(if goes_up { 1 } else { 0 }),
    bottom: Integer.from_int(1),
  }
}

// `amount` is in base units, and `powers` has one number for each dimension. Only lengths are drawn
// in several units, and `ruler` is the one that this is shown in.
data Value { amount: Fraction, powers: List<Int>, ruler: Measure }
type Result = silent | value(Value) | error | hidden

fn value_of(literal: Literal) -> Value {
  measure = literal.measure
  Value {
    amount: Fraction(literal.tenths * measure.top, 10 * measure.bottom),
    powers: Dimension.all.map(dimension => if measure.dimension == dimension { 1 } else { 0 }),
    ruler: if measure.dimension == :length { measure } else { :metres },
  }
}

// One of the units that it's shown in.
fn Value.unit(self) -> Value {
  var size = Fraction(1)
  for measure in [@ruler, :kilograms, :percent] {
    power = @powers[Int(measure.dimension else panic("these have dimensions"))]
    one = if power > 0 {
      Fraction(measure.top, measure.bottom)
    } else {
      Fraction(measure.bottom, measure.top)
    }

    for _ in 0..power.abs() { size = size.times(one) }
  }

  Value { ..self, amount: size }
}

fn percentage(tenths: u8) -> Literal { Literal { tenths, measure: :percent } }

fn Value.is_like(self, measure: Measure) -> Bool {
  @powers == value_of(Literal { tenths: 0, measure }).powers
}

fn Value.scaled(self, factor: Fraction) -> Value { Value { ..self, amount: @amount.times(factor) } }

fn add(a: Value, b: Value) -> Value? {
  if a.powers != b.powers { return none }
  Value { ..a, amount: a.amount.plus(b.amount) }
}

// On one line, adding a percentage to anything else changes it by that share.
fn change(a: Value, b: Value) -> Value? {
  if b.is_like(:percent) and not a.is_like(:percent) {
    a.scaled(Fraction(1).plus(b.amount))
  } else {
    add(a, b)
  }
}

// A `power` of -1 divides. A percentage is a plain fraction here, except in a percentage of a
// percentage, or one that's shared out.
fn multiply(a: Value, b: Value, power: Int = 1) -> Value? {
  amount = a.amount.times(if power == 1 { b.amount } else { try b.amount.inverse() })
  if a.is_like(:percent) and b.is_like(if power == 1 { :percent } else { :plain }) {
    return Value { ..a, amount }
  }

  var powers = List.filled_by(a.powers.size, at => a.powers[at] + power * b.powers[at])
  powers[Int(Dimension.share)] = 0
  Value {
    amount,
    powers,
    ruler: if a.powers[Int(Dimension.length)] != 0 { a.ruler } else { b.ruler },
  }
}

// A line's leading minus belongs to its first value, and is skipped in `-10% off $5`.
fn scale(a: Value, scaling: Scaling, sign: Int) -> Value? {
  signed = a.scaled(Fraction(sign))
  match scaling {
    :same => signed
    :times(literal) => multiply(signed, value_of(literal))
    :over(literal) => multiply(signed, value_of(literal), -1)
    :share_of(tenths) => multiply(value_of(percentage(tenths)), signed)
    :share_off(tenths) => a.scaled(Fraction(1000 - tenths, 1000))
    :at_off(tenths) => signed.scaled(Fraction(1000 - tenths, 1000))
  }
}

// A plain number can be shown as a percentage too.
fn convert(a: Value, like: Value) -> Value? {
  is_possible = a.powers == like.powers or a.is_like(:plain) and like.is_like(:percent)
  if is_possible { Value { ..like, amount: a.amount } } else { none }
}

fn round(a: Value, way: Way, stride: Stride) -> Value? {
  step = match stride {
    :whole => a.unit()
    :hundredth => a.unit().scaled(Fraction(1, 100))
    :multiple(Literal { tenths, measure: :plain }) => a.unit().scaled(Fraction(tenths, 10))
    :multiple(literal) => value_of(literal)
  }

  count = (try convert(a, step)).amount.times(try step.amount.inverse())
  step.scaled(count.rounded(way))
}

fn finish(a: Value, ending: Ending) -> Value? {
  match ending {
    :nothing => a
    :converted(measure) => convert(a, value_of(Literal { tenths: 0, measure }))
    :rounded(way, stride) => round(a, way, stride)
  }
}

fn Result.then(self, step: fn(Value) -> Value?) -> Result {
  :value(value) = self else return self
  :value(step(value) else return :error)
}

fn Result.negated(self) -> Result { @then(value => value.scaled(Fraction(-1))) }

fn combine(items: [Result], join: fn(Value, Value) -> Value?) -> Result {
  if items.any(item => item is :hidden) { return :hidden }
  var sum = copy items.first() else return :error
  for item in items[1..] {
    :value(value) = item else return :error
    sum = sum.then(so_far => join(so_far, value))
  }

  sum
}

// The one value that the row only shows, perhaps converted or rounded.
fn shown_in(row: Row) -> Atom? {
  :arithmetic(head, [term], _) = row else return none
  is_shown = term is Term { scaling: :same, is_subtracted: false, then_off: none, .. }
  if is_shown and head is not :less_label { term.atom } else { none }
}

fn is_total(row: Row) -> Bool { shown_in(row) is some(:total(_)) }

fn atoms_in(row: Row) -> List<Atom> {
  if row is :arithmetic(_, terms, _) { terms.map(term => term.atom) } else { [] }
}

fn uses_total(row: Row) -> Bool { atoms_in(row).any(atom => atom is :total(_)) }
fn uses_block_total(row: Row) -> Bool { atoms_in(row).any(atom => atom is :total(:block | :cost)) }
fn uses_grand_total(row: Row) -> Bool { atoms_in(row).has(:total(:grand)) }

// Whether the row begins with the total and then adds or subtracts, or takes a percentage off it.
fn carries_total(row: Row) -> Bool {
  if uses_block_total(row) and uses_grand_total(row) { return false }
  :arithmetic(_, terms, _) = row else return false
  Term { atom: :total(_), scaling, is_subtracted, then_off, .. } = terms[0] else return false
  match scaling {
    :same => not is_subtracted and (terms.size > 1 or then_off is not none)
    :share_off(_) => true
    :at_off(_) => not is_subtracted
    else => false
  }
}

// The one value that the row is just a percentage of.
fn shared_in(row: Row) -> Atom? {
  :arithmetic(_, [Term { atom, scaling, then_off: none, .. }], _) = row else return none
  if scaling is :share_of(_) | :times(Literal { measure: :percent, .. }) { atom } else { none }
}

fn is_share(row: Row) -> Bool { shared_in(row) is some(:total(_)) }

// Whether the "Less" in the row's label is used. A broken row doesn't carry the total forward.
fn is_taken_off(row: Row, result: Result) -> Bool {
  match row {
    :unfinished(:less_label) => true
    :arithmetic(:less_label, terms, _) => not terms[0].is_subtracted
      and terms[0].scaling is not :share_off(_)
      and not (carries_total(row) and result is :value(_))
    else => false
  }
}

// What the "off" after an amount of money does.
type Off = skipped | subtracts | refused

fn Term.is_money_off(self) -> Bool {
  self is Term { says_off: true, scaling: :same, atom: :literal(amount), .. }
    and amount.measure is :dollars | :euros
}

fn off_in(row: Row, place: Size) -> Off? {
  :arithmetic(head, terms, _) = row else return none
  term = terms[place]
  if not term.is_money_off() { return none }

  // It's read the same whether or not the row turns out to be broken, so any answer will do here.
  is_in_deduction = is_taken_off(row, :value(value_of(five_dollars)))
  if term.is_subtracted or is_in_deduction {
    // With no price for it to come off, the label's "Less" would make a charge of it.
    is_charge = term.is_subtracted
      and is_in_deduction
      and terms.all(other => other.is_money_off() and other.then_off is none)
    return if is_charge { :refused } else { :skipped }
  }

  is_alone = terms.size == 1 and term.then_off is none and head is not :named(_)
  if is_alone or place > 0 { :subtracts } else { :refused }
}

// Which row of README.md's table for "previous" applies.
type Link = unused | as_total | left_out | new_cost | takes_place | unclear

// A row that has been worked out. A tax or discount row has the total that it comes to. `totals`
// are those that the row uses itself. If "previous" counts as a total, `row` has that total's word.
data Worked {
  row: Row,
  result: Result,
  new_total: Result? = none,
  totals: List<Result>,
  link: Link = :unused,
}

fn Worked.name(self) -> Name? {
  if @row is :unfinished(:named(name)) | :arithmetic(:named(name), _, _) { name } else { none }
}

// `at` is the row's place on the page.
data Item { at: Size, result: Result, is_named: Bool }

fn Worked.item(self, at: Size) -> Item {
  Item { at, result: @new_total else @result, is_named: @name() is not none }
}

// A tax or discount row shows its share, and not its percentage.
fn Worked.shown(self) -> Atom? {
  if @new_total is none { shown_in(@row) } else { none }
}

fn Worked.is_carried(self) -> Bool {
  if @link is :left_out { return false }
  shown_in(@row) == :total(:grand)
    or @result is :value(_) and (carries_total(@row) or @new_total is not none)
}

fn Worked.is_left_out(self) -> Bool {
  @link is :left_out
    or not @is_carried()
      and (is_total(@row) or uses_total(@row) and not is_share(@row) and @result is :value(_))
}

// The word for the total that it shows or carries forward. A tax row only shows its share.
fn Worked.total_word(self) -> Total? {
  if @new_total is not none or not (is_total(@row) or @is_carried()) { return none }
  :total(word) = atoms_in(@row)[0] else panic("such a row begins with its total")
  word
}

fn with_word_for_previous(row: Row, word: Total) -> Row {
  :arithmetic(head, terms, ending) = row else return row
  :arithmetic(
    head,
    terms.map(term => if term.atom is :previous {
      Term { ..term, atom: :total(word) }
    } else {
      term
    }),
    ending,
  )
}

fn begins_with_previous(row: Row) -> Bool {
  row is :arithmetic(:bare, terms, _)
    and terms[0] is Term { atom: :previous, is_subtracted: false, prose: :nothing, .. }
    and terms[0].scaling is not :share_of(_) | :share_off(_)
}

fn takes_percentage_off_previous(row: Row, above: [Worked]) -> Bool {
  :arithmetic(head, terms, _) = row else return false
  first = terms[0]
  if first.atom is not :previous or uses_total(row) { return false }
  if first.scaling is :share_off(_) { return true }
  if first.is_subtracted or head is :less_label { return false }
  if first.scaling is not :same { return first.scaling is :at_off(_) }
  if first.then_off is not none { return true }

  second = terms.get(1) else return false
  :value(rate) = value_of_atom(second.atom, above).then(value => scale(value, second.scaling, 1))
    else return false
  rate.is_like(:percent) and rate.amount.top.sign() != if second.is_subtracted { -1 } else { 1 }
}

// For a row with an answer, where "previous" doesn't count as a total.
fn link_of(worked: Worked, above: [Worked]) -> Link {
  earlier = above[row_for(:previous, above) else panic("the row has an answer")]
  if earlier.is_left_out() and not is_priced(worked.result, earlier.result) { return :left_out }
  if worked.is_left_out() { return :left_out }
  if worked.is_carried() { return :unclear }
  if shared_in(worked.row) is some(:previous) { return :new_cost }
  if begins_with_previous(worked.row) or takes_percentage_off_previous(worked.row, above) {
    :takes_place
  } else {
    :unclear
  }
}

fn Result.is_money(self) -> Bool { self is :value(value) and value.is_money() }

// Whether it's money that's worked out from something that isn't.
fn is_priced(result: Result, earlier: Result) -> Bool {
  result.is_money() and not earlier.is_money()
}

fn is_replaced(page: [Worked], at: Size) -> Bool {
  range_of(page).any(later => {
    page[later].link is :takes_place and row_for(:previous, page[..later]) == at
  })
}

// Whether a total of these items counts both an unclear row and the one that it goes on from. A row
// that stands in for the unclear one is as bad.
fn counts_both(page: [Worked], items: [Item], at: Size) -> Bool {
  worked = page[at]
  earlier = row_for(:previous, page[..at]) else return false
  match worked.link {
    :as_total | :takes_place => counts_both(page, items, earlier)
    :unclear if worked.is_carried() => {
      word = worked.total_word() else panic("a tax row has no link")
      counted_by(word, page[..at]).any(item => item.at == earlier)
    }
    :unclear => items.any(item => sources_of(page, at).has(item.at))
    else => false
  }
}

// The rows that this one might repeat, however indirectly.
fn sources_of(page: [Worked], at: Size) -> List<Size> {
  earlier = row_for(:previous, page[..at]) else return []
  match page[at].link {
    :unclear if not page[at].is_carried() => sources_of(page, earlier) + [earlier]
    :takes_place => sources_of(page, earlier)
    else => []
  }
}

// What a total below these rows counts.
fn block_above(above: [Worked]) -> List<Item> {
  var items = List<Item>(), is_in_block = false
  for at, worked in reverse above {
    if worked.row is :heading { break }
    if worked.row is :blank {
      if is_in_block { break }
    } else if not worked.is_left_out() {
      is_in_block = true
      if is_replaced(above, at) {
        // Only a tax row's share is replaced.
        if worked.new_total is not none {
          items.push(Item { at, result: worked.totals[0], is_named: false })
        }
      } else if worked.result is not :silent {
        items.push(worked.item(at))
      }

      if worked.is_carried() { break }
    }
  }

  items.reversed()
}

fn Value.is_money(self) -> Bool { @is_like(:dollars) or @is_like(:euros) }

fn Value.is_measurement(self) -> Bool {
  not @is_like(:plain)
    and [Dimension.dollars, :euros, :share].all(dimension => @powers[Int(dimension)] == 0)
}

fn Item.is_money(self) -> Bool { @result.is_money() }
fn Item.is_broken(self) -> Bool { @result is :error | :hidden }

fn total_of(items: [Item]) -> Result {
  if items.any(item => item.is_broken()) { return :hidden }
  combine(items.map(item => item.result), add)
}

// Those that a total cost doesn't pass over.
fn costs_among(items: [Item]) -> List<Item> {
  if not items.any(item => item.is_money()) { return copy items }
  items.filter(item => {
    :value(value) = item.result else return true
    value.is_money() or not (value.is_measurement() or item.is_named)
  })
}

fn counted_by(total: Total, above: [Worked]) -> List<Item> {
  match total {
    :block => block_above(above)
    :cost => costs_among(block_above(above))
    :grand => costs_among(range_of(above).filter_map(at => grand_item(above, at)))
  }
}

fn total_above(total: Total, above: [Worked]) -> Result {
  items = counted_by(total, above)
  sum = total_of(items)
  :value(value) = sum else return sum
  is_refused = items.any(item => {
    counts_both(above, items, item.at) or total is :grand and might_repeat(above, item.at, value)
  })

  if is_refused { :error } else { sum }
}

fn range_of(page: [Worked]) -> List<Size> { List.filled_by(page.size, at => at) }

// What this row adds to a grand total below the page.
fn grand_item(page: [Worked], at: Size) -> Item? {
  worked = page[at]
  item = Item { ..worked.item(at), result: worked.result }
  if is_replaced(page, at) { return none }
  if worked.is_carried() {
    :value(after) = worked.item(at).result else return none
    :value(before) = worked.totals[0] else panic("a row with an answer has its total")
    difference = add(after, before.scaled(Fraction(-1))) else return item
    if difference.amount.top.is_zero() and worked.new_total is none { return none }
    return Item { ..item, result: :value(difference) }
  }

  if worked.result is :silent or worked.is_left_out() { return none }
  if worked.shown() is some(atom) and is_name_for_total(atom, page[..at]) { return none }
  may_be_share = is_share_of_name(page, at)
    or item.is_broken() and atoms_in(worked.row).any(atom => is_name_for_total(atom, page[..at]))
  replaces_cost = worked.link is :takes_place
    and row_for(:previous, page[..at]) is some(earlier)
    and grand_item(page[..at], earlier) is not none
  must_wait = item.is_named and not (uses_total(worked.row) or may_be_share or replaces_cost)
  if must_wait and not is_totaled(page, at) { none } else { item }
}

fn is_totaled(page: [Worked], at: Size) -> Bool {
  range_of(page).any(later => {
    (uses_block_total(page[later].row) or page[later].new_total is not none)
      and block_above(page[..later]).any(item => item.at == at)
  })
}

fn is_name_for_total(atom: Atom, above: [Worked]) -> Bool {
  at = row_for(atom, above) else return false
  above[at].shown() is some(shown) and (shown is :total(_) or is_name_for_total(shown, above[..at]))
}

fn is_share_of_name(page: [Worked], at: Size) -> Bool {
  shared_in(page[at].row) is some(atom)
    and is_name_for_total(atom, page[..at])
    and value_of_atom(atom, page[..at]) is :value(total)
    and page[at].result is :value(share)
    and share.powers == total.powers
}

fn might_repeat(page: [Worked], at: Size, sum: Value) -> Bool {
  not is_share_of_name(page, at) and atoms_in(page[at].row).any(atom => {
    source = row_for(atom, page[..at]) else return false

    // Going on from a cost is no worse than the cost itself.
    if atom is :previous
        and is_cost(page, source)
        and (sum.is_money() or not page[source].result.is_money()) {
      might_repeat(page, source, sum)
    } else {
      reaches(page, source, sum)
    }
  })
}

fn is_cost(page: [Worked], at: Size) -> Bool {
  worked = page[at]
  worked.total_word() is none
    and not worked.is_left_out()
    and not (worked.shown() is some(atom) and is_name_for_total(atom, page[..at]))
}

// Whether this row was worked out from a total of the sum's kind.
fn reaches(page: [Worked], at: Size, sum: Value) -> Bool {
  worked = page[at]
  atoms = atoms_in(worked.row) + if worked.link is :as_total { [Atom.previous] } else { [] }
  worked.totals.any(total => total is :value(value) and value.powers == sum.powers)
    or atoms.any(atom => row_for(atom, page[..at]) is some(source) and reaches(page, source, sum))
}

// The row that a name, or "previous", stands for.
fn row_for(atom: Atom, above: [Worked]) -> Size? {
  match atom {
    :literal(_) | :total(_) => none
    :previous => above.find_last_where(worked => worked.row is not :blank | :heading | :note)
    :name(name) => above.find_last_where(worked => worked.name() == name)
      else panic("every page begins by defining its names")
  }
}

fn value_of_atom(atom: Atom, above: [Worked]) -> Result {
  match atom {
    :literal(literal) => :value(value_of(literal))
    :total(total) => total_above(total, above)
    :name(_) | :previous => {
      found = above[row_for(atom, above) else return :error].result
      if found is :error { :hidden } else { found }
    }
  }
}

fn result_of(row: Row, terms: [Term], above: [Worked]) -> Result {
  var items = List<Result>()
  for place, term in terms {
    off = off_in(row, place)
    if off is some(:refused) { return :error }
    is_signed = term.is_subtracted and place == 0
    scaled = value_of_atom(term.atom, above)
      .then(value => scale(value, term.scaling, if is_signed { -1 } else { 1 }))
    comes_off = term.is_subtracted and not is_signed or off is some(:subtracts)
    items.push(if comes_off { scaled.negated() } else { scaled })
    if term.then_off is some(tenths) {
      items.push(Result.value(value_of(percentage(tenths))).negated())
    }
  }

  combine(items, change)
}

// A tax or discount row's percentage, with its sign, and what's done to its share.
data Adjustment { percentage: Value, ending: Ending, uses_label: Bool }

fn adjustment_in(row: Row, above: [Worked]) -> Adjustment? {
  :arithmetic(head, [term], ending) = row else return none
  if head is :named(_) or term.atom is :total(_) { return none }
  if term.scaling is not :same or term.then_off is not none { return none }
  if not block_above(above).any(item => item.is_money() or item.is_broken()) { return none }

  :value(written) = value_of_atom(term.atom, above) else return none
  if not written.is_like(:percent) { return none }
  is_for_share =
    ending is :rounded(_, stride) and stride is not :multiple(Literal { measure: :percent, .. })
  signed = written.scaled(Fraction(if term.is_subtracted { -1 } else { 1 }))
  rate = if is_for_share { signed } else { try finish(signed, ending) }
  is_negative = rate.amount.top.negative
  if head is :bare and not is_negative { return none }
  Adjustment {
    percentage: rate.scaled(Fraction(if head is :less_label and not is_negative { -1 } else { 1 })),
    ending: if is_for_share { ending } else { :nothing },
    uses_label: not is_negative or head is :less_label and not term.is_subtracted,
  }
}

fn literal_text(literal: Literal) -> Text {
  literal.measure.text.replace("_", "{literal.tenths / 10}.{literal.tenths % 10}")
}

// The row's text, with its arithmetic in brackets. `as_read` is as in a `Worked`.
fn bracketed(row: Row, as_read: Row) -> Text {
  match row {
    :blank => ""
    :heading => "# Side 2: wall = $5 + total"
    :note => "Ask Sam and Jo at the yard."
    :unfinished(head) => "{head_text(head)}[1] [*] lenght"
    :arithmetic(head, terms, ending) => {
      var text = head_text(head)
      for at, term in terms {
        minus = if at == 0 and term.scaling is :share_off(_) { "- " } else { "[-] " }
        if term.is_subtracted { text.add(minus) } else if at > 0 { text.add("[plus] ") }
        if at == 0 and term.is_subtracted { _ = text.pop() } else { text.add(term.prose.text) }
        text.add(term_text(term))
        if off_in(as_read, at) is some(off) {
          text.add(if off is :skipped { "off " } else { "[off] " })
        }

        if term.then_off is some(tenths) {
          text.add("[and] another [{literal_text(percentage(tenths))}] [off] ")
        }
      }

      text + ending_text(ending)
    }
  }
}

fn ending_text(ending: Ending) -> Text {
  match ending {
    :nothing => ""
    :converted(measure) => "[as {measure.text.replace("_", "").trim()}]"
    :rounded(way, :whole) => "[{way.text}]"
    :rounded(way, :hundredth) => "[{way.text} to 2 places]"
    :rounded(way, :multiple(literal)) => "[{way.text} to the nearest {literal_text(literal)}]"
  }
}

fn term_text(term: Term) -> Text {
  atom = match term.atom {
    :literal(literal) => "[{literal_text(literal)}]"
    :name(used) => "[{used.text}]"
    :total(total) => "[{total.text}]"
    :previous if term.scaling is :times(_) => "[previous],"  // Prose may come next.
    :previous => "[previous]"
  }

  match term.scaling {
    :same => "{atom} "
    :times(literal) => "{atom} {term.prose.text}[x] [{literal_text(literal)}] "
    :over(literal) => "{atom} [divided by] {term.prose.text}[{literal_text(literal)}] "
    :share_of(tenths) => "[{literal_text(percentage(tenths))}] [of] {atom} "
    :share_off(tenths) => "[{literal_text(percentage(tenths))}] [off] the {atom} "
    :at_off(tenths) => "{atom} [at] [{literal_text(percentage(tenths))}] [off] "
  }
}

fn head_text(head: Head) -> Text {
  match head {
    :bare => ""
    :named(name) => "the [{name.text}] [=] "
    :less_label => "Less 2 returns: "
    :plus_label => "Plus 2 extras: "
  }
}

fn Fraction.is_same_as(self, ratio: Ratio) -> Bool {
  ratio.numerator.mul(@bottom) == @top.mul(ratio.denominator)
}

fn agrees(line: Line, expected: Result) -> Bool {
  match (line.outcome, expected) {
    (:prose, :silent) | (:error(_), :error) | (:blocked(_), :hidden) => true
    (:answer(answer), :value(value)) => value.amount.is_same_as(answer.base)
      and value.unit().amount.is_same_as(answer.units.scale())
      and Dimension.all.map(dimension => answer.units.power_of(dimension)) == value.powers
    else => false
  }
}

fn lone(head: Head, atom: Atom) -> Row {
  :arithmetic(
    head,
    [Term { is_subtracted: false, prose: :nothing, atom, scaling: :same }],
    :nothing,
  )
}

fn first_definition(name: Name, measure: Measure) -> Row {
  lone(:named(name), :literal(Literal { tenths: 15, measure }))
}

// The model only reduces its sums, so a longer page would be slow.
type Rows = List<Row> where it.size <= 8

test "answers, errors and dimming agree with the model" (generated: Rows) {
  check_rows(Name.all.map(name => first_definition(name, :metres)) + generated)
}

// Most pages that are drawn freely soon add different kinds, which hides all that follows.
// A total after each row shows at once if that row was counted wrongly.
test "pages that keep to one kind agree with the model" (generated: Rows) {
  for measure in Measure.all {
    rows = generated.flat_map(row => [kept_to(measure, row), lone(:bare, :total(:block))])
    check_rows(Name.all.map(name => first_definition(name, measure)) + rows)
  }
}

const five_dollars = Literal { tenths: 50, measure: :dollars }
const two = Literal { tenths: 20, measure: :plain }

const scalings: List<Scaling> = [
  :same,
  :times(two),
  :over(two),
  :times(percentage(75)),
  :over(percentage(75)),
  :share_of(75),
  :share_off(75),
  :at_off(75),
]

// Drawing seldom puts all of these choices together.
test "each shape of line that begins with the total agrees with the model, in its block or apart" {
  first = Term {
    is_subtracted: each(false, true),
    prose: :nothing,
    atom: :total(each(Total.all)),
    scaling: scalings[each(0..scalings.size)],
  }

  second = Term { ..first, atom: :literal(five_dollars), scaling: :same }
  heads: List<Head> = [:bare, :named(:wall), :less_label]
  endings: List<Ending> = [:nothing, :converted(:dollars), :converted(:feet), :rounded(:up, :whole)]
  (price, total) = (lone(:bare, :literal(five_dollars)), lone(:bare, :total(:block)))
  for head in heads {
    for ending in endings {
      for count in 1..=2 {
        row: Row = :arithmetic(head, copy [first, second][..count], ending)
        check_rows([price, row, total, price, total, :blank, row, total, price, total])
      }
    }
  }
}

test "each shape of line with money off agrees with the model" {
  voucher = Term { ..term_for(:literal(five_dollars)), says_off: true }
  shapes = [voucher, term_for(:literal(five_dollars)), term_for(:total(:block))].flat_map(term => [
    term,
    Term { ..term, is_subtracted: true },
  ])
  heads: List<Head> = [:bare, :named(:wall), :less_label, :plus_label]
  head = heads[each(0..heads.size)]
  (price, total) = (lone(:bare, :literal(five_dollars)), lone(:bare, :total(:block)))
  for first in shapes {
    check_rows([price, :arithmetic(head, [first], :nothing), total])
    for second in shapes {
      check_rows([price, :arithmetic(head, [first, second], :nothing), total])
      for third in shapes {
        check_rows([price, :arithmetic(head, [first, second, third], :nothing), total])
      }
    }
  }
}

// The lines that an estimate is made of. Most are prices, so that its totals often have answers.
type EstimateRow =
  | blank
  | heading
  | price(u8)
  | voucher(u8)
  | named_price(Name, u8)
  | other(Name?, Measure)
  | tax(is_discount: Bool, u8)
  | total(Name?, Total)
  | shown(Name?, Source)
  | worked_from(Name?, Source, Formula)

type Source = name(Name) | total(Total) | previous
type Formula = share | sale | half | priced | measured | plus_price | plus(Source)

fn Source.atom(self) -> Atom {
  match self {
    :name(name) => :name(name)
    :total(total) => :total(total)
    :previous => :previous
  }
}

fn head_for(name: Name?) -> Head {
  if name is some(given) { :named(given) } else { :bare }
}

fn term_for(atom: Atom, scaling: Scaling = :same) -> Term {
  Term { is_subtracted: false, prose: :nothing, atom, scaling }
}

fn Formula.terms(self, atom: Atom) -> Terms {
  match self {
    :share => [term_for(atom, :share_of(75))]
    :sale => [term_for(atom, :share_off(75))]
    :half => [term_for(atom, :over(two))]
    :priced => [term_for(atom, :times(five_dollars))]
    :measured => [term_for(atom, :over(five_dollars))]
    :plus_price => [term_for(atom), term_for(:literal(five_dollars))]
    :plus(other) => [term_for(atom), term_for(other.atom())]
  }
}

fn EstimateRow.row(self, measure: Measure) -> Row {
  match self {
    :blank => :blank
    :heading => :heading
    :price(tenths) => lone(:bare, :literal(Literal { tenths, measure }))
    :voucher(tenths) => :arithmetic(
      :bare,
      [Term { ..term_for(:literal(Literal { tenths, measure })), says_off: true }],
      :nothing,
    )
    :named_price(name, tenths) => lone(:named(name), :literal(Literal { tenths, measure }))
    :other(name, other) => lone(head_for(name), :literal(Literal { tenths: 25, measure: other }))
    :tax(is_discount, tenths) =>
      lone(if is_discount { :less_label } else { :plus_label }, :literal(percentage(tenths)))
    :total(name, total) => lone(head_for(name), :total(total))
    :shown(name, used) => lone(head_for(name), used.atom())
    :worked_from(name, source, formula) =>
      :arithmetic(head_for(name), formula.terms(source.atom()), :nothing)
  }
}

type Estimate = List<EstimateRow> where it.size <= 10

// Each page begins with a name for a total and a name that isn't counted.
test "whole estimates agree with the model, wherever they end" (estimate: Estimate) {
  for measure in [Measure.dollars, :metres, :plain] {
    var rows: List<Row> = [
      first_definition(:wall, measure),
      lone(:named(:wall), :total(:block)),
      first_definition(:wall_top, measure),
    ]
    for line in estimate {
      rows.push(line.row(measure))
      check_rows(rows + [lone(:bare, :total(:grand))])
    }
  }
}

data FollowOn { name: Name?, formula: Formula? }
type FollowOns = List<FollowOn> where it.size <= 3
type Opening = List<EstimateRow> where it.size <= 3

// Estimates that are drawn freely seldom use "previous" twice in a row.
test "lines that go on from one another agree with the model" (opening: Opening, chain: FollowOns) {
  for measure in [Measure.dollars, :metres, :plain] {
    var rows = Name.all.map(name => first_definition(name, measure))
    rows.append(opening.map(line => line.row(measure)))
    for line in chain {
      terms: Terms = line.formula?.terms(:previous) else [term_for(:previous)]
      rows.push(:arithmetic(head_for(line.name), terms, :nothing))
      check_rows(rows + Total.all.map(total => lone(:bare, :total(total))))
      check_rows(rows + [lone(:bare, :total(:grand))])
    }
  }
}

fn kept_to(measure: Measure, row: Row) -> Row {
  :arithmetic(head, terms, ending) = row else return row
  kept_ending: Ending = match ending {
    :converted(target) if target.dimension != measure.dimension => :nothing
    :rounded(way, :multiple(literal)) if literal.measure is not :plain =>
      :rounded(way, :multiple(literal.like(measure)))
    else => ending
  }

  :arithmetic(head, terms.map(term => term.kept_to(measure)), kept_ending)
}

fn Term.kept_to(self, measure: Measure) -> Term {
  Term {
    ..self,
    atom: if @atom is :literal(literal) { :literal(literal.like(measure)) } else { @atom },
    scaling: match @scaling {
      :times(literal) => :times(literal.like(:plain))
      :over(literal) => :over(literal.like(:plain))
      else => @scaling
    },
  }
}

// The same number, of that measure's kind. A percentage stays as it is.
fn Literal.like(self, measure: Measure) -> Literal {
  if @measure is :percent or @measure.dimension == measure.dimension {
    self
  } else {
    Literal { ..self, measure }
  }
}

fn check_rows(rows: [Row]) {
  page = rows.map(row => without_brackets(bracketed(row, row))).join("\n")
  lines = work_out(page)

  var above = List<Worked>()
  for at, row in rows {
    (worked, uses_label) = work_row(row, above)
    var text = bracketed(row, worked.row)
    if uses_label {
      text = text.replace("Less", "[Less]").replace("Plus", "[Plus]")
    }

    expect with_marks_in_brackets(lines[at]) == text
    expect agrees(lines[at], worked.result)
    above.push(worked)
  }
}

// Also returns whether the first word of the row's label is used.
fn work_row(row: Row, above: [Worked]) -> (Worked, Bool) {
  if adjustment_in(row, above) is some(found) {
    cost = total_above(:cost, above)
    share = cost.then(value => finish(value.scaled(found.percentage.amount), found.ending))
    return (
      Worked { row, result: share, new_total: combine([cost, share], add), totals: [cost] },
      found.uses_label,
    )
  }

  (plain, is_negated) = work_as(row, row, above)
  if not atoms_in(row).has(:previous) { return (plain, is_negated) }
  earlier = above[row_for(:previous, above) else return (plain, is_negated)]
  if earlier.total_word() is some(word) {
    (worked, is_used) = work_as(row, with_word_for_previous(row, word), above)
    if not is_priced(worked.result, earlier.result) {
      return (Worked { ..worked, link: :as_total }, is_used)
    }
  }

  if plain.result is not :value(_) { return (plain, is_negated) }
  (Worked { ..plain, link: link_of(plain, above) }, is_negated)
}

fn work_as(row: Row, as_read: Row, above: [Worked]) -> (Worked, Bool) {
  result: Result = match row {
    :blank | :heading | :note => :silent
    :unfinished(_) => :error
    :arithmetic(_, terms, ending) =>
      result_of(as_read, terms, above).then(value => finish(value, ending))
  }

  var totals = List<Result>()
  for at, atom in atoms_in(row) {
    if atoms_in(as_read)[at] is not :total(_) { continue }
    if row_for(atom, above) is some(earlier) {
      // A total that's only shown may have been rounded.
      totals.push(
        if above[earlier].is_carried() { above[earlier].result } else { above[earlier].totals[0] }
      )
    } else {
      totals.push(value_of_atom(atom, above))
    }
  }

  is_negated = is_taken_off(as_read, result)
  signed = if is_negated { result.negated() } else { result }
  (Worked { row: as_read, result: signed, totals }, is_negated)
}
