// Compares whole pages with a slow, plain model of SPEC.md, which shares no code with the pad.
import big { Integer }
import ./line { Line }
import ./sheet { work_out }
import ./units { Dimension }

// Each is top / bottom of its dimension's base unit. The _ is where the number goes.
table Measure | text: Str | dimension: Dimension? | top: Int | bottom: Int {
  plain       | "_"       | none                  | 1        | 1
  metres      | "_ m"     | :length               | 1        | 1
  centimetres | "_cm"     | :length               | 1        | 100
  feet        | "_ feet"  | :length               | 3048     | 10_000
  kilograms   | "_ kg"    | :mass                 | 1000     | 1
  dollars     | "$_"      | :dollars              | 1        | 1
  euros       | "_ euros" | :euros                | 1        | 1
}

table Name | text: Str {
  wall     | "wall"
  wall_top | "wall top"
}

table Prose | text: Str {
  nothing   | ""
  word      | "roughly "
  words     | "sturdy, well-made "
  aside     | "(if dry) "
}

data Literal { tenths: u8, measure: Measure }
type Atom = literal(Literal) | name(Name) | total
type Scaling = same | times(Literal) | over(Literal)
data Term { is_subtracted: Bool, prose: Prose, atom: Atom, scaling: Scaling }
type Terms = List<Term> where 1 <= it.size <= 3
type Head = bare | named(Name) | less_label
type Row = blank | heading | note | unfinished(Head) | arithmetic(Head, Terms)

// `bottom` is positive.
data Fraction { top: Integer, bottom: Integer }

fn Fraction.new(top: Int, bottom: Int = 1) -> Fraction {
  Fraction { top: Integer.from_int(top), bottom: Integer.from_int(bottom) }
}

fn Fraction.plus(self, other: Fraction) -> Fraction {
  Fraction {
    top: @top.mul(other.bottom).add(other.top.mul(@bottom)),
    bottom: @bottom.mul(other.bottom),
  }
}

fn Fraction.times(self, other: Fraction) -> Fraction {
  Fraction { top: @top.mul(other.top), bottom: @bottom.mul(other.bottom) }
}

fn Fraction.inverse(self) -> Fraction? {
  if @top.is_zero() { return none }
  Fraction { top: @bottom.mul_int(@top.sign()), bottom: @top.abs() }
}

// `amount` is in base units, and `powers` has one number for each dimension.
data Value { amount: Fraction, powers: List<Int> }
type Result = silent | value(Value) | error | hidden

fn value_of(literal: Literal) -> Value {
  measure = literal.measure
  Value {
    amount: Fraction(literal.tenths * measure.top, 10 * measure.bottom),
    powers: Dimension.all.map(dimension => if measure.dimension == dimension { 1 } else { 0 }),
  }
}

fn add(a: Value, b: Value, sign: Int) -> Value? {
  if a.powers != b.powers { return none }
  Value { ..a, amount: a.amount.plus(b.amount.times(Fraction(sign))) }
}

// A `power` of -1 divides.
fn multiply(a: Value, b: Value, power: Int = 1) -> Value? {
  Value {
    amount: a.amount.times(if power == 1 { b.amount } else { try b.amount.inverse() }),
    powers: List.filled_by(a.powers.size, at => a.powers[at] + power * b.powers[at]),
  }
}

fn scale(a: Value, scaling: Scaling) -> Value? {
  match scaling {
    :same => a
    :times(literal) => multiply(a, value_of(literal))
    :over(literal) => multiply(a, value_of(literal), -1)
  }
}

// Adds up results that each have a sign.
fn add_all(items: [(Result, Int)]) -> Result {
  if items.any(((item, _)) => item is :hidden) { return :hidden }
  var sum: Value? = none
  for (item, sign) in items {
    :value(value) = item else return :error
    sum = add(sum else Value { ..value, amount: Fraction(0) }, value, sign) else return :error
  }

  :value(sum else return :error)
}

// Whether the row is only the word "total".
fn is_total(row: Row) -> Bool {
  row is :arithmetic(:bare | :named(_), [
    Term { atom: :total, scaling: :same, is_subtracted: false, .. },
  ])
}

fn uses_total(row: Row) -> Bool {
  row is :arithmetic(_, terms) and terms.any(term => term.atom is :total)
}

// Whether the row begins with the total, and then adds or subtracts.
fn carries_total(row: Row) -> Bool {
  row is :arithmetic(_, [Term { atom: :total, scaling: :same, is_subtracted: false, .. }, _, ..])
}

// Whether the "Less" in the row's label is used. A broken row doesn't carry the total forward.
fn is_taken_off(row: Row, result: Result) -> Bool {
  match row {
    :unfinished(:less_label) => true
    :arithmetic(:less_label, terms) =>
      not terms[0].is_subtracted and not (carries_total(row) and result is :value(_))
    else => false
  }
}

fn total_above(rows: [Row], results: [Result]) -> Result {
  var items = List<(Result, Int)>(), is_in_block = false
  for at in reverse 0..results.size {
    if rows[at] is :heading { break }
    if rows[at] is :blank {
      if is_in_block { break }
    } else if uses_total(rows[at]) and results[at] is :value(_) {
      if carries_total(rows[at]) {
        items.push((results[at], 1))
        break
      }
    } else if not is_total(rows[at]) {
      is_in_block = true
      if results[at] is :error { return :hidden }
      if results[at] is not :silent { items.push((results[at], 1)) }
    }
  }

  add_all(items)
}

fn result_of(terms: [Term], rows: [Row], results: [Result]) -> Result {
  add_all(terms.map(term => {
    start: Result = match term.atom {
      :literal(literal) => :value(value_of(literal))
      :total => total_above(rows, results)
      :name(name) => {
        at = rows[..results.size].find_last_where(
          row => row is :unfinished(defined) | :arithmetic(defined, _) and defined == :named(name)
        )
        found = results[at else panic("every page begins by defining its names")]
        if found is :error { :hidden } else { found }
      }
    }

    scaled: Result = match start {
      :value(value) => if scale(value, term.scaling) is some(product) {
        :value(product)
      } else {
        :error
      }
      else => start
    }

    (scaled, if term.is_subtracted { -1 } else { 1 })
  }))
}

fn literal_text(literal: Literal) -> Text {
  literal.measure.text.replace("_", "{literal.tenths / 10}.{literal.tenths % 10}")
}

// The row's text, with its arithmetic in brackets.
fn bracketed(row: Row) -> Text {
  match row {
    :blank => ""
    :heading => "# Side 2: wall = $5 + total"
    :note => "Ask Sam and Jo at the yard."
    :unfinished(head) => "{head_text(head)}[1] [*] lenght"
    :arithmetic(head, terms) => {
      var text = head_text(head)
      for at, term in terms {
        if term.is_subtracted { text.add("[-] ") } else if at > 0 { text.add("[plus] ") }
        if at == 0 and term.is_subtracted { _ = text.pop() } else { text.add(term.prose.text) }
        text.add(match term.atom {
          :literal(literal) => "[{literal_text(literal)}] "
          :name(used) => "[{used.text}] "
          :total => "[total] "
        })

        text.add(match term.scaling {
          :same => ""
          :times(literal) => "{term.prose.text}[x] [{literal_text(literal)}] "
          :over(literal) => "[divided by] {term.prose.text}[{literal_text(literal)}] "
        })
      }

      text
    }
  }
}

fn head_text(head: Head) -> Text {
  match head {
    :bare => ""
    :named(name) => "the [{name.text}] [=] "
    :less_label => "Less 2 returns: "
  }
}

pub fn with_marks_in_brackets(line: Line) -> Text {
  var text = "", end: Size = 0
  for mark in line.marks {
    text.add("{line.text[end..mark.start]}[{line.text[mark.start..mark.end]}]")
    end = mark.end
  }

  text + line.text[end..]
}

fn agrees(line: Line, expected: Result) -> Bool {
  match (line.outcome, expected) {
    (:prose, :silent) | (:error(_), :error) | (:blocked(_), :hidden) => true
    (:answer(answer), :value(value)) => answer.base.numerator.mul(value.amount.bottom)
        == value.amount.top.mul(answer.base.denominator)
      and Dimension.all.map(dimension => answer.units.power_of(dimension)) == value.powers
    else => false
  }
}

fn first_definition(name: Name, measure: Measure) -> Row {
  atom: Atom = :literal(Literal { tenths: 15, measure })
  :arithmetic(:named(name), [Term { is_subtracted: false, prose: :nothing, atom, scaling: :same }])
}

// The model never reduces its fractions, so a longer page would be slow.
type Rows = List<Row> where it.size <= 8

test "answers, errors and dimming agree with the model" (generated: Rows) {
  check_rows(Name.all.map(name => first_definition(name, :metres)) + generated)
}

// Most pages that are drawn freely soon add different kinds, which hides all that follows.
test "so do pages that keep to one kind" (generated: Rows) {
  for measure in Measure.all {
    rows = generated.map(row => kept_to(measure, row))
    check_rows(Name.all.map(name => first_definition(name, measure)) + rows)
  }
}

fn kept_to(measure: Measure, row: Row) -> Row {
  :arithmetic(head, terms) = row else return row
  :arithmetic(head, terms.map(term => Term {
    ..term,
    atom: if term.atom is :literal(literal) { :literal(literal.like(measure)) } else { term.atom },
    scaling: match term.scaling {
      :times(literal) => :times(literal.like(:plain))
      :over(literal) => :over(literal.like(:plain))
      else => term.scaling
    },
  }))
}

// The same number, of that measure's kind.
fn Literal.like(self, measure: Measure) -> Literal {
  if @measure.dimension == measure.dimension { self } else { Literal { ..self, measure } }
}

fn check_rows(rows: [Row]) {
  page = rows.map(row => bracketed(row).replace("[", "").replace("]", "")).join("\n")
  lines = work_out(page)

  var results = List<Result>()
  for at, row in rows {
    var result: Result = match row {
      :blank | :heading | :note => :silent
      :unfinished(_) => :error
      :arithmetic(_, terms) => result_of(terms, rows, results)
    }

    var text = bracketed(row)
    if is_taken_off(row, result) {
      result = add_all([(result, -1)])
      text = text.replace("Less", "[Less]")
    }

    expect with_marks_in_brackets(lines[at]) == text
    expect agrees(lines[at], result)
    results.push(result)
  }
}
