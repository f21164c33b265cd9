// Compares whole pages with a slow, plain model of SPEC.md, which shares no code with the pad.
import big { Integer }
import ./line { Line }
import ./sheet { work_out }

// Each is top / bottom metres or grams.
table Measure | text: Str | length: Int | mass: Int | top: Int | bottom: Int {
  plain       | ""        | 0           | 0         | 1        | 1
  metres      | " m"      | 1           | 0         | 1        | 1
  centimetres | "cm"      | 1           | 0         | 1        | 100
  feet        | " feet"   | 1           | 0         | 3048     | 10_000
  kilograms   | " kg"     | 0           | 1         | 1000     | 1
}

table Name | text: Str {
  wall     | "wall"
  wall_top | "wall top"
}

table Prose | text: Str {
  nothing   | ""
  word      | "roughly "
  words     | "sturdy, well-made "
  aside     | "(if dry) "
}

data Literal { tenths: u8, measure: Measure }
type Atom = literal(Literal) | name(Name) | total
type Scaling = same | times(Literal) | over(Literal)
data Term { is_subtracted: Bool, prose: Prose, atom: Atom, scaling: Scaling }
type Terms = List<Term> where 1 <= it.size <= 3
type Head = bare | named(Name) | less_label
type Row = blank | note | unfinished(Head) | arithmetic(Head, Terms)

data Value { top: Integer, bottom: Integer, length: Int, mass: Int }
type Result = silent | value(Value) | error | hidden

fn value_of(literal: Literal) -> Value {
  measure = literal.measure
  Value {
    top: Integer.from_int(literal.tenths * measure.top),
    bottom: Integer.from_int(10 * measure.bottom),
    length: measure.length,
    mass: measure.mass,
  }
}

fn add(a: Value, b: Value, sign: Int) -> Value? {
  if a.length != b.length or a.mass != b.mass { return none }
  Value {
    ..a,
    top: a.top.mul(b.bottom).add(b.top.mul(a.bottom).mul_int(sign)),
    bottom: a.bottom.mul(b.bottom),
  }
}

fn scale(a: Value, scaling: Scaling) -> Value? {
  b = match scaling {
    :same => return a
    :times(literal) => value_of(literal)
    :over(literal) => {
      by = value_of(literal)
      if by.top.is_zero() { return none }
      Value { top: by.bottom, bottom: by.top, length: -by.length, mass: -by.mass }
    }
  }

  Value {
    top: a.top.mul(b.top),
    bottom: a.bottom.mul(b.bottom),
    length: a.length + b.length,
    mass: a.mass + b.mass,
  }
}

// Adds up results that each have a sign.
fn add_all(items: [(Result, Int)]) -> Result {
  if items.any(((item, _)) => item is :hidden) { return :hidden }
  var sum: Value? = none
  for (item, sign) in items {
    :value(value) = item else return :error
    sum = add(sum else Value { ..value, top: Integer.from_int(0) }, value, sign) else return :error
  }

  :value(sum else return :error)
}

// Whether the row is only the word "total".
fn is_total(row: Row) -> Bool {
  row is :arithmetic(:bare | :named(_), [
    Term { atom: :total, scaling: :same, is_subtracted: false, .. },
  ])
}

fn uses_total(row: Row) -> Bool {
  row is :arithmetic(_, terms) and terms.any(term => term.atom is :total)
}

// Whether the row begins with the total, and then adds or subtracts.
fn carries_total(row: Row) -> Bool {
  row is :arithmetic(_, [Term { atom: :total, scaling: :same, is_subtracted: false, .. }, _, ..])
}

// Whether the "Less" in the row's label is used. A broken row doesn't carry the total forward.
fn is_taken_off(row: Row, result: Result) -> Bool {
  match row {
    :unfinished(:less_label) => true
    :arithmetic(:less_label, terms) =>
      not terms[0].is_subtracted and not (carries_total(row) and result is :value(_))
    else => false
  }
}

fn total_above(rows: [Row], results: [Result]) -> Result {
  var items = List<(Result, Int)>(), is_in_block = false
  for at in reverse 0..results.size {
    if rows[at] is :blank {
      if is_in_block { break }
    } else if uses_total(rows[at]) and results[at] is :value(_) {
      if carries_total(rows[at]) {
        items.push((results[at], 1))
        break
      }
    } else if not is_total(rows[at]) {
      is_in_block = true
      if results[at] is :error { return :hidden }
      if results[at] is not :silent { items.push((results[at], 1)) }
    }
  }

  add_all(items)
}

fn result_of(terms: [Term], rows: [Row], results: [Result]) -> Result {
  add_all(terms.map(term => {
    start: Result = match term.atom {
      :literal(literal) => :value(value_of(literal))
      :total => total_above(rows, results)
      :name(name) => {
        at = rows[..results.size].find_last_where(
          row => row is :unfinished(defined) | :arithmetic(defined, _) and defined == :named(name)
        )
        found = results[at else panic("every page begins by defining its names")]
        if found is :error { :hidden } else { found }
      }
    }

    scaled: Result = match start {
      :value(value) => if scale(value, term.scaling) is some(product) {
        :value(product)
      } else {
        :error
      }
      else => start
    }

    (scaled, if term.is_subtracted { -1 } else { 1 })
  }))
}

fn literal_text(literal: Literal) -> Text {
  "{literal.tenths / 10}.{literal.tenths % 10}{literal.measure.text}"
}

// The row's text, with its arithmetic in brackets.
fn bracketed(row: Row) -> Text {
  match row {
    :blank => ""
    :note => "Ask Sam and Jo at the yard."
    :unfinished(head) => "{head_text(head)}[1] [*] lenght"
    :arithmetic(head, terms) => {
      var text = head_text(head)
      for at, term in terms {
        if term.is_subtracted { text.add("[-] ") } else if at > 0 { text.add("[plus] ") }
        if at == 0 and term.is_subtracted { _ = text.pop() } else { text.add(term.prose.text) }
        text.add(match term.atom {
          :literal(literal) => "[{literal_text(literal)}] "
          :name(used) => "[{used.text}] "
          :total => "[total] "
        })

        text.add(match term.scaling {
          :same => ""
          :times(literal) => "{term.prose.text}[x] [{literal_text(literal)}] "
          :over(literal) => "[divided by] {term.prose.text}[{literal_text(literal)}] "
        })
      }

      text
    }
  }
}

fn head_text(head: Head) -> Text {
  match head {
    :bare => ""
    :named(name) => "the [{name.text}] [=] "
    :less_label => "Less 2 returns: "
  }
}

pub fn with_marks_in_brackets(line: Line) -> Text {
  var text = "", end: Size = 0
  for mark in line.marks {
    text.add("{line.text[end..mark.start]}[{line.text[mark.start..mark.end]}]")
    end = mark.end
  }

  text + line.text[end..]
}

fn agrees(line: Line, expected: Result) -> Bool {
  match (line.outcome, expected) {
    (:prose, :silent) | (:error(_), :error) | (:blocked(_), :hidden) => true
    (:answer(answer), :value(value)) => answer.base.numerator.mul(value.bottom)
        == value.top.mul(answer.base.denominator)
      and answer.units.power_of(:length) == value.length
      and answer.units.power_of(:mass) == value.mass
    else => false
  }
}

fn first_definition(name: Name) -> Row {
  atom: Atom = :literal(Literal { tenths: 15, measure: :metres })
  :arithmetic(:named(name), [Term { is_subtracted: false, prose: :nothing, atom, scaling: :same }])
}

// The model never reduces its fractions, so a longer page would be slow.
type Rows = List<Row> where it.size <= 8

test "answers, errors and dimming agree with the model" (generated: Rows) {
  rows = Name.all.map(name => first_definition(name)) + generated
  page = rows.map(row => bracketed(row).replace("[", "").replace("]", "")).join("\n")
  lines = work_out(page)

  var results = List<Result>()
  for at, row in rows {
    var result: Result = match row {
      :blank | :note => :silent
      :unfinished(_) => :error
      :arithmetic(_, terms) => result_of(terms, rows, results)
    }

    var text = bracketed(row)
    if is_taken_off(row, result) {
      result = add_all([(result, -1)])
      text = text.replace("Less", "[Less]")
    }

    expect with_marks_in_brackets(lines[at]) == text
    expect agrees(lines[at], result)
    results.push(result)
  }
}
