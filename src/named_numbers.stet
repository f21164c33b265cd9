// Reads a name in place of a quantity's number, as in `n kg` or `$n`.
part of phrases

// Where the numbers in the phrase that's being read have come from. If one is a broken name, the
// whole phrase is taken for that name, so that its line has no answer.
type Numbers = written | named | broken(line: Size)

fn Reader.has_named_number(self) -> Bool { @numbers is not :written }

// There's no telling what a broken line would hold.
fn may_be_plain_number(line: Line) -> Bool {
  if line.outcome is :answer(answer) { answer.units.is_plain() } else { true }
}

fn Reader.starts_named_number(self, ahead: Size = 0) -> Bool {
  @name(ahead) is some(found) and may_be_plain_number(@above[found.line])
}

// A broken name is read as 1, which only serves to find where its phrase ends.
fn Reader.named_number(edit self) -> Ratio? {
  // The number is the answer of the longest name's latest line, unless the phrase is marked broken.
  claim if result is some(number) and @numbers is not :broken(_) {
    any found: Found {
      (old @names).is_longest(found, old @tokens[@at..])
        and (old @above)[found.line].outcome is :answer(answer)
        and answer.units.factors.is_empty()
        and answer.base == number
    }
  }

  found = try @name()
  line = @above[found.line]
  if not may_be_plain_number(line) { return none }
  @reach = @reach.joined(line.origin.reach)
  @at += found.token_count
  :answer(answer) = line.outcome else {
    @numbers = :broken(found.line)
    return Ratio.from_int(1)
  }

  if @numbers is :written { @numbers = :named }
  answer.base
}

fn Reader.name_takes_unit(self) -> Bool {
  if not @starts_named_number() { return false }
  var ahead = copy self

  // What fails here, as `n₽` does, fails again when it's read.
  amount = ahead.amount() catch _ { return true }
  (ahead.measured(amount) catch _ { return true }) is not none
}

// Reads a quantity that begins with this name. In `a ft b in`, it's `a` if both are broken.
fn Reader.named_quantity(edit self, name: Found) -> Operand {
  is_broken = @above[name.line].outcome is not :answer(_)
  operand = @quantity_operand()
  if is_broken { @numbers = :broken(name.line) }
  operand
}

// Only straight after a written number does a unit win over a name. This looks at `count` tokens.
fn Reader.yields_to_name(self, count: Size = 1) -> Bool {
  if not @has_named_number() { return false }
  for ahead in 0..count {
    if @name(ahead) is not none { return true }
  }

  false
}
