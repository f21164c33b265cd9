// How a value was worked out from its block's total, which decides what a later total does with it.
import ./phrases { Operand, Operator, Suffix }

pub type Treatment =
  | added
  | carried  // It becomes the total so far.
  | left_out

pub table Basis | treatment: Treatment {
  independent   | :added  // $5, or any name
  percentage    | :added  // 10%, or a name for it
  total         | :left_out
  negated_total | :left_out  // on the way to `less total x 10%`
  share         | :added     // 10% of total
  adjusted      | :carried   // total + $5, 15% off total
  other         | :left_out  // total / 4
}

pub fn Basis.of(operand: Operand) -> Basis {
  if operand.counts_as() is none { :independent } else { :total }
}

pub table Basis.negated(self) -> Basis {
  :independent or :percentage           => :independent
  :total                                => :negated_total
  :share                                => :share
  :negated_total or :adjusted or :other => :other
}

pub fn Basis.finished(self, suffix: Suffix) -> Basis {
  if self is :independent | :percentage { return :independent }
  if suffix is :attach(_) | :convert(_) | :round(_) { self } else { :other }
}

pub table Basis.applied(self, operator: Operator, right: Basis) -> Basis {
  :independent or :percentage | _                 | :independent or :percentage => :independent
  :total or :adjusted         | :add or :subtract | _                           => :adjusted
  _                           | :off              | :total or :adjusted         => :adjusted
  :percentage                 | :multiply or :of  | :total or :negated_total    => :share
  :total or :negated_total    | :multiply or :of  | :percentage                 => :share
  _                           | _                 | _                           => :other
}
