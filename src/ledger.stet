// One family's hours for one term, and the sums that follow from them.
import /share/units { Hours, Usd, is_in_quarters }

pub type Requirement = Hours
  where 0 <= it <= 500 and is_in_quarters(it), "Enter 0 to 500 hours, to the quarter hour."

pub type Rate = Usd where 0 <= it <= 1000, "Enter a fee from $0 to $1,000."

pub data Ledger {
  required: Requirement,
  has_own_requirement: Bool = false,  // If not, `required` follows the term's.
  approved: Hours = 0,
}

// The hours that the family is short, before any help from the pool.
pub fn Ledger.gap(self) -> Hours {
  claim result.units == max(0, @required.units - @approved.units)

  if @approved < @required { @required - @approved } else { 0 }
}

// A fraction of a cent is dropped.
pub fn fee_for(missed: Hours, rate: Rate) -> Usd {
  require missed >= 0
  claim 0 <= missed.units * rate.units - result.units * 100 < 100

  Usd.units(missed.units * rate.units / 100)
}

expect fee_for(2.5, 30) == 75 and fee_for(0, 30) == 0 and fee_for(0.25, 12.5) == 3.12
