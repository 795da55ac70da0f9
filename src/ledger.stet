// One family's hours for one term, and the sums that follow from them.
import server/store
import /share/units { Hours, Usd, is_in_quarters }
import ./rows { Note }

pub type Requirement = Hours
  where 0 <= it <= 500 and is_in_quarters(it), "Enter 0 to 500 hours, to the quarter hour."

pub type Rate = Usd where 0 <= it <= 1000, "Enter a fee from $0 to $1,000."

// the largest fee
pub type Paid = Usd where 0 <= it <= 500_000, "Enter an amount from $0 to $500,000."

pub type HoursGiven = Hours
  where it > 0 and is_in_quarters(it), "Enter some hours, to the quarter hour, such as 1.5."

pub data Gift { id: Text, hours: HoursGiven, given_by: Text, given_at: Moment }

// A request for help from the pool.
pub data Request { asked_at: Moment, note: Note }

pub data Ledger {
  required: Requirement,

  // A requirement counts as typed if a coordinator typed it, or if reopening the term kept it. Any
  // other follows the term and the family's dates.
  has_typed_requirement: Bool = false,
  approved: Hours = 0,
  gifts: List<Gift> = [],
  request: Request? = none,
  paid: Paid = 0,
}

// That's the name that earlier releases saved it under.
pub Ledger is store.Row { has_typed_requirement as "has_own_requirement" }

// The hours that the family is short, before any help from the pool.
pub fn Ledger.gap(self) -> Hours {
  claim result.units == max(0, @required.units - @approved.units)

  if @approved < @required { @required - @approved } else { 0 }
}

// The approved hours above the family's own requirement.
pub fn Ledger.surplus(self) -> Hours {
  if @approved > @required { @approved - @required } else { 0 }
}

pub fn Ledger.given(self) -> Hours {
  // The rules and the mutations both call this, so only this claim would notice a mistake in it.
  claim result.units == @gifts.sum(gift => gift.hours.units)

  Hours.units(@gifts.sum(gift => gift.hours.units))
}

pub fn Ledger.spare(self) -> Hours { @surplus() - @given() }

// Whether the family has given more than it could spare. No such ledger is ever saved.
pub fn Ledger.needs_its_gifts(self) -> Bool { @given() > @surplus() }

// Returns none if the family can't spare that much.
pub fn Ledger.with_gift(self, gift: Gift) -> Ledger? {
  // A gift is accepted exactly when the family would still have met its requirement without any of
  // the hours that it has given.
  spec kept = @approved.units - @gifts.sum(it => it.hours.units) - gift.hours.units
  claim (result is not none) == (kept >= @required.units)
  claim if result is some(changed) { changed.gifts == @gifts + [gift] }
  claim if result is some(changed) { identical(changed, Ledger { ..self, gifts: changed.gifts }) }

  // Giving never costs a family a fee.
  claim if result is some(changed) { changed.gap() == 0 }

  if gift.hours > @spare() { return none }
  Ledger { ..self, gifts: @gifts + [gift] }
}

pub fn Ledger.without_gift(self, position: Size) -> Ledger {
  require position < @gifts.size
  claim are_among(result.gifts, @gifts)
  claim result.gifts.size == @gifts.size - 1

  var changed = copy self
  _ = changed.gifts.remove(position)
  changed
}

// This counts each gift, since asking whether it's there would miss its being repeated.
pub fn are_among(gifts: [Gift], others: [Gift]) -> Bool {
  gifts.all(gift => copies(gift, gifts) <= copies(gift, others))
}

fn copies(gift: Gift, gifts: [Gift]) -> Int { gifts.count(other => other == gift) }

// A fraction of a cent is dropped.
pub fn fee_for(missed: Hours, rate: Rate) -> Usd {
  require missed >= 0
  claim 0 <= missed.units * rate.units - result.units * 100 < 100

  Usd.units(missed.units * rate.units / 100)
}

expect fee_for(2.5, 30) == 75 and fee_for(0, 30) == 0 and fee_for(0.25, 12.5) == 3.12
