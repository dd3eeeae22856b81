// What can happen in the life of a contract, and why it might be refused.
import json { Json }
import ./calendar { Day, Days }
import ./money { Money, PositiveMoney }
import ./terms { Name }

pub data Event { on: Day, action: Action }

pub type Action =
  | certificate(milestone: Name)     // The work on this milestone is certified.
  | payment_notice(milestone: Name)  // The buyer is told to pay its installments.
  | payment(Payment)
  | agreed_delay(Delay)
  | default_notice_by(Side)
  | cancellation_by(Side)
  | resale_to(buyer: Name)
  | handover
  | interest_waiver                  // The developer waives all the interest that's owed.
  | returned_payment(receipt: Name)  // The bank didn't honor this payment.

pub type Side = buyer | developer

pub fn Side.other(self) -> Side {
  if self is :buyer { :developer } else { :buyer }
}

// `interest` is how much of the amount is meant for interest. What would go beyond the price may go
// there too.
pub data Payment { receipt: Name, amount: PositiveMoney, interest: Money = 0 }

// Both sides agree to move this milestone, and every one after it.
pub data Delay { milestone: Name, days: Days }

Event is Json

pub table Refusal      | message: Str {
  not_signed           | "the contract isn't signed yet"
  ended                | "the contract has ended"
  unknown_milestone    | "the contract has no such milestone"
  already_certified    | "the milestone is already certified"
  not_certified        | "the milestone isn't certified yet"
  already_called       | "notice was already given for the milestone"
  nothing_to_call      | "no installment is tied to the milestone"
  repeated_receipt     | "a payment with that receipt is already recorded"
  unknown_receipt      | "no payment has that receipt"
  already_returned     | "that payment was already returned"
  repeated_delay       | "that delay is already recorded"
  total_too_large      | "the payments add up to more than can be counted"
  interest_over_amount | "the interest is more than the payment"
  suspended            | "the buyer's duties are suspended"
  developer_in_default | "the developer is in default itself"
  no_default           | "the other side isn't in default"
  already_under_notice | "the other side is already under notice"
  no_notice            | "the other side hasn't been given notice of its default"
  time_to_cure         | "the other side still has time to cure"
  in_arrears           | "the buyer has overdue installments"
  too_little_paid      | "too little of the price is paid"
  same_buyer           | "the contract is already that buyer's"
  unfinished           | "not all of the work is certified"
  not_paid_in_full     | "the price isn't paid in full"
  owes_interest        | "the buyer owes interest"
  owes_no_interest     | "the buyer owes no interest"
}
