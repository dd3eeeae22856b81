// Replays the sale of an apartment that's paid for as it's built. Start with `Sale.replay`.
//
// These are the names that other projects can use. Each type comes with its `pub` methods.
pub module

import ./src/building
import ./src/calendar
import ./src/contract
import ./src/events
import ./src/ledger
import ./src/money
import ./src/sale
import ./src/schedule
import ./src/terms

// A sale and its history.
pub type Sale = sale.Sale
pub type Event = events.Event
pub type Action = events.Action
pub type Payment = events.Payment
pub type Delay = events.Delay
pub type Side = events.Side

// What was agreed.
pub type Terms = terms.Terms
pub type Milestone = terms.Milestone
pub type Installment = terms.Installment
pub type Trigger = terms.Trigger
pub type DefaultTerms = terms.DefaultTerms
pub type InterestRates = terms.InterestRates

// Where a contract stands.
pub type Contract = contract.Contract
pub type Standing = contract.Standing
pub type NoticeToBuyer = contract.NoticeToBuyer
pub type NoticeToDeveloper = contract.NoticeToDeveloper
pub type Resale = contract.Resale
pub type Interest = contract.Interest
pub type Ending = contract.Ending
pub type Settlement = contract.Settlement
pub type Building = building.Building
pub type Stage = building.Stage
pub type Work = building.Work
pub type BuyerClock = calendar.BuyerClock
pub type Span = calendar.Span
pub type Ledger = ledger.Ledger
pub type Entry = ledger.Entry
pub type Return = ledger.Return
pub type Line = schedule.Line
pub type Status = schedule.Status

// Why something is refused.
pub type Flaw = terms.Flaw
pub type Refusal = events.Refusal
pub type RefusedEvent = sale.RefusedEvent

pub type Name = terms.Name
pub type Day = calendar.Day
pub type Days = calendar.Days
pub type Cash = money.Cash
pub type Money = money.Money
pub type PositiveMoney = money.PositiveMoney
pub type Hundredths = money.Hundredths
pub type Percent = money.Percent

// Lists the installments in the order in which they fall due, with what's paid of each.
pub fn lines(state: Contract) -> List<Line> { schedule.lines(state) }

// Returns how many days the oldest unpaid installment is overdue, not counting suspended ones.
pub fn buyer_days_late(state: Contract) -> Int { schedule.buyer_days_late(state) }
