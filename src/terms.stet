// What a developer and a buyer agreed when they signed.
import json { Json }
import ./calendar { Day, Days }
import ./money { Money, Percent, PositiveMoney }

pub type Name = Text where not it.is_blank(), "can't be blank"

pub data Terms {
  unit: Name,
  buyer: Name,
  signed: Day,
  price: PositiveMoney,
  milestones: List<Milestone>,  // In the order in which they're promised.
  installments: List<Installment>,
  days_to_pay: Days,         // From a payment notice until its installments fall due.
  suspend_after_days: Days,  // How late building may be before the buyer's duties are suspended.
  buyer_default: DefaultTerms,
  developer_default: DefaultTerms,
  forfeit_percent: Percent,  // The share of the price that a buyer in default loses.
  resale_percent: Percent,   // The share of the price that has to be paid before a resale.
  interest: InterestRates? = none,
}

pub data Milestone { name: Name, promised: Day }
pub data Installment { name: Name, amount: PositiveMoney, due: Trigger }
pub type Trigger = on(Day) | milestone(Name)

// A side that's more than `grace_days` late is in default. If it's then given notice, it has
// `cure_days` to catch up before the other side may cancel.
pub data DefaultTerms { grace_days: Days, cure_days: Days }

// The yearly rates that each side pays for being late.
pub data InterestRates { buyer_percent: Percent, developer_percent: Percent }

Terms is Json

pub type Flaw =
  | no_milestones
  | repeated_milestone(Text)
  | milestone_out_of_order(Text)
  | repeated_installment(Text)
  | unknown_milestone(installment: Text, milestone: Text)
  | due_before_signing(Text)
  | wrong_total
  | interest_too_large

Flaw is Shown {
  fn text(self) -> Text {
    match self {
      :no_milestones => "there has to be at least one milestone"
      :repeated_milestone(name) => "two milestones are named \"{name}\""
      :milestone_out_of_order(name) => "\"{name}\" is promised before the milestone above it"
      :repeated_installment(name) => "two installments are named \"{name}\""
      :unknown_milestone(installment, milestone) =>
        "\"{installment}\" is due at \"{milestone}\", which isn't a milestone"
      :due_before_signing(name) => "\"{name}\" is due before the contract was signed"
      :wrong_total => "the installments don't add up to the price"
      :interest_too_large => "the price and its interest could come to more than can be counted"
    }
  }
}

// Fails if these terms contradict themselves.
pub fn Terms.check(self) fails Flaw {
  claim if succeeds { have_distinct_names(@milestones) }
  claim if succeeds { @installments.sum(each => each.amount.units) == @price.units }

  if @milestones.is_empty() { fail Flaw.no_milestones }
  var milestone_names = Set<Text>()
  for at, milestone in @milestones {
    if milestone_names.has(milestone.name) { fail Flaw.repeated_milestone(milestone.name) }
    milestone_names.add(milestone.name)
    if at > 0 and milestone.promised < @milestones[at - 1].promised {
      fail Flaw.milestone_out_of_order(milestone.name)
    }
  }

  var installment_names = Set<Text>(), unscheduled: Money = @price
  for installment in @installments {
    if installment_names.has(installment.name) { fail Flaw.repeated_installment(installment.name) }
    installment_names.add(installment.name)
    match installment.due {
      :on(day) => if day < @signed { fail Flaw.due_before_signing(installment.name) }
      :milestone(name) => if not milestone_names.has(name) {
        fail Flaw.unknown_milestone(installment.name, name)
      }
    }

    if installment.amount > unscheduled { fail Flaw.wrong_total }
    unscheduled -= installment.amount
  }

  if unscheduled > 0 { fail Flaw.wrong_total }
  if not @is_interest_countable() { fail Flaw.interest_too_large }
}

// Time can't be refused as it passes, so there has to be room for the worst case from the start:
// the higher rate, on the whole price, to the end of the calendar.
fn Terms.is_interest_countable(self) -> Bool {
  rates = @interest else return true
  cent_days = i128(@price.units) * max(0, calendar.last_day.days_since(@signed))
  most = money.interest_on(cent_days, max(rates.buyer_percent, rates.developer_percent))
  most is some(interest) and @price.checked_add(interest) is not none
}

pub spec fn have_distinct_names(milestones: [Milestone]) -> Bool {
  every later in 0..milestones.size {
    every earlier in 0..later { milestones[earlier].name != milestones[later].name }
  }
}

// What the developer may retain on canceling for the buyer's default.
pub fn Terms.forfeit(self) -> Money { money.share(@price, @forfeit_percent) }
