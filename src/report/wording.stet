// The report's words for each bid, rule, problem and reason.
import ../bids { Bid }
import ../fraction { Fraction }
import ../low_prices { LowPrice }
import ../minimums { Shortfall }
import ../number { Number }
import ../obstacles { Obstacle, Problem }
import ../rules { Name, Percent, Rules, TieBreak }
import ../scoring
import ../screening { Reason }
import ./layout { item }

pub fn describe_bid(rules: Rules, bid: Bid) -> Text {
  "{bid.bidder}, received {bid.received.format_with_offset(rules.deadline.offset)}"
}

pub fn money(rules: Rules, amount: Number) -> Text { "{amount.with_commas()} {rules.currency}" }

pub fn describe_condition(rules: Rules, name: Name) -> Text {
  condition = rules.conditions.get(name) else panic("only the rules' conditions are judged")
  "{name} must be {condition.describe()}"
}

pub fn describe_low(percent: Percent) -> Text {
  "more than {percent}% below the other bids' average"
}

pub fn describe_tie_break(tie_break: TieBreak) -> Text {
  match tie_break {
    :lower_price => "lower price"
    :higher_mark(criterion) => "higher average mark for {criterion}"
    :earlier_receipt => "received earlier"
  }
}

pub fn obstacle_item(rules: Rules, obstacle: Obstacle) -> Text {
  claim if obstacle.problem is :in_marks(:missing_mark(criterion, evaluator)) {
    result == item("{obstacle.bidder}: no mark for {criterion} from {evaluator}")
  }

  item("{obstacle.bidder}: {describe_problem(rules, obstacle.problem)}")
}

fn describe_problem(rules: Rules, problem: Problem) -> Text {
  match problem {
    :no_usable_price => "needs a price above zero, or grounds to disqualify it"
    :unclear_fact(name) =>
      "{describe_condition(rules, name)}, but the bid gives another kind of value"
    :in_marks(:missing_mark(criterion, evaluator)) => "no mark for {criterion} from {evaluator}"
    :in_marks(:mark_out_of_range(criterion, evaluator)) =>
      "the mark for {criterion.name} from {evaluator} must be from 0 to {criterion.max_mark}"
    :in_marks(:unexpected_mark(criterion, evaluator)) =>
      "the rules don't ask for a mark for {criterion} from {evaluator}"
    :second_bid => "has more than one eligible bid"
  }
}

pub fn low_price_item(rules: Rules, low: LowPrice) -> Text {
  average = "{low.average.rounded(2).with_commas()} {rules.currency}"
  item(
    "{low.bidder}: {money(rules, low.price)} is {describe_low(low.percent)} of {average}, "
      + "and needs explaining"
  )
}

pub fn describe_reason(rules: Rules, bid: Bid, reason: Reason) -> Text {
  match reason {
    :late => "Late: the deadline was {rules.deadline}"
    :missing_document(name) => "Missing document: {name}"
    :above_max_price => {
      price = bid.price else panic("only a bid with a price is too expensive")
      limit = rules.max_price else panic("a price is only above a published maximum")
      "Too expensive: {money(rules, price)} is above {money(rules, limit)}"
    }
    :unmet_condition(name) => {
      stated = if bid.facts.get(name) is some(fact) {
        "is {fact.describe()}"
      } else {
        "isn't stated"
      }

      "Condition not met: {describe_condition(rules, name)}, but {stated}"
    }
    :disqualified(ground) => "Disqualified: {ground}"
    :below_minimum(shortfall) => "Below the minimum: {describe_shortfall(rules, bid, shortfall)}"
  }
}

fn describe_shortfall(rules: Rules, bid: Bid, shortfall: Shortfall) -> Text {
  match shortfall {
    :low_mark(criterion) => {
      (_, average) = scoring.marks_and_average(rules, bid, criterion.name)
      "the average mark for {criterion.name} is {describe_gap(average, criterion.min_mark)}"
    }
    :low_quality => {
      points = scoring.score_quality(rules, bid).points
      "the quality points are {describe_gap(points, rules.min_quality)}"
    }
  }
}

fn describe_gap(value: Fraction, minimum: Number?) -> Text {
  least = minimum else panic("a bid only falls short of a published minimum")
  "{value.rounded_below(least.value, 2)}, and must be at least {least}"
}
