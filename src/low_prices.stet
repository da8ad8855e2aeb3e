// Finds the prices that are so far below the others that the officer has to ask about them.
import ./bids { Bid }
import ./fraction { Fraction, Ratio, sum_of, whole }
import ./number { Number }
import ./rules { Name, Percent, Rules }
import ./scoring { price_of, value_of }

// `price` is more than `percent` below `average`, which is that of the other eligible bids.
pub data LowPrice { bidder: Name, price: Number, percent: Percent, average: Fraction }

spec fn prices_of(bids: [Bid]) -> [Ratio] { bids.map(bid => value_of(bid.price)) }

spec fn average_without(eligible: [Bid], at: Int) -> Ratio {
  sum_of(prices_of(eligible).without(at)).over(whole(eligible.size - 1))
}

// The gap is more than `percent` hundredths of `usual`.
spec fn is_far_below(price: Ratio, percent: Ratio, usual: Ratio) -> Bool {
  usual.times(percent).over(whole(100)).is_below(usual.minus(price))
}

pub spec fn needs_explaining(rules: Rules, eligible: [Bid], at: Int) -> Bool {
  0 <= at < eligible.size
    and eligible.size > 1
    and not eligible[at].price_explained
    and rules.low_price_percent is some(percent)
    and is_far_below(
      value_of(eligible[at].price),
      percent.value.exact(),
      average_without(eligible, at),
    )
}

spec fn tells_of(low: LowPrice, rules: Rules, eligible: [Bid], at: Int) -> Bool {
  0 <= at < eligible.size
    and low.bidder == eligible[at].bidder
    and eligible[at].price == some(low.price)
    and rules.low_price_percent == some(low.percent)
    and low.average.exact().equals(average_without(eligible, at))
}

// There's one for each of the first `count` bids that needs explaining, in order, and no other.
pub spec fn are_unexplained(found: [LowPrice], rules: Rules, eligible: [Bid], count: Int) -> Bool {
  decreases count

  if count <= 0 { return found.is_empty() }
  if not needs_explaining(rules, eligible, count - 1) {
    return are_unexplained(found, rules, eligible, count - 1)
  }

  found.last() is some(low)
    and tells_of(low, rules, eligible, count - 1)
    and are_unexplained(found[..found.size - 1], rules, eligible, count - 1)
}

// The bids have to be free of obstacles, so each has a price above zero. A rejected bid's price
// isn't in any average, since it mustn't affect the others.
pub fn find_unexplained(rules: Rules, eligible: [Bid]) -> List<LowPrice> {
  claim result.is_empty()
    == every at in 0..eligible.size { not needs_explaining(rules, eligible, at) }
  claim are_unexplained(result, rules, eligible, eligible.size)

  percent = rules.low_price_percent else return []
  if eligible.size < 2 { return [] }

  total = total_price(eligible)
  var found = List<LowPrice>()
  for at, bid in eligible {
    invariant found.is_empty()
      == every done in 0..at { not needs_explaining(rules, eligible, done) }
    invariant are_unexplained(found, rules, eligible, at)

    price = price_of(bid)
    average = average_of_others(eligible, at, total)
    proof equal_averages(
      price.value.exact(),
      percent.value.exact(),
      average.exact(),
      average_without(eligible, at),
    )
    if not bid.price_explained and is_low(price.value, percent.value, average) {
      found.push(LowPrice { bidder: bid.bidder, price, percent, average })
    }
  }

  found
}

fn total_price(eligible: [Bid]) -> Fraction {
  claim result.exact().equals(sum_of(prices_of(eligible)))

  prices = eligible.map(bid => price_of(bid).value)
  prove prices.map(price => price.exact()) == prices_of(eligible)
  fraction.sum_decimals(prices)
}

fn average_of_others(eligible: [Bid], at: Size, total: Fraction) -> Fraction {
  require eligible.size > 1, at < eligible.size
  proved require total.exact().equals(sum_of(prices_of(eligible)))
  claim result.exact().equals(average_without(eligible, at))
  claim average_without(eligible, at).bottom > 0

  proof fraction.sum_with_one_apart(prices_of(eligible), at)
  proof fraction.sum_has_a_bottom(prices_of(eligible).without(at))
  proof taking_one_away(
    total.exact(),
    sum_of(prices_of(eligible).without(at)),
    value_of(eligible[at].price),
    eligible.size - 1,
  )
  total.sub(price_of(eligible[at]).value).div(Fraction.of(eligible.size - 1))
}

proof fn taking_one_away(total: Ratio, others: Ratio, price: Ratio, count: Int) {
  require total.equals(others.plus(price))
  claim total.minus(price).over(whole(count)).equals(others.over(whole(count)))
}

fn is_low(price: Fraction, percent: Fraction, average: Fraction) -> Bool {
  claim result == is_far_below(price.exact(), percent.exact(), average.exact())

  proof far_below_is_below_a_share(price.exact(), percent.exact(), average.exact())
  hundred = Fraction.of(100)
  price.mul(hundred).compare(average.mul(hundred.sub(percent))) < 0
}

proof fn equal_averages(price: Ratio, percent: Ratio, average: Ratio, same: Ratio) {
  require average.bottom > 0, same.bottom > 0, average.equals(same)
  claim is_far_below(price, percent, average) == is_far_below(price, percent, same)

  far_below_is_below_a_share(price, percent, average)
  far_below_is_below_a_share(price, percent, same)
}

// These are the two sides of that comparison, apart from the average, with no fractions left.
spec fn price_part(price: Ratio, percent: Ratio) -> Int { 100 * price.top * percent.bottom }

spec fn share_part(price: Ratio, percent: Ratio) -> Int {
  (100 * percent.bottom - percent.top) * price.bottom
}

proof fn far_below_is_below_a_share(price: Ratio, percent: Ratio, usual: Ratio) {
  require usual.bottom > 0
  claim is_far_below(price, percent, usual)
    == price.times(whole(100)).is_below(usual.times(whole(100).minus(percent)))
  claim is_far_below(price, percent, usual)
    == (price_part(price, percent) * usual.bottom < share_part(price, percent) * usual.top)
}

// Nobody is asked to explain a price that no rival's is above.
pub proof fn dearest_price_is_never_low(rules: Rules, eligible: [Bid], at: Int) {
  require 0 <= at < eligible.size, value_of(eligible[at].price).top > 0
  require every bid in eligible {
    not value_of(eligible[at].price).is_below(value_of(bid.price))
  }

  claim not needs_explaining(rules, eligible, at)

  if eligible.size > 1 and rules.low_price_percent is some(percent) {
    price = value_of(eligible[at].price)
    others = prices_of(eligible).without(at)
    sum_is_at_most(others, price)
    fraction.sum_has_a_bottom(others)
    not_far_below_a_lower_average(price, percent.value.exact(), average_without(eligible, at))
  }
}

proof fn not_far_below_a_lower_average(price: Ratio, percent: Ratio, usual: Ratio) {
  require price.top > 0,
    price.bottom > 0,
    usual.bottom > 0,
    percent.bottom > 0,
    0 <= percent.top <= 100 * percent.bottom
  require not price.is_below(usual)
  claim not is_far_below(price, percent, usual)

  far_below_is_below_a_share(price, percent, usual)
}

proof fn sum_is_at_most(ratios: [Ratio], most: Ratio) {
  require every ratio in ratios { ratio.bottom > 0 and not most.is_below(ratio) }
  claim not most.times(whole(ratios.size)).is_below(sum_of(ratios))
  decreases ratios.size

  if ratios.size > 0 {
    sum_is_at_most(ratios[..ratios.size - 1], most)
    fraction.sum_has_a_bottom(ratios[..ratios.size - 1])
  }
}
