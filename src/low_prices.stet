// Finds the prices that are so far below the others that the officer has to ask about them.
import ./bids { Bid }
import ./fraction { Fraction }
import ./number { Number }
import ./rules { Name, Percent, Rules }
import ./scoring { price_of }

// `price` is more than `percent` below `average`, which is that of the other eligible bids.
pub data LowPrice { bidder: Name, price: Number, percent: Percent, average: Fraction }

// The bids have to be free of obstacles, so each has a price above zero. A rejected bid's price
// isn't in any average, since it mustn't affect the others.
pub fn find_unexplained(rules: Rules, eligible: [Bid]) -> List<LowPrice> {
  percent = rules.low_price_percent else return []
  if eligible.size < 2 { return [] }

  total = fraction.sum_decimals(eligible.map(bid => price_of(bid).value))
  var found = List<LowPrice>()
  for bid in eligible {
    price = price_of(bid)
    average = total.sub(price.value).div(Fraction.of(eligible.size - 1))
    if not bid.price_explained and is_low(price.value, percent.value, average) {
      found.push(LowPrice { bidder: bid.bidder, price, percent, average })
    }
  }

  found
}

fn is_low(price: Fraction, percent: Fraction, average: Fraction) -> Bool {
  hundred = Fraction.of(100)
  price.mul(hundred).compare(average.mul(hundred.sub(percent))) < 0
}
